// Draws pages as HTML. The caller's text is always escaped, and never read as markup.
//
// Cells are aligned, and given borders if there are groups, by attributes, which need no style
// sheet and give way to one. With `style` or `rules`, every caller would have to trust this
// package.

part of tablenotes

// Returns a div of class "tablenotes", which holds the table and then its notes.
pub fn Page.to_html(self) -> Html {
  "<div class=\"tablenotes\">\n{@table_html()}{@notes_html()}</div>\n"
}

// Returns the block of notes alone, with a paragraph for each. It's empty if there are none.
pub fn Page.notes_html(self) -> Html {
  if @footnotes.is_empty() { return "" }

  var notes = List<Html>()
  for note in @footnotes {
    notes.push("<p><sup>{note.marker.text()}</sup> {legible(note.text)}</p>\n")
  }

  "<div class=\"tablenotes-notes\">\n{notes}</div>\n"
}

// Returns the text with its markers, as in "12.5<sup>a,b</sup>".
pub fn Marked.to_html(self) -> Html {
  text = legible(@text)
  if @markers.is_empty() { "{text}" } else { "{text}<sup>{@marker_list()}</sup>" }
}

// Returns the heading with its markers, as in "Nordic<sup>1</sup> (continued)".
pub fn MarkedGroup.to_html(self) -> Html {
  if @is_continued { "{@heading.to_html()} {continued}" } else { @heading.to_html() }
}

fn Page.table_html(self) -> Html {
  has_row_headings = @has_row_headings()
  caption: Html = if @has_title() { "<caption>{@title.to_html()}</caption>\n" } else { "" }
  head = @head_html(has_row_headings)
  bodies = cut_into_runs(@row_groups, @rows.size).map(run => @body_html(run, has_row_headings))
  if @column_groups.is_empty() and @row_groups.is_empty() {
    "<table>\n{caption}{head}{bodies}</table>\n"
  } else {
    "<table border=\"1\">\n{caption}{head}{bodies}</table>\n"
  }
}

fn Page.head_html(self, has_row_headings: Bool) -> Html {
  has_headings = @has_column_headings()
  headings: Html = if has_headings { @headings_html(has_row_headings) } else { "" }
  if @column_groups.is_empty() {
    return if has_headings { "<thead>\n{headings}</thead>\n" } else { "" }
  }

  // A heading's scope is the colgroup that it's in, so every column needs one.
  var colgroups = List<Html>(), cells = List<Html>()
  if has_row_headings {
    colgroups.push("<colgroup span=\"1\"></colgroup>")
    cells.push("<td></td>")
  }

  for run in cut_into_runs(@column_groups, @headings.size) {
    for start in run.start..run.end by max_span {
      span = min(run.end - start, max_span)
      colgroups.push("<colgroup span=\"{span}\"></colgroup>")
      if run.group is some(group) {
        cells.push("<th scope=\"colgroup\" colspan=\"{span}\">{group.to_html()}</th>")
      } else {
        cells.push("<td colspan=\"{span}\"></td>")
      }
    }
  }

  "{colgroups}\n<thead>\n<tr>{cells}</tr>\n{headings}</thead>\n"
}

// A browser cuts a longer span down to this, which would put the next heading over the wrong
// columns.
const max_span = 1_000

fn Page.headings_html(self, has_row_headings: Bool) -> Html {
  var cells = List<Html>()
  if has_row_headings {
    cells.push("<th scope=\"col\" align=\"left\">{legible(@corner)}</th>")
  }

  for column, heading in @headings {
    cells.push("<th scope=\"col\" align=\"{@alignments[column]}\">{heading.to_html()}</th>")
  }

  "<tr>{cells}</tr>\n"
}

fn Page.body_html(self, run: Run, has_row_headings: Bool) -> Html {
  rows = @rows[run.start..run.end].map(row => @row_html(row, has_row_headings))

  // A heading needs a column, even if the table has none.
  span = max(@headings.size + if has_row_headings { 1 } else { 0 }, 1)
  opening: Html = if run.group is some(group) {
    "<tr><th scope=\"rowgroup\" colspan=\"{span}\" align=\"left\">{group.to_html()}</th></tr>\n"
  } else if run.start > 0 {
    // The end of a body can't be seen, so these rows would seem to be in the group above them.
    "<tr aria-hidden=\"true\"><td colspan=\"{span}\">&nbsp;</td></tr>\n"
  } else {
    ""
  }

  "<tbody>\n{opening}{rows}</tbody>\n"
}

fn Page.row_html(self, row: MarkedRow, has_row_headings: Bool) -> Html {
  var cells = List<Html>()
  if has_row_headings {
    cells.push("<th scope=\"row\" align=\"left\">{row.heading_html()}</th>")
  }

  for column, cell in row.cells {
    cells.push("<td align=\"{@alignments[column]}\">{cell.to_html()}</td>")
  }

  "<tr>{cells}</tr>\n"
}

// A browser would drop an indent of plain spaces.
fn MarkedRow.heading_html(self) -> Html {
  (indent, rest) = @split_indent()
  Marked { text: "\u{a0}".repeat(indent) + rest, markers: @heading.markers }.to_html()
}

const right_to_left_override: Char = '\u{202e}'

// A browser may hide a control character, and make a cell look blank that isn't. An override runs
// on past its text, and would show the marker 12 as 21.
fn legible(text: Str) -> Text {
  var shown = ""
  for char in text.chars {
    if unicode.category(char) is :control and not char.is_space() {
      shown.push_char('\u{fffd}')
    } else if char != right_to_left_override {
      shown.push_char(char)
    }
  }

  shown
}
