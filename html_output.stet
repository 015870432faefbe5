// Draws pages as HTML. The caller's text is always escaped, and never read as markup.
//
// Cells are aligned by an attribute, which needs no style sheet and gives way to one.

part of tablenotes

// Returns a div of class "tablenotes", which holds the table and then its notes.
pub fn Page.to_html(self) -> Html {
  "<div class=\"tablenotes\">\n{@table_html()}{@notes_html()}</div>\n"
}

// Returns the block of notes alone, with a paragraph for each. It's empty if there are none.
pub fn Page.notes_html(self) -> Html {
  if @footnotes.is_empty() { return "" }

  var notes = List<Html>()
  for note in @footnotes {
    notes.push("<p><sup>{note.marker.text()}</sup> {legible(note.text)}</p>\n")
  }

  "<div class=\"tablenotes-notes\">\n{notes}</div>\n"
}

// Returns the text with its markers, as in "12.5<sup>a,b</sup>".
pub fn Marked.to_html(self) -> Html {
  text = legible(@text)
  if @markers.is_empty() { "{text}" } else { "{text}<sup>{@marker_list()}</sup>" }
}

fn Page.table_html(self) -> Html {
  has_row_headings = @has_row_headings()
  caption: Html = if @has_title() { "<caption>{@title.to_html()}</caption>\n" } else { "" }
  head: Html = if @has_column_headings() { @head_html(has_row_headings) } else { "" }
  rows = @rows.map(row => @row_html(row, has_row_headings))
  "<table>\n{caption}{head}<tbody>\n{rows}</tbody>\n</table>\n"
}

fn Page.head_html(self, has_row_headings: Bool) -> Html {
  var cells = List<Html>()
  if has_row_headings {
    cells.push("<th scope=\"col\" align=\"left\">{legible(@corner)}</th>")
  }

  for column, heading in @headings {
    cells.push("<th scope=\"col\" align=\"{@alignments[column]}\">{heading.to_html()}</th>")
  }

  "<thead>\n<tr>{cells}</tr>\n</thead>\n"
}

fn Page.row_html(self, row: MarkedRow, has_row_headings: Bool) -> Html {
  var cells = List<Html>()
  if has_row_headings {
    cells.push("<th scope=\"row\" align=\"left\">{row.heading.to_html()}</th>")
  }

  for column, cell in row.cells {
    cells.push("<td align=\"{@alignments[column]}\">{cell.to_html()}</td>")
  }

  "<tr>{cells}</tr>\n"
}

const right_to_left_override: Char = '\u{202e}'

// A browser may hide a control character, and make a cell look blank that isn't. An override runs
// on past its text, and would show the marker 12 as 21.
fn legible(text: Str) -> Text {
  var shown = ""
  for char in text.chars {
    if unicode.category(char) is :control and not char.is_space() {
      shown.push_char('\u{fffd}')
    } else if char != right_to_left_override {
      shown.push_char(char)
    }
  }

  shown
}
