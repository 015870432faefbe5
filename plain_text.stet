// Draws pages as plain text, for a font whose characters have a fixed width.

part of tablenotes

// Returns the table, and then its notes after an empty line. Every line ends in a line feed.
pub fn Page.to_text(self) -> Text {
  if @footnotes.is_empty() { @table_text() } else { "{@table_text()}\n{@notes_text()}" }
}

// Returns the block of notes alone, with a line for each.
pub fn Page.notes_text(self) -> Text {
  unicode.format_table(@footnotes.map(note => ["[{note.marker}]", one_line(note.text)]), [])
}

// Returns the text with its markers, as in "12.5[a,b]".
pub fn Marked.to_text(self) -> Text { one_line(@text) + @bracketed_markers() }

fn Marked.bracketed_markers(self) -> Text {
  if @markers.is_empty() { "" } else { "[{@marker_list()}]" }
}

fn Page.table_text(self) -> Text {
  var columns = List<List<Text>>()
  if @has_row_headings() {
    corner = Marked { text: @corner, markers: [] }
    columns.push(draw_column(corner, @rows.map(row => row.heading), :left))
  }

  for column, heading in @headings {
    columns.push(draw_column(heading, @rows.map(row => row.cells[column]), @alignments[column]))
  }

  var text: Text = if @has_title() { "{@title.to_text()}\n" } else { "" }
  first_line = if @has_column_headings() { 0 } else { heading_lines }
  for line in first_line..heading_lines + @rows.size {
    text.add("{columns.map(column => column[line]).join("  ").trim_end()}\n")
  }

  text
}

// A column starts with its heading and a rule.
const heading_lines = 2

// Returns the column's lines, which all have the same width. In a column that's aligned right, the
// markers hang in a margin of their own, so that the figures still line up.
fn draw_column(heading: Marked, cells: [Marked], align: Align) -> List<Text> {
  entries = [heading] + cells
  lines = match align {
    :left => entries.map(entry => entry.to_text())
    :right => {
      texts = entries.map(entry => one_line(entry.text))
      text_width = widest(texts)
      List.filled_by(
        entries.size,
        at => unicode.pad_start(texts[at], text_width) + entries[at].bracketed_markers(),
      )
    }
  }

  width = widest(lines)
  var padded = lines.map(line => unicode.pad_end(line, width))
  padded.insert(1, "-".repeat(width))
  padded
}

fn widest(texts: [Text]) -> Int { texts.map(text => unicode.display_width(text)).max() else 0 }

// A line break would split a row, and an escape or a change of direction could move or hide a
// marker.
fn one_line(text: Str) -> Text {
  words = unicode.words(text).filter(word => not looks_blank(word))
  var line = ""
  for char in words.join(" ").chars {
    if not char.is_unsafe_to_print() {
      line.push_char(char)
    } else if not unicode.is_default_ignorable(char) {
      line.push_char('\u{fffd}')
    }
  }

  line
}
