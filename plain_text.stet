// Draws pages as plain text, for a font whose characters have a fixed width.

part of tablenotes

// Returns the table, and then its notes after an empty line. Every line ends in a line feed.
pub fn Page.to_text(self) -> Text {
  if @footnotes.is_empty() { @table_text() } else { "{@table_text()}\n{@notes_text()}" }
}

// Returns the block of notes alone, with a line for each.
pub fn Page.notes_text(self) -> Text {
  unicode.format_table(@footnotes.map(note => ["[{note.marker}]", one_line(note.text)]), [])
}

// Returns the text with its markers, as in "12.5[a,b]".
pub fn Marked.to_text(self) -> Text { one_line(@text) + @bracketed_markers() }

fn Marked.bracketed_markers(self) -> Text {
  if @markers.is_empty() { "" } else { "[{@marker_list()}]" }
}

fn Page.table_text(self) -> Text {
  var columns = List<DrawnColumn>()
  if @has_row_headings() {
    corner = Marked { text: @corner, markers: [] }
    columns.push(draw_column(corner, @rows.map(row => row.heading), :left))
  }

  for column, heading in @headings {
    columns.push(draw_column(heading, @rows.map(row => row.cells[column]), @alignments[column]))
  }

  var text: Text = if @has_title() { "{@title.to_text()}\n" } else { "" }
  first_line = if @has_column_headings() { 0 } else { heading_lines }
  for line in first_line..heading_lines + @rows.size { text.add(draw_line(columns, line)) }

  text
}

// A column starts with its heading and a rule.
const heading_lines = 2

const column_gap = 2

// The lines aren't padded, or one long cell would take its width again for every row.
data DrawnColumn { width: Int, lines: List<Piece> }

// A column's part of one line. `indent` and `end` are distances from the column's left edge.
data Piece { indent: Int, text: Text, end: Int }

fn Piece.new(indent: Int, take text: Text) -> Piece {
  Piece { indent, end: indent + unicode.display_width(text), text }
}

// In a column that's aligned right, the markers hang in a margin of their own, so that the figures
// still line up.
fn draw_column(heading: Marked, cells: [Marked], align: Align) -> DrawnColumn {
  entries = [heading] + cells
  var lines = match align {
    :left => entries.map(entry => Piece(0, entry.to_text()))
    :right => {
      texts = entries.map(entry => Piece(0, one_line(entry.text)))
      text_width = widest(texts)
      List.filled_by(
        entries.size,
        at => Piece(text_width - texts[at].end, texts[at].text + entries[at].bracketed_markers()),
      )
    }
  }

  width = widest(lines)
  lines.insert(1, Piece(0, "-".repeat(width)))
  DrawnColumn { width, lines }
}

fn widest(pieces: [Piece]) -> Int { pieces.map(piece => piece.end).max() else 0 }

// Spaces are only written once there's text to follow them, so none are left at the end.
fn draw_line(columns: [DrawnColumn], line: Int) -> Text {
  var text = "", written = 0, edge = 0
  for column in columns {
    piece = column.lines[line]
    if not piece.text.is_empty() {
      text.add(" ".repeat(edge + piece.indent - written))
      text.add(piece.text)
      written = edge + piece.end
    }

    edge += column.width + column_gap
  }

  text + "\n"
}

// A line break would split a row, and an escape or a change of direction could move or hide a
// marker.
fn one_line(text: Str) -> Text {
  words = unicode.words(text).filter(word => not looks_blank(word))
  var line = ""
  for char in words.join(" ").chars {
    if not char.is_unsafe_to_print() {
      line.push_char(char)
    } else if not unicode.is_default_ignorable(char) {
      line.push_char('\u{fffd}')
    }
  }

  line
}
