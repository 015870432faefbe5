// Draws pages as plain text, for a font whose characters have a fixed width.

part of tablenotes

// Returns the table, and then its notes after an empty line. Every line ends in a line feed.
pub fn Page.to_text(self) -> Text {
  if @footnotes.is_empty() { @table_text() } else { "{@table_text()}\n{@notes_text()}" }
}

// Returns the block of notes alone, with a line for each.
pub fn Page.notes_text(self) -> Text {
  unicode.format_table(@footnotes.map(note => ["[{note.marker}]", one_line(note.text)]), [])
}

// Returns the text with its markers, as in "12.5[a,b]".
pub fn Marked.to_text(self) -> Text { @draw(isolates: false) }

// Returns the heading with its markers, as in "Nordic[1] (continued)".
pub fn MarkedGroup.to_text(self) -> Text { @draw(isolates: false) }

// The markers have an isolate of their own, so they're on the same side of every text in a column.
fn Marked.draw(self, isolates: Bool) -> Text { @draw_text(isolates) + @draw_markers(isolates) }

fn Marked.draw_text(self, isolates: Bool) -> Text { isolate_if(isolates, one_line(@text)) }

fn Marked.draw_markers(self, isolates: Bool) -> Text {
  if @markers.is_empty() { "" } else { isolate_if(isolates, "[{@marker_list()}]") }
}

fn MarkedGroup.draw(self, isolates: Bool) -> Text {
  heading = @heading.draw(isolates)
  if @is_continued { "{heading} {isolate_if(isolates, continued)}" } else { heading }
}

fn Page.table_text(self) -> Text {
  isolates = @has_right_to_left_text()
  var columns = List<DrawnColumn>()
  if @has_row_headings() or not @row_groups.is_empty() {
    columns.push(@draw_row_headings(isolates))
  }

  for column, heading in @headings {
    cells = @rows.map(row => row.cells[column])
    columns.push(draw_column(heading, cells, @alignments[column], isolates))
  }

  var text: Text = if @has_title() { "{@title.draw(isolates)}\n" } else { "" }
  if not @column_groups.is_empty() { text.add(@draw_column_groups(edit columns, isolates)) }
  if @has_column_headings() { text.add(draw_headings(columns)) }
  for run in cut_into_runs(@row_groups, @rows.size) {
    if run.group is some(group) {
      text.add("{group.draw(isolates)}\n")
    } else if run.start > 0 {
      text.add("\n")
    }

    for row in run.start..run.end { text.add(draw_line(columns, heading_lines + row)) }
  }

  text
}

fn Page.draw_row_headings(self, isolates: Bool) -> DrawnColumn {
  corner = Marked { text: @corner, markers: [] }
  var column = draw_column(corner, @rows.map(row => row.heading), :left, isolates)
  for at, row in @rows { column.lines[heading_lines + at].shift(row.split_indent().0) }
  for group in @row_groups {
    for row in group.on_page.first..=group.on_page.last {
      edit piece = column.lines[heading_lines + row]
      if looks_blank(@rows[row].heading.text) { piece = Piece(0, isolate_if(isolates, group_bar)) }
      piece.shift(group_indent)
    }
  }

  column.widen(widest(column.lines) - column.width, :left)
  column
}

// Returns the two lines above the columns' headings, and widens `columns` to make room for them.
fn Page.draw_column_groups(self, edit columns: List<DrawnColumn>, isolates: Bool) -> Text {
  // The rows' headings come first, if they're drawn.
  offset = columns.size - @headings.size
  var drawn = columns[..offset].map(column => DrawnColumn.blank(column.width))
  for run in cut_into_runs(@column_groups, @headings.size) {
    width = columns[offset + run.start..offset + run.end].sum(column => column.width + column_gap)
      - column_gap
    if run.group is some(group) {
      var heading = draw_column(group.heading, [], :left, isolates)
      heading.widen(max(width - heading.width, 0), :left)
      columns[offset + run.end - 1].widen(heading.width - width, @alignments[run.end - 1])
      drawn.push(heading)
    } else {
      drawn.push(DrawnColumn.blank(width))
    }
  }

  draw_headings(drawn)
}

// A column starts with its heading and a rule.
const heading_lines = 2

const column_gap = 2

const group_indent = 2

// This stands in for a blank heading in a group, whose indent couldn't be seen otherwise.
const group_bar = "|"

// The lines aren't padded, or one long cell would take its width again for every row.
data DrawnColumn { width: Int, lines: List<Piece> }

// Takes up room, and has no heading or rule.
fn DrawnColumn.blank(width: Int) -> DrawnColumn {
  DrawnColumn { width, lines: List.filled(heading_lines, Piece(0, "")) }
}

fn DrawnColumn.widen(edit self, extra: Int, align: Align) {
  if align == :right {
    for edit piece in @lines { piece.shift(extra) }
  }

  @width += extra
  @lines[1] = Piece(0, "-".repeat(@width))
}

// A column's part of one line. `indent` and `end` are distances from the column's left edge.
data Piece { indent: Int, text: Text, end: Int }

fn Piece.new(indent: Int, take text: Text) -> Piece {
  Piece { indent, end: indent + unicode.display_width(text), text }
}

fn Piece.shift(edit self, distance: Int) {
  @indent += distance
  @end += distance
}

// In a column that's aligned right, the markers hang in a margin of their own, so that the figures
// still line up.
fn draw_column(heading: Marked, cells: [Marked], align: Align, isolates: Bool) -> DrawnColumn {
  entries = [heading] + cells
  var lines = match align {
    :left => entries.map(entry => Piece(0, entry.draw(isolates)))
    :right => {
      texts = entries.map(entry => Piece(0, entry.draw_text(isolates)))
      text_width = widest(texts)
      List.filled_by(
        entries.size,
        at => Piece(
          text_width - texts[at].end,
          texts[at].text + entries[at].draw_markers(isolates),
        ),
      )
    }
  }

  width = widest(lines)
  lines.insert(1, Piece(0, "-".repeat(width)))
  DrawnColumn { width, lines }
}

fn widest(pieces: [Piece]) -> Int { pieces.map(piece => piece.end).max() else 0 }

fn draw_headings(columns: [DrawnColumn]) -> Text { draw_line(columns, 0) + draw_line(columns, 1) }

// Spaces are only written once there's text to follow them, so none are left at the end.
fn draw_line(columns: [DrawnColumn], line: Int) -> Text {
  var text = "", written = 0, edge = 0
  for column in columns {
    piece = column.lines[line]
    if not piece.text.is_empty() {
      text.add(" ".repeat(edge + piece.indent - written))
      text.add(piece.text)
      written = edge + piece.end
    }

    edge += column.width + column_gap
  }

  text + "\n"
}

// A line break would split a row, and an escape or a change of direction could move or hide a
// marker.
fn one_line(text: Str) -> Text {
  words = unicode.words(text).filter(word => not looks_blank(word))
  var line = ""
  for char in words.join(" ").chars {
    if not char.is_unsafe_to_print() {
      line.push_char(char)
    } else if not unicode.is_default_ignorable(char) {
      line.push_char('\u{fffd}')
    }
  }

  line
}
