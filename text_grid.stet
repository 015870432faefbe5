// Lines texts up in columns, for plain_text.stet. Every width is settled before a line is drawn.

part of tablenotes

const column_gap = 2

// A text and its list of markers, each just as it's to be written. A column that's aligned right
// sets `indent` itself.
data Label { indent: Int = 0, text: Text, markers: Text = "" }

fn Label.into_text(take self) -> Text {
  var text = take @text
  text.add(@markers)
  text
}

// `groups` lies above `columns`. Each of its items is as wide as the columns under it, and has a
// heading but no cells.
type Grid { groups: List<GridColumn> = [], columns: List<GridColumn> = [] }

fn Grid.add_column(edit self, take column: GridColumn) { @columns.push(column) }

// Puts a heading over the columns from `start` up to `end`, and widens the last if it doesn't fit.
fn Grid.add_group(edit self, start: Int, end: Int, take heading: Label) {
  width = @width_of(start, end)
  group = GridColumn.of(heading, [], :left, min_width: width)
  @columns[end - 1].widen(group.width - width)
  @groups.push(group)
}

// Leaves the room over the columns from `start` up to `end` empty.
fn Grid.add_ungrouped(edit self, start: Int, end: Int) {
  @groups.push(GridColumn.blank(@width_of(start, end)))
}

// Puts a column that's in no group before all the others.
fn Grid.add_on_left(edit self, take column: GridColumn) {
  @groups.insert(0, GridColumn.blank(column.width))
  @columns.insert(0, column)
}

fn Grid.width_of(self, start: Int, end: Int) -> Int {
  @columns[start..end].sum(column => column.width + column_gap) - column_gap
}

fn Grid.draw_groups(self) -> Text { draw_ruled_headings(@groups) }

fn Grid.draw_headings(self) -> Text { draw_ruled_headings(@columns) }

fn Grid.draw_row(self, row: Int) -> Text {
  var line = GridLine {}
  for column in @columns { line.add(column.cells[row], column.width) }
  line.finish()
}

fn draw_ruled_headings(columns: [GridColumn]) -> Text {
  var headings = GridLine {}, rules = GridLine {}
  for column in columns {
    headings.add(column.heading, column.width)
    rules.add(column.rule(), column.width)
  }

  headings.finish() + rules.finish()
}

// The pieces aren't padded, or one long cell would take its width again for every row.
data GridColumn { width: Int, align: Align, heading: Piece, cells: List<Piece>, has_rule: Bool }

// In a column that's aligned right, the markers hang in a margin of their own, so that the figures
// still line up.
fn GridColumn.of(
  take heading: Label,
  take cells: List<Label>,
  align: Align,
  min_width: Int = 0,
) -> GridColumn {
  if align == :right {
    heading_width = unicode.display_width(heading.text)
    widths = cells.map(cell => unicode.display_width(cell.text))
    margin = max(heading_width, widths.max() else 0)
    heading.indent = margin - heading_width
    for row, width in widths { cells[row].indent = margin - width }
  }

  top = Piece.of(heading)
  var pieces = List<Piece>(), width = max(min_width, top.end)
  pieces.reserve(cells.size)
  for cell in take cells {
    piece = Piece.of(cell)
    width = max(width, piece.end)
    pieces.push(piece)
  }

  GridColumn { width, align, heading: top, cells: pieces, has_rule: true }
}

// Only takes up room.
fn GridColumn.blank(width: Int) -> GridColumn {
  GridColumn { width, align: :left, heading: Piece {}, cells: [], has_rule: false }
}

fn GridColumn.widen(edit self, extra: Int) {
  @width += extra
  if @align == :right {
    @heading.shift(extra)
    for edit cell in @cells { cell.shift(extra) }
  }
}

fn GridColumn.rule(self) -> Piece {
  if @has_rule { Piece { text: "-".repeat(@width), end: @width } } else { Piece {} }
}

// A column's part of one line. `start` and `end` are distances from the column's left edge.
data Piece { start: Int = 0, text: Text = "", end: Int = 0 }

fn Piece.of(take label: Label) -> Piece {
  start = label.indent
  text = label.into_text()
  Piece { start, end: start + unicode.display_width(text), text }
}

fn Piece.shift(edit self, distance: Int) {
  @start += distance
  @end += distance
}

// A line that's being drawn. Its text reaches as far as `written`, and the next column starts at
// `edge`.
type GridLine { text: Text = "", written: Int = 0, edge: Int = 0 }

// Spaces are only written once there's text to follow them, so none are left at the end.
fn GridLine.add(edit self, piece: Piece, column_width: Int) {
  if not piece.text.is_empty() {
    @text.add(" ".repeat(@edge + piece.start - @written))
    @text.add(piece.text)
    @written = @edge + piece.end
  }

  @edge += column_width + column_gap
}

fn GridLine.finish(take self) -> Text { @text + "\n" }
