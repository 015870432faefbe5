// The table that a caller supplies, and the places in it that can carry a marker.

part of tablenotes

// Every row needs one cell for each column. `corner` is the heading above the rows' headings.
// Groups may be listed in any order.
pub data Table {
  title: Text = "",
  corner: Text = "",
  columns: List<Column>,
  rows: List<Row>,
  column_groups: List<Group> = [],
  row_groups: List<Group> = [],
}

pub data Column { heading: Text, align: Align = :left }

pub type Align = left | right

pub data Row { heading: Text = "", cells: List<Text> }

// Rows and columns count from 0, and headings aren't counted.
pub data Cell { row: Int, column: Int }

// A marker on the title applies to every cell, and one on a heading to that whole group, row or
// column. A group is known by what it covers, so the order that it's listed in makes no difference.
pub type Place = title | group(Axis, Span) | column(Int) | row(Int) | cell(Cell)

pub Place is Shown {
  fn text(self) -> Text {
    match self {
      :title => "the title"
      :group(axis, span) if span.first == span.last =>
        "the heading of the group of {axis.noun} {span.first}"
      :group(axis, span) => "the heading of the group of {axis.noun}s {span.first} to {span.last}"
      :column(column) => "the heading of column {column}"
      :row(row) => "the heading of row {row}"
      :cell(cell) => "row {cell.row}, column {cell.column}"
    }
  }
}

// Sorts places into reading order: the title, the groups of columns, the columns' headings, and
// then each row in turn, with a group's heading just before its first row.
fn Place.reading_position(self) -> (Int, Int) {
  match self {
    :title => (-3, 0)
    :group(:columns, span) => (-2, span.first)
    :column(column) => (-1, column)
    :group(:rows, span) => (span.first, -2)
    :row(row) => (row, -1)
    :cell(cell) => (cell.row, cell.column)
  }
}

fn Table.is_outside(self, cell: Cell) -> Bool {
  cell.row < 0 or cell.row >= @rows.size or cell.column < 0 or cell.column >= @columns.size
}

spec fn Table.has_cell(self, cell: Cell) -> Bool {
  0 <= cell.row < @rows.size and 0 <= cell.column < @columns.size
}

spec fn Table.is_even(self) -> Bool {
  every row in @rows { row.cells.size == @columns.size }
}

spec fn Table.has_place(self, place: Place) -> Bool {
  match place {
    :title => true
    :group(axis, span) => @span_at(axis, span.first) == span
    :column(column) => 0 <= column < @columns.size
    :row(row) => 0 <= row < @rows.size
    :cell(cell) => @has_cell(cell)
  }
}

// Whether some table has this place.
spec fn Place.is_possible(self) -> Bool {
  match self {
    :title => true
    :group(_, span) => span.first >= 0
    :column(index) | :row(index) => index >= 0
    :cell(cell) => cell.row >= 0 and cell.column >= 0
  }
}

spec fn Table.text_at(self, place: Place) -> Str {
  match place {
    :title => @title
    :group(axis, span) if @group_at(axis, span.first) is some(group) => group.heading
    :column(column) if 0 <= column < @columns.size => @columns[column].heading
    :row(row) if 0 <= row < @rows.size => @rows[row].heading
    :cell(cell) if 0 <= cell.row < @rows.size and 0 <= cell.column < @rows[cell.row].cells.size =>
      @rows[cell.row].cells[cell.column]
    else => ""
  }
}

// Whether the place is a title or a heading that isn't blank.
spec fn Table.is_labeled(self, place: Place) -> Bool {
  place is not :cell(_) and @has_place(place) and not is_unseen(@text_at(place))
}

spec fn Place.is_inside(self, wide: Place) -> Bool {
  match wide {
    :title => self is not :title
    :group(:columns, span) => (self is :column(column) and span.has(column))
      or (self is :cell(cell) and span.has(cell.column))
    :group(:rows, span) =>
      (self is :row(row) and span.has(row)) or (self is :cell(cell) and span.has(cell.row))
    :column(column) => self is :cell(cell) and cell.column == column
    :row(row) => self is :cell(cell) and cell.row == row
    :cell(_) => false
  }
}

// Lists a row's cells from left to right. If there's no such row, `annotate` refuses them.
pub fn Table.row_cells(self, row: Int) -> List<Cell> {
  claim every cell: Cell {
    result.has(cell) == (cell.row == row and 0 <= cell.column < @columns.size)
  }

  claim result.size == @columns.size and every at, cell in result { cell.column == at }

  List.filled_by(@columns.size, column => Cell { row, column })
}

// Lists a column's cells from top to bottom. If there's no such column, `annotate` refuses them.
pub fn Table.column_cells(self, column: Int) -> List<Cell> {
  claim every cell: Cell {
    result.has(cell) == (cell.column == column and 0 <= cell.row < @rows.size)
  }

  claim result.size == @rows.size and every at, cell in result { cell.row == at }

  List.filled_by(@rows.size, row => Cell { row, column })
}

// Lists the table's cells, row by row.
pub fn Table.all_cells(self) -> List<Cell> {
  claim every cell: Cell { result.has(cell) == @has_cell(cell) }
  claim result.size == @rows.size * @columns.size

  var cells = List<Cell>()
  for row in 0..@rows.size { cells.append(@row_cells(row)) }

  cells
}

// Whether a reader would see nothing of this text.
fn looks_blank(text: Str) -> Bool {
  claim result == is_unseen(text)

  for char in text.chars {
    invariant is_unseen(text) == is_unseen(_rest)

    if not char.is_space() and not unicode.is_default_ignorable(char) { return false }
  }

  true
}

spec fn is_unseen(text: Str) -> Bool {
  every char in text.chars.remaining() { char.is_space() or unicode.is_default_ignorable(char) }
}
