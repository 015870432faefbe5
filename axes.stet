// Columns and rows work alike, so code that handles both takes an `Axis`, and calls either one a
// "line".

part of tablenotes

pub table Axis | noun: Str {
  columns      | "column"
  rows         | "row"
}

// Returns the cell that's `offset` cells from the start of this line.
fn Axis.cell(self, line: Int, offset: Int) -> Cell {
  match self {
    :columns => Cell { row: offset, column: line }
    :rows => Cell { row: line, column: offset }
  }
}

fn Axis.line_of(self, cell: Cell) -> Int {
  match self {
    :columns => cell.column
    :rows => cell.row
  }
}

// Returns how far the cell is from the start of its line.
fn Axis.offset_of(self, cell: Cell) -> Int {
  match self {
    :columns => cell.row
    :rows => cell.column
  }
}

fn Axis.heading(self, line: Int) -> Place {
  match self {
    :columns => :column(line)
    :rows => :row(line)
  }
}

fn Table.line_count(self, axis: Axis) -> Size {
  match axis {
    :columns => @columns.size
    :rows => @rows.size
  }
}

// Returns how many cells each line has.
fn Table.line_size(self, axis: Axis) -> Size {
  match axis {
    :columns => @rows.size
    :rows => @columns.size
  }
}

fn Table.line_cells(self, axis: Axis, line: Int) -> List<Cell> {
  match axis {
    :columns => @column_cells(line)
    :rows => @row_cells(line)
  }
}
