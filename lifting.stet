// Moves a note from its cells to the widest places that are still accurate.

part of tablenotes

// Returns the places to mark for a note on `cells`, which must all be in the table. A blank title
// or heading is passed over, since a marker that stands alone there wouldn't say what it applies
// to.
//
// The time this takes depends on the number of cells, and not on the size of the table.
fn lift(table: Table, cells: Set<Cell>) -> Set<Place> {
  if not cells.is_empty() and has_every_row(table, cells) and not looks_blank(table.title) {
    return Set.of([Place.title])
  }

  // A row or a column is only tried from its first cell, so that it's scanned once.
  column_starts = cells.filter(cell => cell.row == 0 and lifts_to_column(table, cells, cell.column))
  row_starts = cells.filter(cell => cell.column == 0 and lifts_to_row(table, cells, cell.row))

  var places = Set<Place>()
  for cell in cells {
    if column_starts.has(Cell { row: 0, column: cell.column }) {
      places.add(:column(cell.column))
    } else if row_starts.has(Cell { row: cell.row, column: 0 }) {
      places.add(:row(cell.row))
    } else {
      places.add(:cell(cell))
    }
  }

  places
}

fn lifts_to_column(table: Table, cells: Set<Cell>, column: Int) -> Bool {
  has_column(table, cells, column) and not looks_blank(table.columns[column].heading)
}

fn lifts_to_row(table: Table, cells: Set<Cell>, row: Int) -> Bool {
  has_row(table, cells, row) and not looks_blank(table.rows[row].heading)
}

fn has_column(table: Table, cells: Set<Cell>, column: Int) -> Bool {
  every row in 0..table.rows.size { cells.has(Cell { row, column }) }
}

fn has_row(table: Table, cells: Set<Cell>, row: Int) -> Bool {
  every column in 0..table.columns.size { cells.has(Cell { row, column }) }
}

fn has_every_row(table: Table, cells: Set<Cell>) -> Bool {
  every row in 0..table.rows.size { has_row(table, cells, row) }
}
