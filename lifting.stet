// Moves a note from its cells to the widest places that are still accurate.

part of tablenotes

// Returns the places, other than groups, that a note can be lifted to. A blank title or heading is
// passed over, since a marker that stands alone there wouldn't say what it applies to.
fn Table.labeled_places(self) -> Set<Place> {
  claim @has_labels_at(result)

  var places = Set<Place>()
  if not looks_blank(@title) { places.add(:title) }
  for at, column in @columns {
    invariant every place: Place {
      places.has(place) == (@has_own_label(place) and place.is_read_before(:column(at)))
    }

    if not looks_blank(column.heading) { places.add(:column(at)) }
  }

  for at, row in @rows {
    invariant every place: Place {
      places.has(place) == (@has_own_label(place) and place.is_read_before(:row(at)))
    }

    if not looks_blank(row.heading) { places.add(:row(at)) }
  }

  places
}

// Returns the places to mark for a note on `cells`.
//
// The time this takes depends on the number of cells, and not on the size of the table.
fn lift(table: Table, groups: GroupIndex, labeled: Set<Place>, cells: Set<Cell>) -> Set<Place> {
  proved require every cell in cells { table.has_cell(cell) }
  proved require table.has_labels_at(labeled) and groups.describes(table)

  claim every cell: Cell {
    if table.has_cell(cell) { covers(result, cell) == cells.has(cell) }
  }

  claim every place in result { table.has_place(place) }
  claim is_lifted(table, result)
  claim every place: Place { result.has(place) == is_chosen(table, cells, place) }

  if not cells.is_empty() and has_every_row(table, cells) and labeled.has(:title) {
    places = Set.of([Place.title])
    proof chosen_places_are_right(table, cells, places)
    return places
  }

  carriers = Carriers {
    column_groups: lifted_groups(table, groups, :columns, cells),
    columns: lifted_columns(table, labeled, cells),
    row_groups: lifted_groups(table, groups, :rows, cells),
    rows: lifted_rows(table, labeled, cells),
  }

  prove every cell in cells {
    carriers.place_for(cell) == widest_carrier(table, cells, cell)
  }

  places = places_within(cells, carriers)
  proof chosen_places_are_right(table, cells, places)
  places
}

// The headings that can carry a note. A group is listed under each of its columns or rows.
data Carriers {
  column_groups: Map<Int, Span>,
  columns: Set<Int>,
  row_groups: Map<Int, Span>,
  rows: Set<Int>,
}

fn Carriers.place_for(self, cell: Cell) -> Place {
  if @column_groups.get(cell.column) is some(span) { return :group(:columns, span) }
  if @columns.has(cell.column) { return :column(cell.column) }
  if @row_groups.get(cell.row) is some(span) { return :group(:rows, span) }
  if @rows.has(cell.row) { :row(cell.row) } else { :cell(cell) }
}

fn places_within(cells: Set<Cell>, carriers: Carriers) -> Set<Place> {
  claim every place: Place {
    result.has(place) == any cell in cells { place == carriers.place_for(cell) }
  }

  var places = Set<Place>()
  for cell in cells {
    invariant every place in places {
      any done in cells { place == carriers.place_for(done) }
    }

    places.add(carriers.place_for(cell))
  }

  places
}

// A column is only tried from its first cell, so that it's scanned once.
fn lifted_columns(table: Table, labeled: Set<Place>, cells: Set<Cell>) -> Set<Int> {
  claim every column: Int {
    result.has(column) == (table.rows.size > 0 and can_carry(table, cells, :column(column)))
  }

  proved require every cell in cells { table.has_cell(cell) }
  proved require table.has_labels_at(labeled)

  var columns = Set<Int>()
  for cell in cells {
    invariant every column in columns {
      table.rows.size > 0 and can_carry(table, cells, :column(column))
    }

    invariant every done in cells {
      _rest.has(done)
        or done.row != 0
        or columns.has(done.column)
        or not can_carry(table, cells, :column(done.column))
    }

    if cell.row == 0
        and has_column(table, cells, cell.column)
        and labeled.has(:column(cell.column)) {
      columns.add(cell.column)
    }
  }

  prove every column in 0..table.columns.size {
    if table.rows.size > 0 and fills(table, cells, :column(column)) {
      cells.has(Cell { row: 0, column })
    }
  }

  columns
}

fn lifted_rows(table: Table, labeled: Set<Place>, cells: Set<Cell>) -> Set<Int> {
  claim every row: Int {
    result.has(row) == (table.columns.size > 0 and can_carry(table, cells, :row(row)))
  }

  proved require every cell in cells { table.has_cell(cell) }
  proved require table.has_labels_at(labeled)

  var rows = Set<Int>()
  for cell in cells {
    invariant every row in rows {
      table.columns.size > 0 and can_carry(table, cells, :row(row))
    }

    invariant every done in cells {
      _rest.has(done)
        or done.column != 0
        or rows.has(done.row)
        or not can_carry(table, cells, :row(done.row))
    }

    if cell.column == 0 and has_row(table, cells, cell.row) and labeled.has(:row(cell.row)) {
      rows.add(cell.row)
    }
  }

  prove every row in 0..table.rows.size {
    if table.columns.size > 0 and fills(table, cells, :row(row)) {
      cells.has(Cell { row, column: 0 })
    }
  }

  rows
}

// A group is only tried from its first cell, so that it's scanned once. Its heading is never blank.
fn lifted_groups(table: Table, groups: GroupIndex, axis: Axis, cells: Set<Cell>) -> Map<Int, Span> {
  proved require every cell in cells { table.has_cell(cell) }
  proved require groups.describes(table)

  claim every line: Int { result.get(line) == filled_span(table, cells, axis, line) }

  proof groups_are_tidy(table)
  var spans = Map<Int, Span>()
  for cell in cells {
    invariant every line, span in spans { filled_span(table, cells, axis, line) == span }
    invariant every line: Int {
      if filled_span(table, cells, axis, line) is some(span) {
        _rest.has(first_cell(axis, span)) or spans.has(line)
      }
    }

    (line, across) = if axis == :columns {
      (cell.column, cell.row)
    } else {
      (cell.row, cell.column)
    }

    if across == 0 and groups.find(axis, line) is some(position) {
      span = table.groups(axis)[position].span()
      if line == span.first and has_group(table, cells, axis, span) {
        spec before = spans
        for covered in span.first..span.last + 1 {
          invariant every other: Int {
            spans.get(other) == if span.first <= other < covered { span } else { before.get(other) }
          }

          spans[covered] = span
        }
      }
    }
  }

  spans
}

fn has_group(table: Table, cells: Set<Cell>, axis: Axis, span: Span) -> Bool {
  claim if 0 <= span.first and span.last < table.line_count(axis) {
    result == fills(table, cells, :group(axis, span))
  }

  for line in span.first..span.last + 1 {
    invariant every cell: Cell {
      if table.has_cell(cell)
          and span.first <= (if axis == :columns { cell.column } else { cell.row }) < line {
        cells.has(cell)
      }
    }

    is_whole = if axis == :columns {
      has_column(table, cells, line)
    } else {
      has_row(table, cells, line)
    }

    if not is_whole { return false }
  }

  true
}

fn has_column(table: Table, cells: Set<Cell>, column: Int) -> Bool {
  claim if 0 <= column < table.columns.size { result == fills(table, cells, :column(column)) }

  every row in 0..table.rows.size { cells.has(Cell { row, column }) }
}

fn has_row(table: Table, cells: Set<Cell>, row: Int) -> Bool {
  claim if 0 <= row < table.rows.size { result == fills(table, cells, :row(row)) }

  every column in 0..table.columns.size { cells.has(Cell { row, column }) }
}

fn has_every_row(table: Table, cells: Set<Cell>) -> Bool {
  claim result == fills(table, cells, :title)

  every row in 0..table.rows.size { has_row(table, cells, row) }
}

spec fn Table.has_labels_at(self, places: Set<Place>) -> Bool {
  every place: Place { places.has(place) == @has_own_label(place) }
}

spec fn Table.has_own_label(self, place: Place) -> Bool {
  place is not :group(_, _) and @is_labeled(place)
}

// The group of this line, if the table has cells in it and they're all among `cells`.
spec fn filled_span(table: Table, cells: Set<Cell>, axis: Axis, line: Int) -> Span? {
  if table.rows.size > 0
      and table.columns.size > 0
      and table.span_at(axis, line) is some(span)
      and can_carry(table, cells, :group(axis, span)) {
    span
  } else {
    none
  }
}

spec fn first_cell(axis: Axis, span: Span) -> Cell {
  if axis == :columns {
    Cell { row: 0, column: span.first }
  } else {
    Cell { row: span.first, column: 0 }
  }
}

spec fn is_chosen(table: Table, cells: Set<Cell>, place: Place) -> Bool {
  any cell in cells { place == widest_carrier(table, cells, cell) }
}

spec fn widest_carrier(table: Table, cells: Set<Cell>, cell: Cell) -> Place {
  if can_carry(table, cells, :title) { return :title }
  if table.span_at(:columns, cell.column) is some(span)
      and can_carry(table, cells, :group(:columns, span)) {
    return :group(:columns, span)
  }

  if can_carry(table, cells, :column(cell.column)) { return :column(cell.column) }
  if table.span_at(:rows, cell.row) is some(span) and can_carry(table, cells, :group(:rows, span)) {
    return :group(:rows, span)
  }

  if can_carry(table, cells, :row(cell.row)) { :row(cell.row) } else { :cell(cell) }
}

spec fn covers(places: Set<Place>, cell: Cell) -> Bool {
  places.has(:title)
    or places.has(:column(cell.column))
    or places.has(:row(cell.row))
    or places.has(:cell(cell))
    or any place in places { place is :group(_, _) and Place.cell(cell).is_inside(place) }
}

// Whether a note is marked nowhere inside a title, a group, a row or a column that could carry it
// instead.
spec fn is_lifted(table: Table, places: Set<Place>) -> Bool {
  every wide: Place {
    if table.is_labeled(wide) and covers_all_of(table, places, wide) {
      every place in places { not place.is_inside(wide) }
    }
  }
}

spec fn covers_all_of(table: Table, places: Set<Place>, wide: Place) -> Bool {
  every cell: Cell {
    if table.has_cell(cell) and Place.cell(cell).is_inside(wide) { covers(places, cell) }
  }
}

spec fn fills(table: Table, cells: Set<Cell>, wide: Place) -> Bool {
  every cell: Cell {
    if table.has_cell(cell) and Place.cell(cell).is_inside(wide) { cells.has(cell) }
  }
}

spec fn can_carry(table: Table, cells: Set<Cell>, wide: Place) -> Bool {
  table.is_labeled(wide) and fills(table, cells, wide)
}
