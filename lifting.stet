// Moves a note from its cells to the widest places that are still accurate.
//
// The functions that take an axis are inline, so that their loops don't test it for each cell.

part of tablenotes

// Returns the places, other than groups, that a note can be lifted to. A blank title or heading is
// passed over, since a marker that stands alone there wouldn't say what it applies to.
fn Table.labeled_places(self) -> Set<Place> {
  claim @has_labels_at(result)

  var places = Set<Place>()
  if not looks_blank(@title) { places.add(:title) }
  for at, column in @columns {
    invariant every place: Place {
      places.has(place) == (@has_own_label(place) and place.is_read_before(:column(at)))
    }

    if not looks_blank(column.heading) { places.add(:column(at)) }
  }

  for at, row in @rows {
    invariant every place: Place {
      places.has(place) == (@has_own_label(place) and place.is_read_before(:row(at)))
    }

    if not looks_blank(row.heading) { places.add(:row(at)) }
  }

  places
}

// Returns the places to mark for a note on `cells`.
//
// The time this takes depends on the number of cells, and not on the size of the table.
fn lift(table: Table, groups: GroupIndex, labeled: Set<Place>, cells: Set<Cell>) -> Set<Place> {
  proved require every cell in cells { table.has_cell(cell) }
  proved require table.has_labels_at(labeled) and groups.describes(table)

  claim every cell: Cell {
    if table.has_cell(cell) { covers(result, cell) == cells.has(cell) }
  }

  claim every place in result { table.has_place(place) }
  claim is_lifted(table, result)
  claim every place: Place { result.has(place) == is_chosen(table, cells, place) }

  if not cells.is_empty() and has_every_row(table, cells) and labeled.has(:title) {
    places = Set.of([Place.title])
    proof chosen_places_are_right(table, cells, places)
    return places
  }

  carriers = Carriers {
    column_groups: lifted_groups(table, groups, :columns, cells),
    columns: lifted_lines(table, labeled, :columns, cells),
    row_groups: lifted_groups(table, groups, :rows, cells),
    rows: lifted_lines(table, labeled, :rows, cells),
  }

  prove every cell in cells {
    carriers.place_for(cell) == widest_carrier(table, cells, cell)
  }

  places = places_within(cells, carriers)
  proof chosen_places_are_right(table, cells, places)
  places
}

// The headings that can carry a note. A group is listed under each of its columns or rows.
data Carriers {
  column_groups: Map<Int, Span>,
  columns: Set<Int>,
  row_groups: Map<Int, Span>,
  rows: Set<Int>,
}

fn Carriers.place_for(self, cell: Cell) -> Place {
  if @column_groups.get(cell.column) is some(span) { return :group(:columns, span) }
  if @columns.has(cell.column) { return :column(cell.column) }
  if @row_groups.get(cell.row) is some(span) { return :group(:rows, span) }
  if @rows.has(cell.row) { :row(cell.row) } else { :cell(cell) }
}

fn places_within(cells: Set<Cell>, carriers: Carriers) -> Set<Place> {
  claim every place: Place {
    result.has(place) == any cell in cells { place == carriers.place_for(cell) }
  }

  var places = Set<Place>()
  for cell in cells {
    invariant every place in places {
      any done in cells { place == carriers.place_for(done) }
    }

    places.add(carriers.place_for(cell))
  }

  places
}

// A line is only tried from its first cell, so that it's scanned once.
inline fn lifted_lines(
  table: Table,
  labeled: Set<Place>,
  axis: Axis,
  cells: Set<Cell>,
) -> Set<Int> {
  proved require every cell in cells { table.has_cell(cell) }
  proved require table.has_labels_at(labeled)

  claim every line: Int {
    result.has(line) == (table.line_size(axis) > 0 and can_carry(table, cells, axis.heading(line)))
  }

  var lines = Set<Int>()
  for cell in cells {
    invariant every line in lines {
      table.line_size(axis) > 0 and can_carry(table, cells, axis.heading(line))
    }

    invariant every done in cells {
      _rest.has(done)
        or axis.offset_of(done) != 0
        or lines.has(axis.line_of(done))
        or not can_carry(table, cells, axis.heading(axis.line_of(done)))
    }

    line = axis.line_of(cell)
    if axis.offset_of(cell) == 0
        and has_line(table, cells, axis, line)
        and labeled.has(axis.heading(line)) {
      lines.add(line)
    }
  }

  prove every line in 0..table.line_count(axis) {
    if table.line_size(axis) > 0 and fills(table, cells, axis.heading(line)) {
      cells.has(axis.cell(line, 0))
    }
  }

  lines
}

// A group is only tried from its first cell, so that it's scanned once. Its heading is never blank.
inline fn lifted_groups(
  table: Table,
  groups: GroupIndex,
  axis: Axis,
  cells: Set<Cell>,
) -> Map<Int, Span> {
  proved require every cell in cells { table.has_cell(cell) }
  proved require groups.describes(table)

  claim every line: Int { result.get(line) == filled_span(table, cells, axis, line) }

  proof groups_are_tidy(table)
  var spans = Map<Int, Span>()
  for cell in cells {
    invariant every line, span in spans { filled_span(table, cells, axis, line) == span }
    invariant every line: Int {
      if filled_span(table, cells, axis, line) is some(span) {
        _rest.has(axis.cell(span.first, 0)) or spans.has(line)
      }
    }

    line = axis.line_of(cell)
    if axis.offset_of(cell) == 0 and groups.find(axis, line) is some(position) {
      span = table.groups(axis)[position].span()
      if line == span.first and has_group(table, cells, axis, span) {
        spec before = spans
        for covered in span.first..span.last + 1 {
          invariant every other: Int {
            spans.get(other) == if span.first <= other < covered { span } else { before.get(other) }
          }

          spans[covered] = span
        }
      }
    }
  }

  spans
}

fn has_group(table: Table, cells: Set<Cell>, axis: Axis, span: Span) -> Bool {
  claim if 0 <= span.first and span.last < table.line_count(axis) {
    result == fills(table, cells, :group(axis, span))
  }

  for line in span.first..span.last + 1 {
    invariant every cell: Cell {
      if table.has_cell(cell) and span.first <= axis.line_of(cell) < line { cells.has(cell) }
    }

    if not has_line(table, cells, axis, line) { return false }
  }

  true
}

inline fn has_line(table: Table, cells: Set<Cell>, axis: Axis, line: Int) -> Bool {
  claim if 0 <= line < table.line_count(axis) { result == fills(table, cells, axis.heading(line)) }

  for offset in 0..table.line_size(axis) {
    invariant every cell: Cell {
      if axis.line_of(cell) == line and 0 <= axis.offset_of(cell) < offset { cells.has(cell) }
    }

    if not cells.has(axis.cell(line, offset)) { return false }
  }

  true
}

fn has_every_row(table: Table, cells: Set<Cell>) -> Bool {
  claim result == fills(table, cells, :title)

  every row in 0..table.rows.size { has_line(table, cells, :rows, row) }
}

spec fn Table.has_labels_at(self, places: Set<Place>) -> Bool {
  every place: Place { places.has(place) == @has_own_label(place) }
}

spec fn Table.has_own_label(self, place: Place) -> Bool {
  place is not :group(_, _) and @is_labeled(place)
}

// The group of this line, if the table has cells in it and they're all among `cells`.
spec fn filled_span(table: Table, cells: Set<Cell>, axis: Axis, line: Int) -> Span? {
  if table.rows.size > 0
      and table.columns.size > 0
      and table.span_at(axis, line) is some(span)
      and can_carry(table, cells, :group(axis, span)) {
    span
  } else {
    none
  }
}

spec fn is_chosen(table: Table, cells: Set<Cell>, place: Place) -> Bool {
  any cell in cells { place == widest_carrier(table, cells, cell) }
}

spec fn widest_carrier(table: Table, cells: Set<Cell>, cell: Cell) -> Place {
  if can_carry(table, cells, :title) { return :title }
  if table.span_at(:columns, cell.column) is some(span)
      and can_carry(table, cells, :group(:columns, span)) {
    return :group(:columns, span)
  }

  if can_carry(table, cells, :column(cell.column)) { return :column(cell.column) }
  if table.span_at(:rows, cell.row) is some(span) and can_carry(table, cells, :group(:rows, span)) {
    return :group(:rows, span)
  }

  if can_carry(table, cells, :row(cell.row)) { :row(cell.row) } else { :cell(cell) }
}

spec fn covers(places: Set<Place>, cell: Cell) -> Bool {
  places.has(:title)
    or places.has(:column(cell.column))
    or places.has(:row(cell.row))
    or places.has(:cell(cell))
    or any place in places { place is :group(_, _) and Place.cell(cell).is_inside(place) }
}

// Whether a note is marked nowhere inside a title, a group, a row or a column that could carry it
// instead.
spec fn is_lifted(table: Table, places: Set<Place>) -> Bool {
  every wide: Place {
    if table.is_labeled(wide) and covers_all_of(table, places, wide) {
      every place in places { not place.is_inside(wide) }
    }
  }
}

spec fn covers_all_of(table: Table, places: Set<Place>, wide: Place) -> Bool {
  every cell: Cell {
    if table.has_cell(cell) and Place.cell(cell).is_inside(wide) { covers(places, cell) }
  }
}

spec fn fills(table: Table, cells: Set<Cell>, wide: Place) -> Bool {
  every cell: Cell {
    if table.has_cell(cell) and Place.cell(cell).is_inside(wide) { cells.has(cell) }
  }
}

spec fn can_carry(table: Table, cells: Set<Cell>, wide: Place) -> Bool {
  table.is_labeled(wide) and fills(table, cells, wide)
}
