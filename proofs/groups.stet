// The terms and lemmas that carry the caller's groups through to the lifted notes and the pages.

part of tablenotes

// Whether these are the groups of the lines from `start` up to `end`.
spec fn are_cut_from(table: Table, axis: Axis, shown: [MarkedGroup], start: Int, end: Int) -> Bool {
  (every marked in shown { marked.is_cut_from(table, axis, start, end) })
    and are_in_order(shown)
    and every line in start..end {
      if table.span_at(axis, line) is some(span) {
        any marked in shown { marked.in_table == span }
      }
    }
}

spec fn MarkedGroup.is_cut_from(self, table: Table, axis: Axis, start: Int, end: Int) -> Bool {
  table.group_at(axis, @in_table.first) is some(group)
    and @stands_for(group)
    and @on_page.first <= @on_page.last
    and @on_page.first == max(@in_table.first, start) - start
    and @on_page.last == min(@in_table.last, end - 1) - start
    and @is_continued == (@in_table.first < start)
}

// All of a group's lines lead to that one group, however the caller listed them.
proof fn groups_are_tidy(table: Table) {
  require table.has_sound_groups()
  claim every axis: Axis {
    every line: Int {
      if table.group_at(axis, line) is some(group) {
        not is_unseen(group.heading)
          and 0 <= group.first <= line <= group.last < table.line_count(axis)
          and table.group_at(axis, group.first) == group
          and every other in group.first..=group.last { table.group_at(axis, other) == group }
      }
    }
  }
}

proof fn widest_carrier_is_right(table: Table, cells: Set<Cell>, cell: Cell) {
  require table.has_sound_groups() and table.has_cell(cell)

  spec place = widest_carrier(table, cells, cell)
  claim table.has_place(place)
  claim place == :cell(cell)
    or (Place.cell(cell).is_inside(place) and can_carry(table, cells, place))
  claim every wide: Place {
    if can_carry(table, cells, wide) { not place.is_inside(wide) }
  }
}

proof fn chosen_places_are_right(table: Table, cells: Set<Cell>, places: Set<Place>) {
  require table.has_sound_groups() and every cell in cells { table.has_cell(cell) }
  require every place: Place { places.has(place) == is_chosen(table, cells, place) }
  claim every cell: Cell {
    if table.has_cell(cell) { covers(places, cell) == cells.has(cell) }
  }

  claim every place in places { table.has_place(place) }
  claim is_lifted(table, places)

  prove every cell in cells { covers(places, cell) } by {
    widest_carrier_is_right(table, cells, cell)
    prove places.has(widest_carrier(table, cells, cell))
  }

  prove every cell in cells {
    every place: Place {
      if place == widest_carrier(table, cells, cell) {
        table.has_place(place)
          and (place == :cell(cell) or (place is not :cell(_) and fills(table, cells, place)))
          and every wide: Place {
            if can_carry(table, cells, wide) { not place.is_inside(wide) }
          }
      }
    }
  } by {
    widest_carrier_is_right(table, cells, cell)
  }
}

proof fn cut_groups_are_own(table: Table, page: Page) {
  require table.has_sound_groups() and is_cut_from(table, page)
  claim shows_own_groups(table, page)
}

proof fn shown_groups_are_honest(table: Table, notes: [Note], page: Page) {
  require has_honest_headings(table, notes, page)
    and lifts_fully(table, notes, page)
    and is_cut_from(table, page)
  claim has_honest_groups(table, notes, page)
}
