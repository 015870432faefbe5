// Finds the symbols that can be markers. One that's in the table's own text, such as a significance
// star, already means something else.

part of tablenotes

// Returns the positions in `symbols` of those that the table has nowhere.
fn Table.free_symbols(self) -> Set<Int> {
  claim every index: Int { result.has(index) == @leaves_free(index) }

  var free = Set<Int>()
  for index, symbol in symbols {
    if not @has_in_text(symbol) { free.add(index) }
  }

  free
}

fn Table.has_in_text(self, part: Str) -> Bool {
  claim result == @mentions(part)

  @title.contains(part)
    or @corner.contains(part)
    or @column_groups.any(group => group.heading.contains(part))
    or @row_groups.any(group => group.heading.contains(part))
    or @columns.any(column => column.heading.contains(part))
    or @rows.any(row => row.heading.contains(part) or row.cells.any(cell => cell.contains(part)))
}

// Returns the first ordinal after `latest` whose symbol is free.
fn next_free_symbol(free: Set<Int>, latest: Size) -> Ordinal {
  proved require any index in 0..symbol_count { free.has(index) }

  claim result > latest and free.has((result - 1) % symbol_count)
  claim every skipped in latest + 1..result { not free.has((skipped - 1) % symbol_count) }

  for position in latest..latest + symbols.size {
    if free.has(position % symbols.size) { return position + 1 }
  }

  panic("some symbol is free")
}

spec fn Table.leaves_free(self, index: Int) -> Bool {
  0 <= index < symbol_count and not @mentions(symbol(index))
}

spec fn Table.has_free_symbol(self) -> Bool {
  any index in 0..symbol_count { @leaves_free(index) }
}

spec fn Table.allows(self, marker: Marker) -> Bool {
  marker.style != :symbols or @leaves_free((marker.ordinal - 1) % symbol_count)
}
