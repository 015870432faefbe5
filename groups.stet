// Columns or rows that share a heading, and how to find the group of each.

part of tablenotes

// A group covers the columns or the rows from `first` to `last`, including both.
pub data Group { heading: Text, first: Int, last: Int }

// The columns or the rows from `first` to `last`, including both.
pub data Span { first: Int, last: Int }

fn Group.span(self) -> Span { Span { first: @first, last: @last } }

fn Table.groups(self, axis: Axis) -> [Group] {
  match axis {
    :columns => @column_groups
    :rows => @row_groups
  }
}

// Lists the cells of the group at this position in `column_groups`, column by column, or fails if
// there's no such group.
pub fn Table.column_group_cells(self, position: Int) -> List<Cell> fails Refusal {
  claim succeeds == (0 <= position < @column_groups.size)
  claim if succeeds and @column_groups.get(position) is some(group) {
    every cell: Cell {
      result.has(cell) == (@has_cell(cell) and group.span().has(cell.column))
    }
  }

  @group_cells(:columns, position)
}

// Lists the cells of the group at this position in `row_groups`, row by row, or fails if there's no
// such group.
pub fn Table.row_group_cells(self, position: Int) -> List<Cell> fails Refusal {
  claim succeeds == (0 <= position < @row_groups.size)
  claim if succeeds and @row_groups.get(position) is some(group) {
    every cell: Cell {
      result.has(cell) == (@has_cell(cell) and group.span().has(cell.row))
    }
  }

  @group_cells(:rows, position)
}

inline fn Table.group_cells(self, axis: Axis, position: Int) -> List<Cell> {
  claim succeeds == (0 <= position < @groups(axis).size)
  claim if succeeds and @groups(axis).get(position) is some(group) {
    every cell: Cell {
      result.has(cell) == (@has_cell(cell) and group.span().has(axis.line_of(cell)))
    }
  }

  group = @groups(axis).get(position) else fail Refusal.no_such_group(axis, position)
  var cells = List<Cell>()
  for line in max(group.first, 0)..min(group.last, @line_count(axis) - 1) + 1 {
    invariant every cell: Cell {
      cells.has(cell) == (@has_cell(cell) and group.first <= axis.line_of(cell) < line)
    }

    cells.append(@line_cells(axis, line))
  }

  cells
}

// For each line that's in a group, the position of that group in the caller's list.
type GroupIndex { columns: Map<Int, Int>, rows: Map<Int, Int> }

// Refuses a table that has a malformed group.
fn GroupIndex.of(table: Table) -> GroupIndex {
  claim succeeds == table.has_sound_groups()
  claim if succeeds { result.describes(table) }

  GroupIndex {
    columns: index_groups(:columns, table.column_groups, table.columns.size),
    rows: index_groups(:rows, table.row_groups, table.rows.size),
  }
}

// Returns the position of this line's group, if it has one.
fn GroupIndex.find(self, axis: Axis, line: Int) -> Int? {
  match axis {
    :columns => @columns.get(line)
    :rows => @rows.get(line)
  }
}

fn index_groups(axis: Axis, groups: [Group], line_count: Size) -> Map<Int, Int> {
  claim succeeds == are_sound(groups, line_count)
  claim if succeeds { lists_groups(result, groups) }

  var positions = Map<Int, Int>()
  for position, group in groups {
    invariant are_sound(groups[..position], line_count)
    invariant lists_groups(positions, groups[..position])

    spec before = positions
    if group.fault(line_count) is some(fault) {
      fail Refusal.bad_group(GroupName.of(axis, groups, position), fault)
    }

    for line in group.first..group.last + 1 {
      invariant every other: Int {
        positions.get(other)
          == if group.first <= other < line { position } else { before.get(other) }
      }

      invariant every other in group.first..line { not before.has(other) }

      if positions.get(line) is some(earlier) {
        other = GroupName.of(axis, groups, earlier)
        fail Refusal.bad_group(GroupName.of(axis, groups, position), :overlaps(other))
      }

      positions[line] = position
    }
  }

  positions
}

fn Group.fault(self, line_count: Size) -> GroupFault? {
  if looks_blank(@heading) { return :blank_heading }
  if @last < @first { return :covers_nothing }
  if @first < 0 or @last >= line_count { :outside_table } else { none }
}

spec fn Table.has_sound_groups(self) -> Bool {
  opaque
  are_sound(@column_groups, @columns.size) and are_sound(@row_groups, @rows.size)
}

// Each group has a heading, covers some of the lines and nothing else, and overlaps no other.
spec fn are_sound(groups: [Group], line_count: Int) -> Bool {
  (every group in groups {
    not is_unseen(group.heading) and 0 <= group.first <= group.last < line_count
  })
    and every j in 0..groups.size {
      every i in 0..j {
        groups[i].last < groups[j].first or groups[j].last < groups[i].first
      }
    }
}

spec fn lists_groups(positions: Map<Int, Int>, groups: [Group]) -> Bool {
  (every line, at in positions {
    0 <= at < groups.size and groups[at].first <= line <= groups[at].last
  })
    and every at, group in groups {
      every line in group.first..=group.last { positions.get(line) == at }
    }
}

spec fn GroupIndex.describes(self, table: Table) -> Bool {
  opaque
  table.has_sound_groups() and every axis: Axis {
    every line: Int {
      if @find(axis, line) is some(at) {
        0 <= at < table.groups(axis).size and table.group_at(axis, line) == table.groups(axis)[at]
      } else {
        table.group_at(axis, line) is none
      }
    }
  }
}

spec fn Span.has(self, line: Int) -> Bool { @first <= line <= @last }

spec fn Table.group_at(self, axis: Axis, line: Int) -> Group? {
  opaque
  @groups(axis).first_where(group => group.first <= line <= group.last)
}

spec fn Table.span_at(self, axis: Axis, line: Int) -> Span? {
  if @group_at(axis, line) is some(group) { group.span() } else { none }
}
