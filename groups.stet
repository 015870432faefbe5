// Columns or rows that share a heading, and how to find the group of each.
//
// The two kinds of group work alike, so "line" here means a column or a row.

part of tablenotes

// A group covers the columns or the rows from `first` to `last`, including both.
pub data Group { heading: Text, first: Int, last: Int }

pub table Axis | noun: Str {
  columns      | "column"
  rows         | "row"
}

// The columns or the rows from `first` to `last`, including both.
pub data Span { first: Int, last: Int }

fn Group.span(self) -> Span { Span { first: @first, last: @last } }

fn Table.groups(self, axis: Axis) -> [Group] {
  match axis {
    :columns => @column_groups
    :rows => @row_groups
  }
}

// Lists the cells of the group at this position in `column_groups`, column by column. If there's no
// such group, `annotate` refuses them.
pub fn Table.column_group_cells(self, position: Int) -> List<Cell> {
  group = @column_groups.get(position) else return @column_cells(-1)
  var cells = List<Cell>()
  for column in max(group.first, 0)..min(group.last, @columns.size - 1) + 1 {
    cells.append(@column_cells(column))
  }

  cells
}

// Lists the cells of the group at this position in `row_groups`, row by row. If there's no such
// group, `annotate` refuses them.
pub fn Table.row_group_cells(self, position: Int) -> List<Cell> {
  group = @row_groups.get(position) else return @row_cells(-1)
  var cells = List<Cell>()
  for row in max(group.first, 0)..min(group.last, @rows.size - 1) + 1 {
    cells.append(@row_cells(row))
  }

  cells
}

// For each line that's in a group, the position of that group in the caller's list.
type GroupIndex { columns: Map<Int, Int>, rows: Map<Int, Int> }

// Refuses a table that has a malformed group.
fn GroupIndex.of(table: Table) -> GroupIndex {
  GroupIndex {
    columns: index_groups(:columns, table.column_groups, table.columns.size),
    rows: index_groups(:rows, table.row_groups, table.rows.size),
  }
}

// Returns the position of this line's group, if it has one.
fn GroupIndex.find(self, axis: Axis, line: Int) -> Int? {
  match axis {
    :columns => @columns.get(line)
    :rows => @rows.get(line)
  }
}

fn index_groups(axis: Axis, groups: [Group], line_count: Size) -> Map<Int, Int> {
  var positions = Map<Int, Int>()
  for position, group in groups {
    if group.fault(line_count) is some(fault) {
      fail Refusal.bad_group(GroupName.of(axis, groups, position), fault)
    }

    for line in group.first..group.last + 1 {
      if positions.get(line) is some(earlier) {
        other = GroupName.of(axis, groups, earlier)
        fail Refusal.bad_group(GroupName.of(axis, groups, position), :overlaps(other))
      }

      positions[line] = position
    }
  }

  positions
}

fn Group.fault(self, line_count: Size) -> GroupFault? {
  if looks_blank(@heading) { return :blank_heading }
  if @last < @first { return :covers_nothing }
  if @first < 0 or @last >= line_count { :outside_table } else { none }
}

spec fn Span.has(self, line: Int) -> Bool { @first <= line <= @last }

spec fn Table.group_at(self, axis: Axis, line: Int) -> Group? {
  opaque
  @groups(axis).first_where(group => group.first <= line <= group.last)
}

spec fn Table.span_at(self, axis: Axis, line: Int) -> Span? {
  if @group_at(axis, line) is some(group) { group.span() } else { none }
}
