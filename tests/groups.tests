// Which groups a table may have, and what its pages say of them.
import tablenotes { Column, Group, MarkedGroup, Note, Row, Span, Table, annotate }
import ./outcomes { refusal_of }
import ./samples { jobless }

test "a group's cells are those of its columns or its rows" {
  table = jobless()
  expect table.column_group_cells(1) == table.column_cells(2) + table.column_cells(3)
  expect table.row_group_cells(0) == table.row_cells(0) + table.row_cells(1)
}

test "asking for the cells of a group that isn't there is refused, even in an empty table" {
  table = each(jobless(), Table { columns: [], rows: [] })
  position = each(-1, 2, Int.max_value())
  expect table.column_group_cells(position) fails :no_such_group(:columns, _)
  expect table.row_group_cells(position) fails :no_such_group(:rows, _)
}

test "the refusal of a group that isn't there names that group" {
  table = Table {
    columns: [Column { heading: "A" }, Column { heading: "B" }],
    rows: List.filled(4, Row { cells: ["1", "2"] }),
    row_groups: [Group { heading: "Nordic", first: 0, last: 2 }],
  }

  expect refusal_of(() => table.row_group_cells(3))?.text() == "the table has no row group 3"
  expect refusal_of(() => table.row_group_cells(-1))?.text() == "the table has no row group -1"
  expect refusal_of(() => table.column_group_cells(0))?.text() == "the table has no column group 0"
  expect table.row_group_cells(0).size == 6
}

test "groups that overlap are refused, and both are named" {
  var table = jobless()
  table.column_groups[1] = Group { heading: "2025", first: 1, last: 2 }
  expect refusal_of(() => annotate(table, []))?.text()
    == `column group 1 ("2025") overlaps column group 0 ("2024")`
}

test "groups don't nest, and one can't be listed twice" {
  var table = jobless()
  (first, last) = each((0, 0), (0, 1), (0, 4))
  table.row_groups.push(Group { heading: "North", first, last })
  expect refusal_of(() => annotate(table, []))?.text()
    == `row group 2 ("North") overlaps row group 0 ("Nordic")`
}

test "a group that reaches outside the table is refused, however far, and with a note on it" {
  var table = jobless()
  (first, last) = each((4, 5), (-1, -1), (4, Int.max_value()), (Int.min_value(), Int.max_value()))
  table.row_groups[1] = Group { heading: "Baltic", first, last }
  expect refusal_of(() => annotate(table, []))?.text()
    == `row group 1 ("Baltic") reaches outside the table`
  expect annotate(table, [Note { text: "x", cells: table.row_group_cells(1) }]) fails :bad_group(
    _, :outside_table,
  )

  table.column_groups[1] = Group { heading: "2025", first, last }
  expect table.column_group_cells(1).size <= table.all_cells().size
  expect refusal_of(() => annotate(table, []))?.text()
    == `column group 1 ("2025") reaches outside the table`
}

test "a group that covers nothing is refused" {
  var table = jobless()
  table.row_groups[1].last = each(1, 0, Int.min_value())
  expect table.row_group_cells(1).is_empty()
  expect refusal_of(() => annotate(table, []))?.text() == `row group 1 ("Baltic") covers nothing`
}

test "a group with a blank heading is refused" {
  var table = jobless()
  table.row_groups[0].heading = each(" ", "", "\u{a0}\u{200b}")
  expect refusal_of(() => annotate(table, []))?.text() == "row group 0 has a blank heading"
}

fn outline(groups: [MarkedGroup]) -> List<(Text, Int, Int, Bool)> {
  groups.map(
    group => (group.heading.text, group.on_page.first, group.on_page.last, group.is_continued)
  )
}

test "a page has every group of columns, and the groups of its own rows" {
  pages = annotate(jobless(), [], [1, 4])
  for page in pages {
    expect outline(page.column_groups) == [("2024", 0, 1, false), ("2025", 2, 3, false)]
  }

  expect outline(pages[0].row_groups) == [("Nordic", 0, 0, false)]
  expect outline(pages[1].row_groups) == [("Nordic", 0, 0, true), ("Baltic", 1, 2, false)]
  expect pages[1].row_groups[0].in_table == Span { first: 0, last: 1 }
  expect pages[2].row_groups.is_empty()
}

test "groups with the same heading stay two groups" {
  var table = jobless()
  table.row_groups[1].heading = "Nordic"
  expect outline(annotate(table, [])[0].row_groups)
    == [("Nordic", 0, 1, false), ("Nordic", 2, 3, false)]
  expect outline(annotate(table, [], [2])[1].row_groups) == [("Nordic", 0, 1, false)]
}
