import ./tests/samples { at, filled_table }

fn lifts_to(table: Table, cells: [Cell], places: [Place]) -> Bool {
  lift(table, GroupIndex.of(table), table.labeled_places(), Set.of(cells)) == Set.of(places)
}

test "a note on part of a row or a column stays on its cells" {
  expect lifts_to(filled_table(3, 3), [at(0, 0), at(0, 1)], [:cell(at(0, 0)), :cell(at(0, 1))])
  expect lifts_to(filled_table(3, 3), [at(1, 2), at(2, 2)], [:cell(at(1, 2)), :cell(at(2, 2))])
}

test "a note on a whole row, column or table moves to its heading or title" {
  plans = filled_table(3, 2)
  expect lifts_to(plans, plans.row_cells(2), [:row(2)])
  expect lifts_to(plans, plans.column_cells(1), [:column(1)])
  expect lifts_to(plans, plans.all_cells(), [:title])
}

test "one note can be on a row, a column and a stray cell" {
  plans = filled_table(3, 3)
  cells = plans.row_cells(0) + plans.column_cells(0) + [at(2, 2)]
  expect lifts_to(plans, cells, [:row(0), :column(0), :cell(at(2, 2))])
}

test "one cell can be a whole row, column or table" {
  expect lifts_to(filled_table(2, 1), [at(1, 0)], [:row(1)])
  expect lifts_to(filled_table(1, 2), [at(0, 1)], [:column(1)])
  expect lifts_to(filled_table(1, 1), [at(0, 0)], [:title])
}

test "a note on no cells goes nowhere, even in a table that has none" {
  expect lifts_to(filled_table(each(0, 2), each(0, 2)), [], [])
}

test "a blank title or heading is passed over" {
  blank = each("", " ", "\u{a0}\u{200b}")
  var plans = filled_table(2, 2)
  plans.title = blank
  expect lifts_to(plans, plans.all_cells(), [:column(0), :column(1)])

  for edit column in plans.columns { column.heading = blank }
  expect lifts_to(plans, plans.all_cells(), [:row(0), :row(1)])

  plans.rows[1].heading = blank
  expect lifts_to(plans, plans.all_cells(), [:row(0), :cell(at(1, 0)), :cell(at(1, 1))])
}

test "a group of one is tried before its column or row, even if that has no heading" {
  var plans = filled_table(2, 2)
  plans.columns[1].heading = each("Feature", "")
  plans.rows[1].heading = each("Plan", "")
  plans.column_groups = [Group { heading: "Extra", first: 1, last: 1 }]
  plans.row_groups = plans.column_groups
  expect lifts_to(plans, plans.column_cells(1), [:group(:columns, Span { first: 1, last: 1 })])
  expect lifts_to(plans, plans.row_cells(1), [:group(:rows, Span { first: 1, last: 1 })])
}

test "the title, then a column's group, then a column comes before a row's group" {
  var plans = filled_table(2, 2)
  plans.column_groups = [Group { heading: "Both", first: 0, last: 1 }]
  plans.row_groups = plans.column_groups
  both = Span { first: 0, last: 1 }
  expect lifts_to(plans, plans.all_cells(), [:title])

  plans.title = ""
  expect lifts_to(plans, plans.all_cells(), [:group(:columns, both)])

  plans.column_groups = []
  expect lifts_to(plans, plans.all_cells(), [:column(0), :column(1)])

  plans.columns[1].heading = ""
  expect lifts_to(plans, plans.all_cells(), [:column(0), :group(:rows, both)])
}
