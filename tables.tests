import ./tests/samples { at, filled_table, note }

test "a row's, a column's and a table's cells are listed in reading order" {
  plans = filled_table(2, 3)
  expect plans.row_cells(1) == [at(1, 0), at(1, 1), at(1, 2)]
  expect plans.column_cells(2) == [at(0, 2), at(1, 2)]
  expect plans.all_cells() == [at(0, 0), at(0, 1), at(0, 2), at(1, 0), at(1, 1), at(1, 2)]
}

test "a note on a row or a column that isn't there is refused, and not dropped" {
  plans = filled_table(2, 3)
  cells =
    each(plans.row_cells(-1), plans.row_cells(2), plans.column_cells(-1), plans.column_cells(3))
  expect annotate(plans, [note("x", cells)]) fails :cell_outside_table(0, _)
}
