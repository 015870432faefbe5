import ./tests/outcomes { legend, refusal_of }
import ./tests/samples { at, filled_table, note }

fn markers_on(marked: Marked) -> Text { marked.markers.map(marker => marker.text()).join(",") }

test "each page repeats the notes that it shows, with the same markers" {
  plans = filled_table(4, 2)
  notes = [
    note("late", [at(3, 0)]),
    note("both", [at(1, 0), at(2, 0)]),
    note("early", plans.row_cells(0)),
    note("column", plans.column_cells(1)),
    note("all", plans.all_cells()),
  ]

  pages = annotate(plans, notes, [2])
  expect pages.map(legend)
    == [["1 all", "2 column", "3 early", "4 both"], ["1 all", "2 column", "4 both", "5 late"]]
  expect pages.all(
    page => markers_on(page.title) == "1" and page.headings.map(markers_on) == ["", "2"]
  )
  expect pages[0].rows.map(row => markers_on(row.heading)) == ["3", ""]
  expect pages[1].rows.map(row => markers_on(row.cells[0])) == ["4", "5"]
}

test "a note on one page's part of a column stays on its cells" {
  pages = annotate(filled_table(4, 2), [note("x", [at(0, 0), at(1, 0)])], [2])
  expect pages.map(legend) == [["1 x"], []]
  expect pages[0].headings[0].markers.is_empty()
}

test "markers and footnotes are listed style by style" {
  var plans = filled_table(3, 2)
  plans.rows[2].cells[1] = "12"
  notes = [note("x", [at(0, 0), at(2, 1)]), note("y", [at(0, 0)]), note("z", [at(1, 0)])]
  page = annotate(plans, notes)[0]
  expect legend(page) == ["1 y", "2 z", "a x"]
  expect markers_on(page.rows[0].cells[0]) == "1,a"
}

test "page breaks may be unsorted, repeated or at either end" {
  pages = annotate(filled_table(5, 1), [], [5, 3, 0, 1, 3])
  expect pages.map(page => (page.first_row, page.rows.size)) == [(0, 1), (1, 2), (3, 2)]
}

test "a table with no rows has one page" {
  pages = annotate(filled_table(0, 2), [note("x", [])], [0])
  expect pages.size == 1 and pages[0].headings.size == 2 and pages[0].footnotes.is_empty()
}

test "a page break outside the table is refused" {
  row = each(-1, 3, Int.min_value(), Int.max_value())
  expect refusal_of(() => annotate(filled_table(2, 2), [], [1, row]))
    == Refusal.break_outside_table(row)
}

test "a row with too few or too many cells is refused" {
  var plans = filled_table(2, 2)
  plans.rows[1].cells = List.filled(each(0, 1, 3), Text("yes"))
  expect annotate(plans, []) fails :uneven_row(1)
}

test "several mistakes are refused in turn: rows, groups, page breaks and then notes" {
  var table = Table {
    columns: [Column { heading: "A" }, Column { heading: "B" }],
    rows: [Row { heading: "x", cells: ["a"] }],
    column_groups: [Group { heading: "Wide", first: 0, last: 2 }],
    row_groups: [Group { heading: "Tall", first: 0, last: 1 }],
  }

  notes = [note(" ", [at(0, 0)])]
  expect refusal_of(() => annotate(table, notes, [5]))?.text()
    == "row 0 doesn't have one cell for each column"

  table.rows[0].cells.push("b")
  expect refusal_of(() => annotate(table, notes, [5]))?.text()
    == `column group 0 ("Wide") reaches outside the table`

  table.column_groups[0].last = 1
  expect refusal_of(() => annotate(table, notes, [5]))?.text()
    == `row group 0 ("Tall") reaches outside the table`

  table.row_groups[0].last = 0
  expect refusal_of(() => annotate(table, notes, [5]))?.text()
    == "the page break at row 5 is outside the table"
  expect refusal_of(() => annotate(table, notes))?.text() == "note 0 has no text"
}
