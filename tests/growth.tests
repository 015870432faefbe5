// Expects the work that a table takes to grow no faster than the table does. A test fails if it
// goes over a limit. Its CPU time is counted in steps, so a slow machine makes no difference.
import tablenotes { Column, Note, Row, Table, annotate }
import tasks

fn expect_annotated_quickly(table: Table, notes: [Note]) {
  pages = tasks.isolated(tasks.Limits { cpu: :total(100ms) }, f: () => annotate(table, notes))
  expect pages[0].footnotes.size == notes.size
}

test "a long row of missing values is marked quickly" {
  days = Table {
    columns: List.filled(5_000, Column { heading: "Day" }),
    rows: [
      Row { heading: "Rainfall", cells: List.filled(5_000, Text("")) },
      Row { heading: "Wind", cells: List.filled(5_000, Text("calm")) },
    ],
  }

  expect_annotated_quickly(days, [Note { text: "Not measured.", cells: days.row_cells(0)[1..] }])
}
