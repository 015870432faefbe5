import ./tests/outcomes { refusal_of }
import ./tests/samples { at, filled_table, note }

fn marked_notes(table: Table, notes: [Note], styles: [Style]) -> List<MarkedNote> {
  mark_notes(table, GroupIndex.of(table), notes, styles)
}

// Lists the notes in the order that they're handed their markers, which isn't a page's order.
fn handed_out(table: Table, notes: [Note], styles: [Style] = [:numbers, :letters]) -> Text {
  marked_notes(table, notes, styles).map(marked => "{marked.marker} {marked.text}").join(", ")
}

test "markers follow reading order after lifting, and not the order of the notes" {
  plans = filled_table(3, 3)
  notes = [
    note("last", [at(2, 1)]),
    note("in row", [at(1, 0)]),
    note("row", plans.row_cells(1)),
    note("first", [at(2, 2), at(0, 1)]),
    note("column", plans.column_cells(2)),
    note("title", plans.all_cells()),
  ]

  expect handed_out(plans, notes) == "1 title, 2 column, 3 first, 4 row, 5 in row, 6 last"
}

test "notes that start at the same place keep the caller's order" {
  notes = [note("z", [at(0, 0), at(2, 2)]), note("y", [at(0, 0)])]
  expect handed_out(filled_table(3, 3), notes) == "1 z, 2 y"
}

test "a note that follows a number anywhere takes the next style, which has its own count" {
  var plans = filled_table(3, 3)
  plans.rows[2].cells[2] = "12"
  notes = [note("x", [at(0, 0)]), note("y", [at(0, 1), at(2, 2)]), note("z", [at(0, 2)])]
  expect handed_out(plans, notes) == "1 x, a y, 2 z"
  expect handed_out(plans, notes, [:numbers, :numbers, :symbols, :letters]) == "1 x, * y, 2 z"
  expect handed_out(plans, notes, [:letters, :numbers]) == "a x, b y, c z"
  expect handed_out(plans, notes, [:numbers]) fails :would_be_exponent("y", :cell(Cell {
    row: 2,
    column: 2,
  }))
}

test "a lifted note's style depends on the heading, and not on the cells" {
  years = Table {
    columns: [Column { heading: "Sales" }, Column { heading: "2024" }],
    rows: [Row { cells: ["12", "up"] }, Row { cells: ["13", "down"] }],
  }

  notes = [note("x", years.column_cells(0)), note("y", years.column_cells(1))]
  expect handed_out(years, notes) == "1 x, a y"
}

test "notes with the same text are lifted together" {
  notes = [note("x", [at(0, 0)]), note("x", [at(0, 1), at(0, 1)])]
  [marked] = marked_notes(filled_table(2, 2), notes, [:numbers]) else panic("expected one note")
  expect marked.places.keys() == [Place.row(0)]
}

test "a repeated cell doesn't make a row whole" {
  [marked] = marked_notes(filled_table(2, 2), [note("x", [at(0, 0), at(0, 0)])], [:numbers])
    else panic("expected one note")
  expect marked.places.keys() == [Place.cell(at(0, 0))]
}

test "a note on no cells takes no marker" {
  expect handed_out(filled_table(2, 2), [note("x", []), note("y", [at(1, 1)])]) == "1 y"
}

test "a cell outside the table is refused" {
  outside = each(at(-1, 0), at(0, -1), at(2, 0), at(0, 3), at(Int.max_value(), Int.min_value()))
  notes = [note("x", [at(1, 2)]), note("y", [at(0, 0), outside])]
  expect refusal_of(() => annotate(filled_table(2, 3), notes))
    == Refusal.cell_outside_table(1, outside)
}

test "a note needs a text and a style" {
  expect handed_out(filled_table(2, 2), [note(" \n", [at(0, 0)])]) fails :blank_note(0)
  expect handed_out(filled_table(2, 2), [note("x", [at(0, 0)])], []) fails :no_styles("x")
}
