import ./samples { at }

test "a refusal says what to mend" {
  expect Refusal.cell_outside_table(2, at(9, 1)).text()
    == "note 2 is on row 9, column 1, outside the table"
  expect Refusal.would_be_exponent("Revised.", :column(0)).text()
    == "the note \"Revised.\" needs letters or symbols, since a numeric marker on the heading of column 0 could be read as an exponent"
}
