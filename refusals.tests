import ./tests/samples { at }

test "a refusal says what to mend" {
  expect Refusal.cell_outside_table(2, at(9, 1)).text()
    == "note 2 is on row 9, column 1, outside the table"
  expect Refusal.would_be_exponent("Revised.", :column(0)).text()
    == "the note \"Revised.\" needs letters or symbols, since a numeric marker on the heading of column 0 could be read as an exponent"
  expect Refusal.would_be_exponent("Provisional.", :group(:columns, Span { first: 2, last: 3 }))
      .text()
    == "the note \"Provisional.\" needs letters or symbols, since a numeric marker on the heading of the group of columns 2 to 3 could be read as an exponent"
  expect Refusal.no_free_symbol("Local.", none).text()
    == "the note \"Local.\" needs numbers or letters, since every symbol is already in the table's own text"
  expect Refusal.no_free_symbol("Guessed.", Place.cell(at(0, 1))).text()
    == "the note \"Guessed.\" needs letters, since every symbol is already in the table's own text, and a numeric marker on row 0, column 1 could be read as an exponent"
  expect Refusal.uneven_row(3).text() == "row 3 doesn't have one cell for each column"
  expect Refusal.break_outside_table(-1).text() == "the page break at row -1 is outside the table"
  expect Refusal.blank_note(4).text() == "note 4 has no text"
  expect Refusal.no_styles("Late.").text()
    == "the note \"Late.\" needs a letter or a style, since no marker style is available"
  expect Place.group(:rows, Span { first: 3, last: 3 }).text()
    == "the heading of the group of row 3"
  expect Place.title.text() == "the title" and Place.row(5).text() == "the heading of row 5"
}
