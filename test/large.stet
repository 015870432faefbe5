// Annotates and draws tables far larger than a printed report, so that work which grows faster than
// the table would show up as a script that doesn't finish.
import tablenotes { Cell, Column, Group, Note, Row, Table }

fn figures(rows: Size, columns: Size) -> Table {
  Table {
    title: "Figures",
    columns: List.filled(columns, Column { heading: "Amount", align: :right }),
    rows: List.filled(rows, Row { heading: "Item", cells: List.filled(columns, Text("12.5")) }),
  }
}

// Notes the whole table, every other column, and one cell of each row with a note of its own.
fn check_size(rows: Size, columns: Size, page_size: Int) {
  table = figures(rows, columns)
  var notes: List<Note> = [Note { text: "Everywhere.", cells: table.all_cells() }]
  for column in 0..columns by 2 {
    notes.push(Note { text: "Column {column}.", cells: table.column_cells(column) })
  }

  for row in 0..rows {
    notes.push(Note { text: "Row {row}.", cells: [Cell { row, column: row % columns }] })
  }

  page_breaks = List.filled_by(rows / page_size, page => page * page_size)
  pages = tablenotes.annotate(table, notes, page_breaks)
  if pages.size != rows / page_size { panic("there are {pages.size} pages") }

  footnotes = 1 + columns / 2 + page_size
  for page in pages {
    // The title, the headings, the rule and the gap above the notes take a line each.
    if page.to_text().count("\n") != 4 + page_size + footnotes { panic("the text is wrong") }
    if page.to_html().text().count("<sup>") != 2 * footnotes { panic("the HTML is wrong") }
  }
}

fn pairs(count: Size) -> List<Group> {
  List.filled_by(count / 2, at => Group { heading: "Pair", first: 2 * at, last: 2 * at + 1 })
}

// Groups every two rows and every two columns, and gives each group a note of its own.
fn check_groups(rows: Size, columns: Size, page_size: Int) {
  table = Table { ..figures(rows, columns), column_groups: pairs(columns), row_groups: pairs(rows) }
  notes = List.filled_by(columns / 2, at => Note {
    text: "Columns {at}.",
    cells: table.column_group_cells(at),
  }) + List.filled_by(rows / 2, at => Note { text: "Rows {at}.", cells: table.row_group_cells(at) })

  page_breaks = List.filled_by(rows / page_size, page => page * page_size)
  footnotes = columns / 2 + page_size / 2
  for page in tablenotes.annotate(table, notes, page_breaks) {
    // The groups of columns take two more lines, and each group of rows takes one.
    if page.to_text().count("\n") != 6 + page_size + page_size / 2 + footnotes {
      panic("the text is wrong")
    }

    if page.to_html().text().count("<sup>") != 2 * footnotes { panic("the HTML is wrong") }
  }
}

// Lists "Provisional." once for each row, with its letter, and gives each row a note that has none.
fn check_letters(rows: Size, columns: Size) {
  var notes = List<Note>()
  for row in 0..rows {
    notes.push(Note { text: "Row {row}.", cells: [Cell { row, column: 0 }] })
    notes.push(Note { text: "Provisional.", cells: [Cell { row, column: 1 }], letter: "p" })
  }

  page = tablenotes.annotate(figures(rows, columns), notes)[0]
  if page.footnotes.size != rows + 1 { panic("there are {page.footnotes.size} footnotes") }

  // The letter is on the column's heading and on its footnote, and no row's note has it.
  if page.to_text().count("[p]") != 2 { panic("the text is wrong") }
  if page.to_html().text().count("<sup>p</sup>") != 2 { panic("the HTML is wrong") }
}

// Groups every two rows, indents the first, leaves the second with no heading, and gives it Arabic
// digits.
fn check_row_headings(rows: Size, columns: Size) {
  var table = Table { ..figures(rows, columns), row_groups: pairs(rows) }
  for row in 0..rows by 2 {
    table.rows[row].heading = " \u{a0}Item"
    table.rows[row + 1] = Row { cells: List.filled(columns, Text("\u{661}\u{662}")) }
  }

  page = tablenotes.annotate(table, [])[0]
  text = page.to_text()
  if text.count("\n    \u{2068}\u{200e}Item\u{2069}") != rows / 2 { panic("the indents are wrong") }
  if text.count("\n  \u{2068}\u{200e}|\u{2069}") != rows / 2 { panic("the bars are wrong") }
  if page.to_html().text().count(">\u{a0}\u{a0}Item<") != rows / 2 { panic("the HTML is wrong") }
}

fn main() {
  check_size(rows: 100_000, columns: 10, page_size: 50)
  check_size(rows: 100_000, columns: 10, page_size: 100_000)
  check_size(rows: 10, columns: 100_000, page_size: 10)
  check_groups(rows: 100_000, columns: 10, page_size: 50)
  check_groups(rows: 100_000, columns: 10, page_size: 100_000)
  check_groups(rows: 10, columns: 100_000, page_size: 10)
  check_letters(rows: 100_000, columns: 10)
  check_row_headings(rows: 100_000, columns: 10)
  check_row_headings(rows: 10, columns: 100_000)
}
