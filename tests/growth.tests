// Expects work and memory to grow no faster than the table and its drawing do. A test fails if it
// goes over a limit. Its CPU time is counted in steps, so a slow machine makes no difference.
import tablenotes { Align, Cell, Column, Group, Note, Row, Style, Table, annotate }
import tasks
import ./samples { filled_table }

// Work that's linear takes under a tenth of this limit on the tables here.
fn expect_annotated_quickly(table: Table, notes: [Note], styles: [Style] = [:numbers, :letters]) {
  pages =
    tasks.isolated(tasks.Limits { cpu: :total(100ms) }, f: () => annotate(table, notes, [], styles))
  expect pages[0].footnotes.size == notes.size
}

test "a long row of missing values is marked quickly" {
  days = Table {
    columns: List.filled(5_000, Column { heading: "Day" }),
    rows: [
      Row { heading: "Rainfall", cells: List.filled(5_000, Text("")) },
      Row { heading: "Wind", cells: List.filled(5_000, Text("calm")) },
    ],
  }

  expect_annotated_quickly(days, [Note { text: "Not measured.", cells: days.row_cells(0)[1..] }])
}

test "a long table is marked quickly, whatever its shape, its text and its notes" {
  (rows, columns) = each((2, 3_000), (3_000, 2))
  table = filled_table(rows, columns, each("", " ", "word", "12"))

  // Without the first or the last column, no row is whole, and without a row, no column is.
  edge = each(Cell { row: 0, column: 0 }, Cell { row: rows - 1, column: columns - 1 })
  cells = table.all_cells().filter(cell => cell.row != edge.row and cell.column != edge.column)
  expect_annotated_quickly(table, [Note { text: "Shared.", cells }])
  expect_annotated_quickly(table, cells.map(cell => Note { text: "On {cell}.", cells: [cell] }))
}

test "many notes on a long text are marked quickly, wherever it is" {
  long = each("word ".repeat(1_000), "{" ".repeat(5_000)}word", " ".repeat(5_000))
  var table = filled_table(2, 2, long)
  table.title = long
  table.columns[0].heading = long
  table.rows[0].heading = long

  cells =
    each(table.all_cells(), table.column_cells(0), table.row_cells(0), table.row_cells(0)[1..])
  expect_annotated_quickly(table, List.filled_by(1_000, at => Note { text: "Note {at}.", cells }))
}

test "many notes take symbols quickly, however many of those the table has" {
  var table = filled_table(3_000, 2, "word")
  table.rows[2_999].cells[1] = each("word", "*†‡§‖", "*†‡§‖¶")
  notes = table.all_cells().map(cell => Note { text: "On {cell}.", cells: [cell] })
  expect_annotated_quickly(table, notes, [:symbols, :letters])
}

test "many notes are marked quickly when every letter is some note's own" {
  table = filled_table(3_000, 2, "12")
  var notes = table.all_cells().map(cell => Note { text: "On {cell}.", cells: [cell] })
  for at, letter in "abcdefghijklmnopqrstuvwxyz".char_list() {
    notes[notes.size - 1 - at].letter = "{letter}"
  }

  expect_annotated_quickly(table, notes)
}

fn groups_of(size: Int, count: Int) -> List<Group> {
  List.filled_by(count / size, at => Group {
    heading: "Group",
    first: at * size,
    last: at * size + size - 1,
  })
}

test "a long table is marked quickly, however many groups it has, and however large" {
  (rows, columns) = each((2, 3_000), (3_000, 2))
  var table = filled_table(rows, columns, "12")
  table.title = ""
  size = each(2, 3_000)
  table.row_groups = groups_of(size, rows).reversed()
  table.column_groups = groups_of(size, columns)
  expect_annotated_quickly(table, [Note { text: "Everywhere.", cells: table.all_cells() }])

  // A group is only found to be incomplete at its last cell.
  all_but_last = table.all_cells()[..rows * columns - 1]
  expect_annotated_quickly(table, [Note { text: "Nearly everywhere.", cells: all_but_last }])
  expect_annotated_quickly(table, all_but_last.map(cell => Note {
    text: "On {cell}.",
    cells: [cell],
  }))
}

test "a group, a note and a page for every two rows are marked quickly" {
  var table = filled_table(3_000, 2, "12")
  table.row_groups = groups_of(2, 3_000)
  pages = tasks.isolated(tasks.Limits { cpu: :total(100ms) }, f: () => {
    notes =
      List.filled_by(1_500, at => Note { text: "Note {at}.", cells: table.row_group_cells(at) })
    annotate(table, notes, List.filled_by(1_500, at => 2 * at + 1))
  })

  expect pages[1].row_groups.map(group => group.to_text()) == ["Group[1] (continued)", "Group[2]"]
}

test "many notes on a group's long heading are marked quickly" {
  var table = filled_table(2, 2, "word")
  heading = each("word ".repeat(10_000), "{" ".repeat(50_000)}word")
  table.row_groups = [Group { heading, first: 0, last: 0 }]
  table.column_groups = table.row_groups
  cells = each(table.row_group_cells(0), table.column_group_cells(0))
  expect_annotated_quickly(table, List.filled_by(1_000, at => Note { text: "Note {at}.", cells }))
}

// The limit allows for a few copies of the text, and a few hundred bytes for each cell.
fn expect_drawn_in_little_memory(table: Table, notes: [Note]) {
  page = annotate(table, notes)[0]
  text = page.to_text()
  memory = 8 * text.size + 500 * table.all_cells().size
  expect tasks.isolated(tasks.Limits { memory }, f: () => page.to_text()) == text
}

test "one long comment doesn't make every row take as much memory" {
  var table = filled_table(2_000, 2, "word")
  table.rows[0].cells[1] = "word ".repeat(2_000)
  expect_drawn_in_little_memory(table, [])
}

test "memory grows with the text that's drawn, whatever makes a column wide" {
  var table = filled_table(1_000, 2, each("", "word"))
  column = each(0, 1)
  table.columns[column].align = each(Align.all)
  long = "word ".repeat(1_000)
  var notes = List<Note>()
  match each("heading", "row's heading", "group's heading", "cell", "markers") {
    "heading" => table.columns[column].heading = long
    "row's heading" => table.rows[0].heading = long
    "group's heading" =>
      table.column_groups = [Group { heading: long, first: column, last: column }]
    "cell" => table.rows[0].cells[column] = long
    else => notes =
      List.filled_by(1_000, at => Note { text: "Note {at}.", cells: [Cell { row: 0, column }] })
  }

  expect_drawn_in_little_memory(table, notes)
}
