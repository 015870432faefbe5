// Random tables and notes for the tests in this folder.
import sim
import tablenotes { Align, Column, Group, Note, Row, Table }

// A test knows what kind of text it has from these lists, and doesn't ask the package.
pub const blanks: List<Text> = ["", " ", "\u{a0}"]
pub const numbers: List<Text> = ["12", "3.5%", "5 km", "١٢", "180 km/h", "5 users", "0.05*"]
const words: List<Text> = ["word", "n/a", "XII", "<b>&", "Arm‡", "†‡§‖¶"]

fn random_text() -> Text {
  match Sim.below(3) {
    0 => sim.one_of(blanks)
    1 => sim.one_of(numbers)
    else => sim.one_of(words)
  }
}

// Leaves some columns or rows in no group, and lists the groups in any order.
pub fn random_groups(count: Int) -> List<Group> {
  var groups = List<Group>(), first = 0
  while first < count {
    last = first + Sim.below(count - first)
    if Sim.below(3) > 0 {
      heading = if Sim.below(2) == 0 { sim.one_of(numbers) } else { sim.one_of(words) }
      groups.insert(Sim.below(groups.size + 1), Group { heading, first, last })
    }

    first = last + 1
  }

  groups
}

pub fn with_random_groups(table: Table) -> Table {
  Table {
    ..table,
    column_groups: random_groups(table.columns.size),
    row_groups: random_groups(table.rows.size),
  }
}

pub fn random_table() -> Table {
  width = Sim.below(5)
  Table {
    title: random_text(),
    corner: random_text(),
    columns: List.filled_by(width, _ => Column {
      heading: random_text(),
      align: sim.one_of(Align.all),
    }),
    rows: List.filled_by(Sim.below(6), _ => Row {
      heading: random_text(),
      cells: List.filled_by(width, _ => random_text()),
    }),
  }
}

// Whole rows, columns and groups would be rare if each cell were drawn by itself.
pub fn random_note(table: Table) -> Note {
  var cells = table.all_cells().filter(_ => Sim.below(5) == 0)
  for row in 0..table.rows.size {
    if Sim.below(4) == 0 { cells.append(table.row_cells(row)) }
  }

  for column in 0..table.columns.size {
    if Sim.below(4) == 0 { cells.append(table.column_cells(column)) }
  }

  for group in 0..table.row_groups.size {
    if Sim.below(4) == 0 { cells.append(table.row_group_cells(group)) }
  }

  for group in 0..table.column_groups.size {
    if Sim.below(4) == 0 { cells.append(table.column_group_cells(group)) }
  }

  Note { text: "note {Sim.below(6)}", cells }
}

// Gives some listings of some notes a letter. No note gets two, and no two notes get the same one.
// Most are early in the alphabet, where the other notes have to pass over them.
pub fn with_random_letters(notes: [Note]) -> List<Note> {
  var unused: List<Text> = ["a", "b", "c", "e", "p", "z"], letters = Map<Text, Text>()
  for note in notes {
    if not letters.has(note.text) { letters[note.text] = unused.remove(Sim.below(unused.size)) }
  }

  notes.map(note => Note {
    ..note,
    letter: if Sim.below(2) == 0 { letters.get(note.text) } else { none },
  })
}

pub fn random_breaks(table: Table) -> List<Int> {
  List.filled_by(Sim.below(4), _ => Sim.below(table.rows.size + 1))
}
