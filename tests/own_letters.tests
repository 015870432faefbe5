// Notes that have letters of their own, and what a reader should see.
import tablenotes { Cell, Group, Note, Table, annotate }
import ./jobless { jobless }

fn nordic() -> Table {
  all = jobless()
  Table {
    ..all,
    rows: [all.rows[0], all.rows[1], all.rows[4]],
    row_groups: [Group { heading: "Nordic", first: 0, last: 1 }],
  }
}

fn at(row: Int, column: Int) -> Cell { Cell { row, column } }

fn nordic_notes() -> List<Note> {
  [
    Note { text: "Provisional.", cells: nordic().column_group_cells(1), letter: "p" },
    Note { text: "Estimated.", cells: [at(0, 1)], letter: "e" },
    Note { text: "Ages 15 to 74.", cells: nordic().row_group_cells(0) },
    Note { text: "New survey.", cells: [at(1, 0)] },
  ]
}

// Lists one note twice, and between them the listings cover the first "Women".
fn estimated_twice() -> List<Note> {
  [
    Note { text: "Estimated.", cells: [at(0, 1)] },
    Note { text: " Estimated. ", cells: [at(1, 1), at(2, 1)], letter: "e" },
  ]
}

fn refusal_of(notes: [Note]) -> Text? {
  _ = annotate(nordic(), notes) catch refusal { return refusal.text() }
  none
}

test "anything but one of the small letters a to z is refused" {
  letter = each("P", "1", "*", "é", "", "aa", " p", "p\n", "`", "\{", "\u{440}")
  var notes = nordic_notes()
  notes[0].letter = letter
  expect refusal_of(notes)
    == "the note \"Provisional.\" has the letter \"{letter}\", which isn't one of the small letters a to z"
}

test "a malformed letter is refused even if its note is on no cells" {
  notes = [Note { text: "Unused.", cells: [], letter: "U" }]
  expect annotate(nordic(), notes) fails :bad_letter("Unused.", "U")
}

test "a note that's given two different letters is refused" {
  var notes = estimated_twice()
  notes[0].letter = "s"
  expect refusal_of(notes) == "the note \"Estimated.\" has two letters, \"s\" and \"e\""

  // A listing with no letter doesn't hide the one before it.
  notes.insert(1, Note { text: "Estimated.", cells: [at(0, 0)] })
  expect annotate(nordic(), notes) fails :two_letters("Estimated.", "s", "e")
}
