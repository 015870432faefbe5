// Merges twins. Two texts are twins if they have the same words, and differ at most in the
// whitespace around and between them. Notes whose texts are twins are listings of one note.

part of tablenotes

// Groups the notes by their words, in the order that they're first put on a cell.
fn merge_twins(table: Table, notes: [Note]) -> Map<List<Char>, MergedNote> {
  claim succeeds == notes_fit(table, notes)
  claim if succeeds { is_merged(table, notes, result) }
  claim if succeeds {
    every _, note in result { is_first_used(notes, note.text) }
  }

  claim if succeeds {
    every _, note in result { is_letter_of(notes, note.text, note.letter) }
  }

  var merged = Map<List<Char>, MergedNote>()
  for index, note in notes {
    invariant is_merged(table, notes[..index], merged)
    invariant every _, done in merged { is_first_used(notes, done.text) }
    invariant every _, done in merged { is_letter_of(notes[..index], done.text, done.letter) }
    invariant notes_fit(table, notes[..index])

    if looks_blank(note.text) { fail Refusal.blank_note(index) }
    if note.cells.first_where(cell => table.is_outside(cell)) is some(cell) {
      fail Refusal.cell_outside_table(index, cell)
    }

    given = note.read_letter()
    if note.cells.is_empty() { continue }

    edit twins =
      merged.get_or_insert(single_spaced(note.text), MergedNote { text: note.text, cells: Set() })
    twins.cells.extend(note.cells)
    if given is some(letter) {
      if twins.letter is some(earlier) and earlier != letter {
        fail Refusal.two_letters(twins.text, spell_in_letters(earlier), spell_in_letters(letter))
      }

      twins.letter = letter
    }
  }

  merged
}

// Returns the text's words with one space after each, whatever whitespace it had.
fn single_spaced(text: Str) -> List<Char> {
  claim result == wording(text)

  chars = text.char_list()
  var spaced = List<Char>()
  spaced.reserve(chars.size + 1)
  for word in chars.split_where(char => char.is_space()) {
    if not word.is_empty() {
      spaced.extend(word)
      spaced.push(' ')
    }
  }

  spaced
}

spec fn is_merged(table: Table, notes: [Note], merged: Map<List<Char>, MergedNote>) -> Bool {
  (every note in notes { note.cells.is_empty() or merged.has(wording(note.text)) })
    and (every words, note in merged { words == wording(note.text) })
    and (every _, note in merged {
      every cell in note.cells { table.has_cell(cell) }
    })
    and every _, note in merged {
      every cell: Cell { note.cells.has(cell) == is_attached(notes, note.text, cell) }
    }
}

spec fn have_no_twins(notes: [LiftedNote]) -> Bool {
  every i in 0..notes.size {
    every j in 0..i { not are_twins(notes[i].text, notes[j].text) }
  }
}
