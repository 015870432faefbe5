// The letters that a caller chooses for its notes, such as p for "Provisional.".

part of tablenotes

const alphabet_size = 26

// One of a to z, as the ordinal of the marker that's spelled with it.
type Letter = Int where 1 <= it <= alphabet_size

fn Note.read_letter(self) -> Letter? {
  claim succeeds == @has_sound_letter()
  claim if succeeds and not @cells.is_empty() { result == @used_letter() }

  letter = try @letter
  if letter.size != 1 or letter[0] is not 'a'..='z' { fail Refusal.bad_letter(@text, letter) }

  Int(letter[0] - 'a') + 1
}

// Returns the text of the note that has each letter. If two notes shared one, a reader couldn't
// tell which of them a marker meant.
fn letter_owners(notes: [LiftedNote]) -> Map<Int, Text> {
  claim succeeds == have_different_letters(notes)
  claim if succeeds {
    every letter: Int {
      result.has(letter) == any note in notes { note.letter == letter }
    }
  }

  var owners = Map<Int, Text>()
  for note in notes {
    letter = note.letter else continue
    if owners.get(letter) is some(owner) {
      fail Refusal.shared_letter(owner, note.text, spell_in_letters(letter))
    }

    owners[letter] = note.text
  }

  owners
}

// Returns the first ordinal after `latest` that isn't some note's own letter.
fn next_free_letter(owners: Map<Int, Text>, latest: Size) -> Ordinal {
  proved require every letter, _ in owners { letter <= alphabet_size }

  claim result > latest and not owners.has(result)
  claim every skipped in latest + 1..result { owners.has(skipped) }

  var ordinal: Ordinal = latest + 1
  while ordinal <= alphabet_size and owners.has(ordinal) { ordinal += 1 }
  ordinal
}

// Whether this is the letter that the caller gave the note with this text, or none if it has none.
spec fn is_letter_of(notes: [Note], text: Str, letter: Letter?) -> Bool {
  (every note in notes {
    if are_twins(note.text, text) and note.used_letter() is some(given) { letter == given }
  })
    and if letter is some(own) {
      any note in notes { are_twins(note.text, text) and note.used_letter() == own }
    }
}

spec fn have_different_letters(notes: [LiftedNote]) -> Bool {
  every i in 0..notes.size {
    every j in 0..i {
      notes[i].letter is none or notes[i].letter != notes[j].letter
    }
  }
}

// This is `is_own_letter` for notes that have been lifted.
spec fn is_taken(notes: [LiftedNote], marker: Marker) -> Bool {
  any note in notes { marker.is_letter(note.letter) }
}

// A letter that the caller gave is the marker of just that note.
spec fn keep_own_letters(notes: [Note], marked: [MarkedNote]) -> Bool {
  every other in marked {
    every note in notes {
      if note.used_letter() is some(letter) {
        other.marker.is_letter(letter) == are_twins(note.text, other.text)
      }
    }
  }
}
