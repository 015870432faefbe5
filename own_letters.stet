// The letters that a caller chooses for its notes, such as p for "Provisional.".

part of tablenotes

const alphabet_size = 26

// One of a to z, as the ordinal of the marker that's spelled with it.
type Letter = Int where 1 <= it <= alphabet_size

fn Note.read_letter(self) -> Letter? {
  letter = try @letter
  if letter.size != 1 or letter[0] is not 'a'..='z' { fail Refusal.bad_letter(@text, letter) }

  Int(letter[0] - 'a') + 1
}

// Returns the text of the note that has each letter. If two notes shared one, a reader couldn't
// tell which of them a marker meant.
fn letter_owners(notes: [LiftedNote]) -> Map<Letter, Text> {
  var owners = Map<Letter, Text>()
  for note in notes {
    letter = note.letter else continue
    if owners.get(letter) is some(owner) {
      fail Refusal.shared_letter(owner, note.text, spell_in_letters(letter))
    }

    owners[letter] = note.text
  }

  owners
}

// Returns the first ordinal after `latest` that isn't some note's own letter.
fn next_free_letter(owners: Map<Letter, Text>, latest: Size) -> Ordinal {
  var ordinal: Ordinal = latest + 1
  while ordinal <= alphabet_size and owners.has(ordinal) { ordinal += 1 }
  ordinal
}
