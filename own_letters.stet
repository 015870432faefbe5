// The letters that a caller chooses for its notes, such as p for "Provisional.".

part of tablenotes

const alphabet_size = 26

// One of a to z, as the ordinal of the marker that's spelled with it.
type Letter = Int where 1 <= it <= alphabet_size

fn Note.read_letter(self) -> Letter? {
  letter = try @letter
  if letter.size != 1 or letter[0] is not 'a'..='z' { fail Refusal.bad_letter(@text, letter) }

  Int(letter[0] - 'a') + 1
}
