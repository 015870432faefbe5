// The lemmas that carry the notes' own letters through to the pages.

part of tablenotes

proof fn lifted_letters_agree(notes: [Note], lifted: [LiftedNote]) {
  require have_no_twins(lifted)
  require every other in lifted { is_letter_of(notes, other.text, other.letter) }
  require every note in notes {
    note.cells.is_empty() or any other in lifted { are_twins(other.text, note.text) }
  }

  claim have_different_letters(lifted) == share_no_letter(notes)
  claim every marker: Marker { is_taken(lifted, marker) == is_own_letter(notes, marker) }
}

proof fn letter_is_spelled(marker: Marker, letter: Str) {
  require letter.size == 1 and 'a' <= letter[0] <= 'z'
  claim (marker.spelling() == letter.bytes)
    == (marker.style == :letters and marker.ordinal == letter[0] - 'a' + 1)

  own = Marker { style: :letters, ordinal: letter[0] - 'a' + 1 }
  prove own.spelling() == letter.bytes
  spellings_differ(marker, own)
}

proof fn shown_letters_are_own(notes: [Note], marked: [MarkedNote], page: Page) {
  require keep_own_letters(notes, marked) and shows_notes(page, marked)
  require every note in notes { note.has_sound_letter() }
  claim uses_own_letters(notes, page)

  prove every other in marked {
    every note in notes {
      if not note.cells.is_empty() and note.letter is some(letter) {
        (other.marker.spelling() == letter.bytes) == are_twins(note.text, other.text)
      }
    }
  } by {
    if note.letter is some(letter) { letter_is_spelled(other.marker, letter) }
  }
}
