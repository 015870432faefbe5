// The lemmas that carry the notes' own letters through to the pages.

part of tablenotes

proof fn lifted_letters_agree(notes: [Note], lifted: [LiftedNote]) {
  require have_no_twins(lifted)
  require every other in lifted { is_letter_of(notes, other.text, other.letter) }
  require every note in notes {
    note.cells.is_empty() or any other in lifted { are_twins(other.text, note.text) }
  }

  claim have_different_letters(lifted) == share_no_letter(notes)
  claim every marker: Marker { is_taken(lifted, marker) == is_own_letter(notes, marker) }
}

proof fn shown_letters_are_own(notes: [Note], marked: [MarkedNote], page: Page) {
  require keep_own_letters(notes, marked) and shows_notes(page, marked)
  require every note in notes { note.has_sound_letter() }
  claim uses_own_letters(notes, page)
}
