// Decides where each note is marked, and with which marker.

part of tablenotes

// The cells may be in any order, and may repeat. Notes whose texts differ only in spacing are one
// note, and the first of them that's on any cell gives it its text. `letter` is one of "a" to "z",
// and is the note's marker whatever the styles are.
pub data Note { text: Text, cells: List<Cell>, letter: Text? = none }

data MergedNote { text: Text, cells: Set<Cell>, letter: Letter? = none }

data LiftedNote { text: Text, places: Set<Place>, letter: Letter? }

data MarkedNote { text: Text, places: Set<Place>, marker: Marker }

// Returns the notes that are on at least one cell, in reading order.
fn mark_notes(
  table: Table,
  groups: GroupIndex,
  notes: [Note],
  styles: [Style],
) -> List<MarkedNote> {
  proved require groups.describes(table)

  spec are_sound = notes_fit(table, notes) and share_no_letter(notes)

  claim if can_mark_anything(table, styles) { succeeds == are_sound }
  claim succeeds == (are_sound and all_have_styles(table, notes, styles))
  claim if succeeds { are_marked(table, notes, result) }
  claim if succeeds {
    every note in result {
      has_own_letter(notes, note.text)
        or best_style(
          styles,
          is_ever_after_number(table, notes, note.text),
          table.has_free_symbol(),
        ) == note.marker.style
    }
  }

  claim if succeeds { keep_own_letters(notes, result) }
  claim if succeeds { follow_reading_order(table, notes, result) }
  claim if succeeds {
    every note in result { is_first_used(notes, note.text) }
  }

  proof groups_are_tidy(table)
  lifted = in_reading_order(lift_notes(table, groups, notes))
  prove every note in lifted {
    has_hazard(table, note.places) == is_ever_after_number(table, notes, note.text)
  } by {
    hazards_agree(table, notes, note.text, note.places)
  }

  prove every note in notes {
    every other in lifted {
      if are_twins(other.text, note.text) {
        has_hazard(table, other.places) == is_ever_after_number(table, notes, note.text)
      }
    }
  } by {
    if are_twins(other.text, note.text) {
      twins_belong_together(table, notes, other.text, note.text)
    }
  }

  proof lifted_letters_agree(notes, lifted)
  marked = assign_markers(table, lifted, styles)
  prove every i, note in marked { is_placed(table, notes, note.text, note.places) } by {
    prove is_placed(table, notes, lifted[i].text, lifted[i].places)
  }

  marked
}

fn lift_notes(table: Table, groups: GroupIndex, notes: [Note]) -> List<LiftedNote> {
  proved require groups.describes(table)

  claim succeeds == notes_fit(table, notes)
  claim if succeeds {
    every note in result { is_placed(table, notes, note.text, note.places) }
  }

  claim if succeeds {
    every note in notes {
      note.cells.is_empty() or any other in result { are_twins(other.text, note.text) }
    }
  }

  claim if succeeds {
    every other in result { is_first_used(notes, other.text) }
  }

  claim if succeeds {
    every note in result { is_letter_of(notes, note.text, note.letter) }
  }

  claim if succeeds { have_no_twins(result) }

  merged = merge_twins(table, notes)
  labeled = table.labeled_places()
  var lifted = List<LiftedNote>()
  for _, note in merged {
    places = lift(table, groups, labeled, note.cells)

    // The proof is found without this step, but takes most of a minute.
    proof chosen_places_belong(table, notes, note.text, note.cells, places)
    lifted.push(LiftedNote { text: note.text, places, letter: note.letter })
  }

  lifted
}

// Groups the notes by their words, in the order that they're first put on a cell.
fn merge_twins(table: Table, notes: [Note]) -> Map<List<Char>, MergedNote> {
  claim succeeds == notes_fit(table, notes)
  claim if succeeds { is_merged(table, notes, result) }
  claim if succeeds {
    every _, note in result { is_first_used(notes, note.text) }
  }

  claim if succeeds {
    every _, note in result { is_letter_of(notes, note.text, note.letter) }
  }

  var merged = Map<List<Char>, MergedNote>()
  for index, note in notes {
    invariant is_merged(table, notes[..index], merged)
    invariant every _, done in merged { is_first_used(notes, done.text) }
    invariant every _, done in merged { is_letter_of(notes[..index], done.text, done.letter) }
    invariant notes_fit(table, notes[..index])

    if looks_blank(note.text) { fail Refusal.blank_note(index) }
    if note.cells.first_where(cell => table.is_outside(cell)) is some(cell) {
      fail Refusal.cell_outside_table(index, cell)
    }

    given = note.read_letter()
    if note.cells.is_empty() { continue }

    edit twins =
      merged.get_or_insert(single_spaced(note.text), MergedNote { text: note.text, cells: Set() })
    twins.cells.extend(note.cells)
    if given is some(letter) {
      if twins.letter is some(earlier) and earlier != letter {
        fail Refusal.two_letters(twins.text, spell_in_letters(earlier), spell_in_letters(letter))
      }

      twins.letter = letter
    }
  }

  merged
}

// Returns the text's words with one space after each, whatever whitespace it had.
fn single_spaced(text: Str) -> List<Char> {
  claim result == wording(text)

  chars = text.char_list()
  var spaced = List<Char>()
  spaced.reserve(chars.size + 1)
  for word in chars.split_where(char => char.is_space()) {
    if not word.is_empty() {
      spaced.extend(word)
      spaced.push(' ')
    }
  }

  spaced
}

// The sort is stable, so notes that start at the same place stay in the caller's order.
fn in_reading_order(notes: [LiftedNote]) -> List<LiftedNote> {
  proved require every note in notes {
    every place in note.places { place.is_possible() }
  }

  claim every note in result { notes.has(note) }
  claim every note in notes { result.has(note) }
  claim if have_no_twins(notes) { have_no_twins(result) }
  claim every j in 0..result.size {
    every i in 0..j { starts_no_later(result[i].places, result[j].places) }
  }

  // Each note's first place is found beforehand, so that the sort doesn't search for it again.
  starts = notes.map(note => first_position(note.places))
  order = List.filled_by(notes.size, index => index).sorted_by(index => starts[index])
  prove every j in 0..order.size {
    every i in 0..j {
      starts_no_later(notes[order[i]].places, notes[order[j]].places)
    }
  }

  order.map(index => notes[index])
}

fn first_position(places: Set<Place>) -> (Int, Int) {
  claim starts_at(places, result)

  places.map(place => place.reading_position()).min() else panic("a note has at least one place")
}

// Each style has its own count, so the only gaps are the letters and symbols that aren't free. A
// note's own letter is no part of any count.
fn assign_markers(table: Table, notes: [LiftedNote], styles: [Style]) -> List<MarkedNote> {
  proved require every note in notes {
    every place in note.places { table.has_place(place) }
  }

  proved require table.has_sound_groups()

  claim succeeds
    == (have_different_letters(notes) and every note in notes {
      note.letter is not none
        or best_style(styles, has_hazard(table, note.places), table.has_free_symbol()) is not none
    })

  claim if succeeds {
    every i, note in result {
      if notes[i].letter is some(letter) {
        note.marker.style == :letters and note.marker.ordinal == letter
      } else {
        not is_taken(notes, note.marker)
          and best_style(styles, has_hazard(table, note.places), table.has_free_symbol())
            == note.marker.style
      }
    }
  }

  claim if can_mark_anything(table, styles) { succeeds == have_different_letters(notes) }
  claim if succeeds {
    result.size == notes.size and every i, note in result {
      note.text == notes[i].text and identical(note.places, notes[i].places)
    }
  }

  claim if succeeds {
    every note in result { is_safe(table, note.marker, note.places) }
  }

  claim if succeeds { have_different_markers(result) }
  claim if succeeds { count_up(table, notes, result) }

  owners = letter_owners(notes)
  numbers = NumberIndex.of(table)
  free_symbols = if styles.has(:symbols) { table.free_symbols() } else { Set<Int>() }
  var marked = List<MarkedNote>(), ordinals = Map<Style, Size>()
  for index, note in notes {
    invariant marked.size == index

    invariant every i, done in marked {
      if notes[i].letter is some(letter) {
        done.marker.style == :letters and done.marker.ordinal == letter
      } else {
        not is_taken(notes, done.marker)
          and done.marker.ordinal <= (ordinals.get(done.marker.style) else 0)
      }
    }

    invariant every marker: Marker {
      if table.allows(marker)
          and not is_taken(notes, marker)
          and marker.ordinal <= (ordinals.get(marker.style) else 0) {
        any done in marked { done.marker == marker }
      }
    }

    marker = if note.letter is some(letter) {
      Marker { style: :letters, ordinal: letter }
    } else {
      style = choose_style(numbers, not free_symbols.is_empty(), note, styles)
      latest = ordinals.get(style) else 0
      ordinal = match style {
        :numbers => latest + 1
        :letters => next_free_letter(owners, latest)
        :symbols => next_free_symbol(free_symbols, latest)
      }

      // The count passes over just the markers that this note couldn't have.
      prove every skipped: Marker {
        if skipped.style == style and latest < skipped.ordinal < ordinal {
          not table.allows(skipped) or is_taken(notes, skipped)
        }
      }

      ordinals[style] = ordinal
      Marker { style, ordinal }
    }

    marked.push(MarkedNote { text: note.text, places: note.places, marker })
  }

  marked
}

// A note has one marker, so a single place that follows a number rules numbers out for all of them.
fn choose_style(
  numbers: NumberIndex,
  has_free_symbol: Bool,
  note: LiftedNote,
  styles: [Style],
) -> Style {
  spec best = best_style(styles, any place in note.places { numbers.has(place) }, has_free_symbol)

  claim if succeeds { best == result } else { best is none }

  if styles.is_empty() { fail Refusal.no_styles(note.text) }

  hazard = note.places.keys().first_where(place => numbers.follows_number(place))
  for style in styles {
    if style == :numbers and hazard is not none { continue }
    if style == :symbols and not has_free_symbol { continue }
    return style
  }

  if hazard is some(place) and not styles.has(:symbols) {
    fail Refusal.would_be_exponent(note.text, place)
  }

  fail Refusal.no_free_symbol(note.text, hazard)
}

spec fn is_merged(table: Table, notes: [Note], merged: Map<List<Char>, MergedNote>) -> Bool {
  (every note in notes { note.cells.is_empty() or merged.has(wording(note.text)) })
    and (every words, note in merged { words == wording(note.text) })
    and (every _, note in merged {
      every cell in note.cells { table.has_cell(cell) }
    })
    and every _, note in merged {
      every cell: Cell { note.cells.has(cell) == is_attached(notes, note.text, cell) }
    }
}

spec fn is_placed(table: Table, notes: [Note], text: Str, places: Set<Place>) -> Bool {
  opaque
  (every cell: Cell {
    if table.has_cell(cell) { covers(places, cell) == is_attached(notes, text, cell) }
  })
    and is_lifted(table, places)
    and (every place in places { table.has_place(place) })
    and are_where_it_belongs(table, notes, text, places)
}

spec fn are_where_it_belongs(table: Table, notes: [Note], text: Str, places: Set<Place>) -> Bool {
  opaque
  every place: Place { places.has(place) == belongs_at(table, notes, text, place) }
}

spec fn is_safe(table: Table, marker: Marker, places: Set<Place>) -> Bool {
  table.allows(marker)
    and if marker.style == :numbers {
      every place in places {
        not has_ascii_digit(table.text_at(place)) and not table.is_after_number(place)
      }
    }
}

spec fn has_hazard(table: Table, places: Set<Place>) -> Bool {
  any place in places { table.is_after_number(place) }
}

// Whether this is the exact text of the first of its twins that's on any cell.
spec fn is_first_used(notes: [Note], text: Str) -> Bool {
  any at, note in notes {
    note.text == text and not note.cells.is_empty() and every i in 0..at {
      notes[i].cells.is_empty() or not are_twins(notes[i].text, text)
    }
  }
}

spec fn have_no_twins(notes: [LiftedNote]) -> Bool {
  every i in 0..notes.size {
    every j in 0..i { not are_twins(notes[i].text, notes[j].text) }
  }
}

spec fn have_different_markers(notes: [MarkedNote]) -> Bool {
  every i in 0..notes.size {
    every j in 0..i { notes[i].marker != notes[j].marker }
  }
}

spec fn starts_at(places: Set<Place>, start: (Int, Int)) -> Bool {
  (any place in places { place.reading_position() == start })
    and every place in places { start <= place.reading_position() }
}

// Whether some place of the first note is read no later than every place of the second.
spec fn starts_no_later(first: Set<Place>, second: Set<Place>) -> Bool {
  any start in first {
    every place in second { not place.is_read_before(start) }
  }
}

spec fn count_up(table: Table, notes: [LiftedNote], marked: [MarkedNote]) -> Bool {
  every j, note in marked {
    every previous: Marker {
      if previous.is_due_before(table, note.marker)
          and not is_taken(notes, note.marker)
          and not is_taken(notes, previous) {
        any i in 0..j { marked[i].marker == previous }
      }
    }
  }
}

spec fn follow_reading_order(table: Table, notes: [Note], marked: [MarkedNote]) -> Bool {
  every note in marked {
    every previous: Marker {
      if previous.is_due_before(table, note.marker)
          and not is_own_letter(notes, note.marker)
          and not is_own_letter(notes, previous) {
        any other in marked {
          other.marker == previous and starts_no_later(other.places, note.places)
        }
      }
    }
  }
}

spec fn are_marked(table: Table, notes: [Note], marked: [MarkedNote]) -> Bool {
  (every note in marked { is_placed(table, notes, note.text, note.places) })
    and (every note in marked { is_safe(table, note.marker, note.places) })
    and (every note in notes {
      note.cells.is_empty() or any other in marked { are_twins(other.text, note.text) }
    })
    and (every i in 0..marked.size {
      every j in 0..i { not are_twins(marked[i].text, marked[j].text) }
    })
    and have_different_markers(marked)
}
