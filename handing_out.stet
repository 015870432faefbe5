// Chooses each note's style, and hands out the markers in turn.

part of tablenotes

// Each style has its own count, so the only gaps are the letters and symbols that aren't free. A
// note's own letter is no part of any count.
fn assign_markers(table: Table, notes: [LiftedNote], styles: [Style]) -> List<MarkedNote> {
  proved require every note in notes {
    every place in note.places { table.has_place(place) }
  }

  proved require table.has_sound_groups()

  claim succeeds
    == (have_different_letters(notes) and every note in notes {
      note.letter is not none
        or best_style(styles, table.is_any_after_number(note.places), table.has_free_symbol())
          is not none
    })

  claim if succeeds {
    every i, note in result {
      if notes[i].letter is some(letter) {
        note.marker.is_letter(letter)
      } else {
        not is_taken(notes, note.marker)
          and best_style(styles, table.is_any_after_number(note.places), table.has_free_symbol())
            == note.marker.style
      }
    }
  }

  claim if succeeds {
    result.size == notes.size and every i, note in result {
      note.text == notes[i].text and identical(note.places, notes[i].places)
    }
  }

  claim if succeeds {
    every note in result { is_safe(table, note.marker, note.places) }
  }

  claim if succeeds { have_different_markers(result) }
  claim if succeeds { count_up(table, notes, result) }

  owners = letter_owners(notes)
  numbers = NumberIndex.of(table)
  free_symbols = if styles.has(:symbols) { table.free_symbols() } else { Set<Int>() }
  var marked = List<MarkedNote>(), ordinals = Map<Style, Size>()
  for index, note in notes {
    invariant marked.size == index

    invariant every i, done in marked {
      if notes[i].letter is some(letter) {
        done.marker.is_letter(letter)
      } else {
        not is_taken(notes, done.marker)
          and done.marker.ordinal <= (ordinals.get(done.marker.style) else 0)
      }
    }

    invariant every marker: Marker {
      if table.allows(marker)
          and not is_taken(notes, marker)
          and marker.ordinal <= (ordinals.get(marker.style) else 0) {
        any done in marked { done.marker == marker }
      }
    }

    marker = if note.letter is some(letter) {
      Marker { style: :letters, ordinal: letter }
    } else {
      style = choose_style(numbers, not free_symbols.is_empty(), note, styles)
      latest = ordinals.get(style) else 0
      ordinal = match style {
        :numbers => latest + 1
        :letters => next_free_letter(owners, latest)
        :symbols => next_free_symbol(free_symbols, latest)
      }

      // The count passes over just the markers that this note couldn't have.
      prove every skipped: Marker {
        if skipped.style == style and latest < skipped.ordinal < ordinal {
          not table.allows(skipped) or is_taken(notes, skipped)
        }
      } by {
        prove if style == :letters and latest < skipped.ordinal < ordinal {
          owners.has(skipped.ordinal)
        }
      }

      ordinals[style] = ordinal
      Marker { style, ordinal }
    }

    marked.push(MarkedNote { text: note.text, places: note.places, marker })
  }

  marked
}

// A note has one marker, so a single place that follows a number rules numbers out for all of them.
fn choose_style(
  numbers: NumberIndex,
  has_free_symbol: Bool,
  note: LiftedNote,
  styles: [Style],
) -> Style {
  spec best = best_style(styles, any place in note.places { numbers.has(place) }, has_free_symbol)

  claim if succeeds { best == result } else { best is none }

  if styles.is_empty() { fail Refusal.no_styles(note.text) }

  after_number = note.places.keys().first_where(place => numbers.follows_number(place))
  for style in styles {
    if style == :numbers and after_number is not none { continue }
    if style == :symbols and not has_free_symbol { continue }
    return style
  }

  if after_number is some(place) and not styles.has(:symbols) {
    fail Refusal.would_be_exponent(note.text, place)
  }

  fail Refusal.no_free_symbol(note.text, after_number)
}

spec fn is_safe(table: Table, marker: Marker, places: Set<Place>) -> Bool {
  table.allows(marker) and if marker.style == :numbers { not table.is_any_after_number(places) }
}

spec fn have_different_markers(notes: [MarkedNote]) -> Bool {
  every i in 0..notes.size {
    every j in 0..i { notes[i].marker != notes[j].marker }
  }
}

spec fn count_up(table: Table, notes: [LiftedNote], marked: [MarkedNote]) -> Bool {
  every j, note in marked {
    every previous: Marker {
      if previous.is_due_before(table, note.marker)
          and not is_taken(notes, note.marker)
          and not is_taken(notes, previous) {
        any i in 0..j { marked[i].marker == previous }
      }
    }
  }
}
