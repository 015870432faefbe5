// Takes the caller's notes through four steps: merging (twins.stet), lifting (lifting.stet),
// sorting (reading_order.stet) and handing out markers (handing_out.stet).

part of tablenotes

// The cells may be in any order, and may repeat. Notes whose texts differ only in spacing are one
// note, and the first of them that's on any cell gives it its text. `letter` is one of "a" to "z",
// and is the note's marker whatever the styles are.
pub data Note { text: Text, cells: List<Cell>, letter: Text? = none }

// All the listings of one note, with every cell that any of them is on.
data MergedNote { text: Text, cells: Set<Cell>, letter: Letter? = none }

// A merged note whose cells have given way to the places where it's to be marked.
data LiftedNote { text: Text, places: Set<Place>, letter: Letter? }

// A lifted note that has its marker, which is its own letter if it had one.
data MarkedNote { text: Text, places: Set<Place>, marker: Marker }

// Returns the notes that are on at least one cell, in reading order.
fn mark_notes(
  table: Table,
  groups: GroupIndex,
  notes: [Note],
  styles: [Style],
) -> List<MarkedNote> {
  proved require groups.describes(table)

  claim succeeds
    == (notes_fit(table, notes)
      and share_no_letter(notes)
      and all_have_styles(table, notes, styles))
  claim if succeeds { are_marked(table, notes, result) }
  claim if succeeds {
    every note in result {
      has_own_letter(notes, note.text)
        or best_style(
          styles,
          is_ever_after_number(table, notes, note.text),
          table.has_free_symbol(),
        ) == note.marker.style
    }
  }

  claim if succeeds { keep_own_letters(notes, result) }
  claim if succeeds { follow_reading_order(table, notes, result) }
  claim if succeeds {
    every note in result { is_first_used(notes, note.text) }
  }

  proof groups_are_tidy(table)
  lifted = in_reading_order(lift_notes(table, groups, notes))
  prove every note in lifted {
    table.is_any_after_number(note.places) == is_ever_after_number(table, notes, note.text)
  } by {
    places_after_numbers_agree(table, notes, note.text, note.places)
  }

  prove every note in notes {
    every other in lifted {
      if are_twins(other.text, note.text) {
        table.is_any_after_number(other.places) == is_ever_after_number(table, notes, note.text)
      }
    }
  } by {
    if are_twins(other.text, note.text) {
      twins_belong_together(table, notes, other.text, note.text)
    }
  }

  proof lifted_letters_agree(notes, lifted)
  marked = assign_markers(table, lifted, styles)
  prove every i, note in marked { is_placed(table, notes, note.text, note.places) } by {
    prove is_placed(table, notes, lifted[i].text, lifted[i].places)
  }

  marked
}

fn lift_notes(table: Table, groups: GroupIndex, notes: [Note]) -> List<LiftedNote> {
  proved require groups.describes(table)

  claim succeeds == notes_fit(table, notes)
  claim if succeeds {
    every note in result { is_placed(table, notes, note.text, note.places) }
  }

  claim if succeeds {
    every note in notes {
      note.cells.is_empty() or any other in result { are_twins(other.text, note.text) }
    }
  }

  claim if succeeds {
    every other in result { is_first_used(notes, other.text) }
  }

  claim if succeeds {
    every note in result { is_letter_of(notes, note.text, note.letter) }
  }

  claim if succeeds { have_no_twins(result) }

  merged = merge_twins(table, notes)
  labeled = table.labeled_places()
  var lifted = List<LiftedNote>()
  for _, note in merged {
    places = lift(table, groups, labeled, note.cells)

    // The proof is found without this step, but takes most of a minute.
    proof chosen_places_belong(table, notes, note.text, note.cells, places)
    lifted.push(LiftedNote { text: note.text, places, letter: note.letter })
  }

  lifted
}

spec fn is_placed(table: Table, notes: [Note], text: Str, places: Set<Place>) -> Bool {
  opaque
  (every cell: Cell {
    if table.has_cell(cell) { covers(places, cell) == is_attached(notes, text, cell) }
  })
    and is_lifted(table, places)
    and (every place in places { table.has_place(place) })
    and are_where_it_belongs(table, notes, text, places)
}

spec fn are_where_it_belongs(table: Table, notes: [Note], text: Str, places: Set<Place>) -> Bool {
  opaque
  every place: Place { places.has(place) == belongs_at(table, notes, text, place) }
}

spec fn are_marked(table: Table, notes: [Note], marked: [MarkedNote]) -> Bool {
  (every note in marked { is_placed(table, notes, note.text, note.places) })
    and (every note in marked { is_safe(table, note.marker, note.places) })
    and (every note in notes {
      note.cells.is_empty() or any other in marked { are_twins(other.text, note.text) }
    })
    and (every i in 0..marked.size {
      every j in 0..i { not are_twins(marked[i].text, marked[j].text) }
    })
    and have_different_markers(marked)
}
