// Sorts notes by the first place where a reader meets each.

part of tablenotes

// The sort is stable, so notes that start at the same place stay in the caller's order.
fn in_reading_order(notes: [LiftedNote]) -> List<LiftedNote> {
  proved require every note in notes {
    every place in note.places { place.is_possible() }
  }

  claim every note in result { notes.has(note) }
  claim every note in notes { result.has(note) }
  claim if have_no_twins(notes) { have_no_twins(result) }
  claim every j in 0..result.size {
    every i in 0..j { starts_no_later(result[i].places, result[j].places) }
  }

  // Each note's first place is found beforehand, so that the sort doesn't search for it again.
  starts = notes.map(note => first_position(note.places))
  order = List.filled_by(notes.size, index => index).sorted_by(index => starts[index])
  prove every j in 0..order.size {
    every i in 0..j {
      starts_no_later(notes[order[i]].places, notes[order[j]].places)
    }
  }

  order.map(index => notes[index])
}

fn first_position(places: Set<Place>) -> (Int, Int) {
  claim starts_at(places, result)

  places.map(place => place.reading_position()).min() else panic("a note has at least one place")
}

spec fn starts_at(places: Set<Place>, start: (Int, Int)) -> Bool {
  (any place in places { place.reading_position() == start })
    and every place in places { start <= place.reading_position() }
}

// Whether some place of the first note is read no later than every place of the second.
spec fn starts_no_later(first: Set<Place>, second: Set<Place>) -> Bool {
  any start in first {
    every place in second { not place.is_read_before(start) }
  }
}

spec fn follow_reading_order(table: Table, notes: [Note], marked: [MarkedNote]) -> Bool {
  every note in marked {
    every previous: Marker {
      if previous.is_due_before(table, note.marker)
          and not is_own_letter(notes, note.marker)
          and not is_own_letter(notes, previous) {
        any other in marked {
          other.marker == previous and starts_no_later(other.places, note.places)
        }
      }
    }
  }
}
