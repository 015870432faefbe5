// Decides where each note is marked, and with which marker.

part of tablenotes

// The cells may be in any order, and may repeat. Notes that have the same text are one note.
pub data Note { text: Text, cells: List<Cell> }

data LiftedNote { text: Text, places: Set<Place> }

data MarkedNote { text: Text, places: Set<Place>, marker: Marker }

// Returns the notes that are on at least one cell, in reading order.
fn mark_notes(table: Table, notes: [Note], styles: [Style]) -> List<MarkedNote> {
  var lifted = List<LiftedNote>()
  for text, cells in cells_by_text(table, notes) {
    lifted.push(LiftedNote { text, places: lift(table, cells) })
  }

  assign_markers(table, in_reading_order(lifted), styles)
}

fn cells_by_text(table: Table, notes: [Note]) -> Map<Text, Set<Cell>> {
  claim if succeeds {
    every _, cells in result {
      not cells.is_empty() and every cell in cells { table.has_cell(cell) }
    }
  }

  var merged = Map<Text, Set<Cell>>()
  for index, note in notes {
    if looks_blank(note.text) { fail Refusal.blank_note(index) }
    if note.cells.first_where(cell => not table.has_cell(cell)) is some(cell) {
      fail Refusal.cell_outside_table(index, cell)
    }

    if not note.cells.is_empty() { merged.get_or_insert(note.text, Set()).extend(note.cells) }
  }

  merged
}

// The sort is stable, so notes that start at the same place stay in the caller's order.
fn in_reading_order(take notes: List<LiftedNote>) -> List<LiftedNote> {
  // Each note's first place is found beforehand, so that the sort doesn't search for it again.
  starts = notes.map(note => first_position(note.places))
  order = List.filled_by(notes.size, index => index).sorted_by(index => starts[index])
  order.map(index => notes[index])
}

fn first_position(places: Set<Place>) -> (Int, Int) {
  places.map(place => place.reading_position()).min() else panic("a note has at least one place")
}

// Each style has its own count, so that none of them has gaps.
fn assign_markers(table: Table, notes: [LiftedNote], styles: [Style]) -> List<MarkedNote> {
  var marked = List<MarkedNote>(), counts = Map<Style, Size>()
  for note in notes {
    style = choose_style(table, note, styles)
    ordinal = (counts.get(style) else 0) + 1
    counts[style] = ordinal
    marked.push(MarkedNote {
      text: note.text,
      places: note.places,
      marker: Marker { style, ordinal },
    })
  }

  marked
}

// A note has one marker, so a single place that follows a number rules numbers out for all of them.
fn choose_style(table: Table, note: LiftedNote, styles: [Style]) -> Style {
  preferred = styles.first() else fail Refusal.no_styles
  if preferred != :numbers { return preferred }

  hazard = note.places.keys().first_where(place => table.follows_number(place)) else return :numbers
  styles.first_where(style => style != :numbers)
    else fail Refusal.would_be_exponent(note.text, hazard)
}
