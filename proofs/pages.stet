// The terms and lemmas that carry the notes' claims through to the pages.

part of tablenotes

spec fn are_bounds(bounds: [Int], row_count: Int) -> Bool {
  bounds.size >= 2
    and bounds[0] == 0
    and bounds[bounds.size - 1] == row_count
    and (every bound in bounds { 0 <= bound <= row_count })
    and (every i in 1..bounds.size { bounds[i - 1] <= bounds[i] })
    and if row_count == 0 {
      bounds.size == 2
    } else {
      every i in 1..bounds.size { bounds[i - 1] < bounds[i] }
    }
}

spec fn is_listed(markers_at: Map<Place, List<Marker>>, place: Place, marker: Marker) -> Bool {
  markers_at.get(place) is some(markers) and markers.has(marker)
}

spec fn is_marked_at(notes: [MarkedNote], place: Place, marker: Marker) -> Bool {
  any note in notes { note.marker == marker and note.places.has(place) }
}

spec fn lists_places(markers_at: Map<Place, List<Marker>>, notes: [MarkedNote]) -> Bool {
  every place: Place {
    every marker: Marker {
      is_listed(markers_at, place, marker) == is_marked_at(notes, place, marker)
    }
  }
}

spec fn lists_texts(texts: Map<Marker, Text>, notes: [MarkedNote]) -> Bool {
  (every note in notes { texts.get(note.marker) == note.text }) and every marker, _ in texts {
    any note in notes { note.marker == marker }
  }
}

spec fn has_no_repeats(markers_at: Map<Place, List<Marker>>) -> Bool {
  every _, markers in markers_at { are_distinct(markers) }
}

spec fn NoteIndex.indexes(self, notes: [MarkedNote]) -> Bool {
  lists_places(@markers_at, notes) and lists_texts(@texts, notes)
}

spec fn NoteIndex.is_marked(self, marked: Marked, place: Place, text: Str) -> Bool {
  marked.text == text
    and (if has_no_repeats(@markers_at) { are_distinct(marked.markers) })
    and every marker: Marker {
      marked.markers.has(marker) == is_listed(@markers_at, place, marker)
    }
}

spec fn NoteIndex.marks(self, page: Page) -> Bool {
  every place: Place {
    every marker: Marker {
      page.has_marker(place, marker)
        == (page.shows(place) and is_listed(@markers_at, place, marker))
    }
  }
}

// Whether the page has just these notes' markers, and takes its footnotes from them.
spec fn shows_notes(page: Page, notes: [MarkedNote]) -> Bool {
  (every place: Place {
    every marker: Marker {
      page.has_marker(place, marker) == (page.shows(place) and is_marked_at(notes, place, marker))
    }
  })
    and every footnote in page.footnotes {
      any note in notes {
        note.marker == footnote.marker and note.text == footnote.text
      }
    }
}

proof fn chosen_places_belong(
  table: Table,
  notes: [Note],
  text: Str,
  cells: Set<Cell>,
  places: Set<Place>,
) {
  require every cell: Cell { cells.has(cell) == is_attached(notes, text, cell) }
  require every cell in cells { table.has_cell(cell) }
  require every place: Place { places.has(place) == is_chosen(table, cells, place) }
  claim are_where_it_belongs(table, notes, text, places)

  prove every wide: Place {
    can_carry(table, cells, wide) == suits(table, notes, text, wide)
  }
}

proof fn twins_belong_together(table: Table, notes: [Note], a: Str, b: Str) {
  require are_twins(a, b)
  claim every place: Place {
    belongs_at(table, notes, a, place) == belongs_at(table, notes, b, place)
  }

  claim is_ever_after_number(table, notes, a) == is_ever_after_number(table, notes, b)

  prove every wide: Place { suits(table, notes, a, wide) == suits(table, notes, b, wide) }
}

proof fn places_after_numbers_agree(table: Table, notes: [Note], text: Str, places: Set<Place>) {
  require are_where_it_belongs(table, notes, text, places)
  claim table.is_any_after_number(places) == is_ever_after_number(table, notes, text)
}

proof fn shown_places_cover(
  table: Table,
  page: Page,
  marker: Marker,
  places: Set<Place>,
  cell: Cell,
) {
  require is_cut_from(table, page) and table.has_sound_groups()
  require every place in places { table.has_place(place) }
  require every place: Place {
    page.has_marker(place, marker) == (page.shows(place) and places.has(place))
  }

  claim if table.has_cell(cell) and page.first_row <= cell.row < page.first_row + page.rows.size {
    page.applies(marker, cell) == covers(places, cell)
  }
}

proof fn shown_notes_cover(table: Table, notes: [Note], marked: [MarkedNote], page: Page) {
  require are_marked(table, notes, marked)
    and shows_notes(page, marked)
    and explains_its_markers(page)
    and is_cut_from(table, page)
    and table.has_sound_groups()
  claim covers_exactly(table, notes, page)

  prove every note in marked {
    every cell: Cell {
      if table.has_cell(cell) and page.first_row <= cell.row < page.first_row + page.rows.size {
        page.applies(note.marker, cell) == is_attached(notes, note.text, cell)
      }
    }
  } by {
    shown_places_cover(table, page, note.marker, note.places, cell)
  }

  prove every marker: Marker {
    every cell: Cell {
      if page.applies(marker, cell) {
        any footnote in page.footnotes { footnote.marker == marker }
      }
    }
  }
}

proof fn shown_notes_are_lifted(table: Table, notes: [Note], marked: [MarkedNote], page: Page) {
  require are_marked(table, notes, marked) and shows_notes(page, marked)
  claim lifts_fully(table, notes, page)
}

proof fn shown_headings_are_honest(table: Table, notes: [Note], marked: [MarkedNote], page: Page) {
  require are_marked(table, notes, marked) and shows_notes(page, marked)
  claim has_honest_headings(table, notes, page)
}

proof fn marked_headings_are_drawn(table: Table, notes: [Note], page: Page) {
  require has_honest_headings(table, notes, page)
    and explains_its_markers(page)
    and is_cut_from(table, page)
    and 0 <= page.first_row <= table.rows.size - page.rows.size
  claim leaves_out_no_marker(page)

  prove if page.title.markers.first() is some(marker) { page.has_marker(:title, marker) }
  prove every column, heading in page.headings {
    if heading.markers.first() is some(marker) {
      page.has_marker(:column(column), marker) and not is_unseen(heading.text)
    }
  }

  prove every at, row in page.rows {
    if row.heading.markers.first() is some(marker) {
      page.has_marker(:row(page.first_row + at), marker) and not is_unseen(row.heading.text)
    }
  }
}

proof fn shown_notes_belong(table: Table, notes: [Note], marked: [MarkedNote], page: Page) {
  require are_marked(table, notes, marked)
    and shows_notes(page, marked)
    and explains_its_markers(page)
  claim marks_where_they_belong(table, notes, page)

  prove every note in notes {
    every other in marked {
      if are_twins(other.text, note.text) {
        every place: Place {
          other.places.has(place) == belongs_at(table, notes, note.text, place)
        }
      }
    }
  } by {
    if are_twins(other.text, note.text) {
      twins_belong_together(table, notes, other.text, note.text)
    }
  }
}

proof fn shown_notes_are_safe(table: Table, notes: [Note], marked: [MarkedNote], page: Page) {
  require are_marked(table, notes, marked)
    and shows_notes(page, marked)
    and is_cut_from(table, page)
  claim has_no_exponent(table, page)

  prove every place: Place {
    if table.has_place(place) and has_ascii_digit(table.text_at(place)) {
      table.is_after_number(place)
    }
  } by {
    ascii_digits_are_numbers(table.text_at(place))
  }
}

proof fn ascii_digits_are_numbers(text: Str) {
  claim if has_ascii_digit(text) { is_number(text) }
}

proof fn shown_notes_stand_out(table: Table, notes: [Note], marked: [MarkedNote], page: Page) {
  require are_marked(table, notes, marked) and shows_notes(page, marked)
  claim borrows_no_symbol(table, page)

  prove every note in marked { stands_out(table, note.marker) }
}
