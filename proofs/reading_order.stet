// The lemmas that carry the order of the sorted notes through to the pages.

part of tablenotes

proof fn rows_have_pages(pages: [Page], last: Int, row: Int) {
  require 0 <= last < pages.size and pages[0].first_row == 0
  require every i in 1..pages.size {
    pages[i].first_row == pages[i - 1].first_row + pages[i - 1].rows.size
  }

  require 0 <= row < pages[last].first_row + pages[last].rows.size
  claim any page in pages { page.first_row <= row < page.first_row + page.rows.size }

  if row < pages[last].first_row { rows_have_pages(pages, last - 1, row) }
}

proof fn place_is_shown(table: Table, pages: [Page], place: Place) {
  require hold_the_table(table, pages) and table.has_place(place) and table.has_sound_groups()
  claim any page in pages { page.shows(place) }

  match place {
    :title | :group(:columns, _) | :column(_) => prove pages[0].shows(place)
    :group(:rows, span) => rows_have_pages(pages, pages.size - 1, span.first)
    :row(row) => rows_have_pages(pages, pages.size - 1, row)
    :cell(cell) => rows_have_pages(pages, pages.size - 1, cell.row)
  }
}

proof fn shown_notes_are_in_order(
  table: Table,
  notes: [Note],
  marked: [MarkedNote],
  pages: [Page],
) {
  require are_marked(table, notes, marked)
    and follow_reading_order(table, notes, marked)
    and hold_the_table(table, pages)
    and table.has_sound_groups()
  require every page in pages { shows_notes(page, marked) }
  claim are_in_reading_order(table, notes, pages)

  prove every note in marked {
    every place in note.places {
      any page in pages { page.has_marker(place, note.marker) }
    }
  } by {
    place_is_shown(table, pages, place)
  }
}
