// Places footnote markers on a table's cells, rows, columns or title. A note that covers a whole
// row, column or group is marked once, on its heading, and each page explains the markers that it
// shows.

pub module

import markup
import unicode

part tables, axes, groups, refusals
part notes, twins, lifting, reading_order, handing_out
part markers, exponents, free_symbols, own_letters
part pages, drawing, plain_text, text_grid, directions, html_output
part promises
part proofs/groups, proofs/pages, proofs/reading_order, proofs/markers, proofs/own_letters

// Marks the table with its notes, and returns its pages, of which there's at least one.
//
// Each of `page_breaks` is the row that starts a new page. `styles` is in order of preference, and
// a note with no letter of its own takes the first that's safe everywhere that it's marked.
pub fn annotate(
  table: Table,
  notes: [Note],
  page_breaks: [Int] = [],
  styles: [Style] = [:numbers, :letters],
) -> List<Page> fails Refusal {
  claim if succeeds {
    every page in result { covers_exactly(table, notes, page) }
  }

  claim if succeeds {
    every page in result { lifts_fully(table, notes, page) }
  }

  claim if succeeds {
    every page in result { has_honest_headings(table, notes, page) }
  }

  claim if succeeds {
    every page in result { leaves_out_no_marker(page) }
  }

  claim if succeeds {
    every page in result { marks_where_they_belong(table, notes, page) }
  }

  claim if succeeds {
    every page in result { explains_its_markers(page) }
  }

  claim if succeeds {
    every page in result { invents_no_note(notes, page) }
  }

  claim if succeeds {
    every page in result { has_no_exponent(table, page) }
  }

  claim if succeeds {
    every page in result { borrows_no_symbol(table, page) }
  }

  claim if succeeds {
    every page in result { has_best_styles(table, notes, styles, page) }
  }

  claim if succeeds {
    every page in result { lists_markers_once(page) }
  }

  claim if succeeds {
    every page in result { shows_own_groups(table, page) }
  }

  claim if succeeds {
    every page in result { has_honest_groups(table, notes, page) }
  }

  claim if succeeds {
    every page in result { uses_own_letters(notes, page) }
  }

  claim if succeeds { keep_their_markers(result) }
  claim if succeeds { are_in_reading_order(table, notes, result) }
  claim if succeeds {
    hold_the_table(table, result)
      and break_at(table, page_breaks, result)
      and waste_no_page(table, result)
  }

  claim succeeds
    == (is_well_formed(table, notes, page_breaks) and all_have_styles(table, notes, styles))

  // Given letters, or a symbol that's free, it refuses just the input that's malformed.
  claim if can_mark_anything(table, styles) {
    succeeds == is_well_formed(table, notes, page_breaks)
  }

  if table.rows.find_where(row => row.cells.size != table.columns.size) is some(row) {
    fail Refusal.uneven_row(row)
  }

  groups = GroupIndex.of(table)
  bounds = page_bounds(table.rows.size, page_breaks)
  marked = mark_notes(table, groups, notes, styles)
  pages = cut_into_pages(table, groups, marked, bounds)
  prove every page in pages { covers_exactly(table, notes, page) } by {
    shown_notes_cover(table, notes, marked, page)
  }

  prove every page in pages { lifts_fully(table, notes, page) } by {
    shown_notes_are_lifted(table, notes, marked, page)
  }

  prove every page in pages { has_honest_headings(table, notes, page) } by {
    shown_headings_are_honest(table, notes, marked, page)
  }

  prove every page in pages { has_honest_groups(table, notes, page) } by {
    shown_groups_are_honest(table, notes, page)
  }

  prove every page in pages { shows_own_groups(table, page) } by { cut_groups_are_own(table, page) }

  prove every page in pages { leaves_out_no_marker(page) } by {
    marked_headings_are_drawn(table, notes, page)
  }

  prove every page in pages { marks_where_they_belong(table, notes, page) } by {
    shown_notes_belong(table, notes, marked, page)
  }

  prove every page in pages { has_no_exponent(table, page) } by {
    shown_notes_are_safe(table, notes, marked, page)
  }

  prove every page in pages { borrows_no_symbol(table, page) } by {
    shown_notes_stand_out(table, notes, marked, page)
  }

  prove every page in pages { uses_own_letters(notes, page) } by {
    shown_letters_are_own(notes, marked, page)
  }

  proof shown_notes_are_in_order(table, notes, marked, pages)
  pages
}
