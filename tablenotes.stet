// Places footnote markers on a table's cells, rows, columns or title. A note that covers a whole
// row, column or group is marked once, on its heading, and each page explains the markers that it
// shows.

pub module

import markup
import unicode

part tables, axes, groups, refusals
part notes, twins, lifting, reading_order, handing_out
part markers, exponents, free_symbols, own_letters
part pages, drawing, plain_text, text_grid, directions, html_output
part promises
part proofs/annotate, proofs/groups, proofs/pages, proofs/reading_order, proofs/markers
part proofs/own_letters

// Marks the table with its notes, and returns its pages, of which there's at least one.
//
// Each of `page_breaks` is the row that starts a new page. `styles` is in order of preference, and
// a note with no letter of its own takes the first that's safe everywhere that it's marked.
pub fn annotate(
  table: Table,
  notes: [Note],
  page_breaks: [Int] = [],
  styles: [Style] = [:numbers, :letters],
) -> List<Page> fails Refusal {
  // promises.stet spells these claims out, and says which rule each part keeps.
  claim if succeeds { have_notes_in_right_places(table, notes, result) }
  claim if succeeds { have_right_markers(table, notes, styles, result) }
  claim if succeeds { have_right_contents(table, notes, page_breaks, result) }
  claim succeeds
    == (is_well_formed(table, notes, page_breaks) and all_have_styles(table, notes, styles))

  // Given letters, or a symbol that's free, it refuses just the input that's malformed.
  claim if can_mark_anything(table, styles) {
    succeeds == is_well_formed(table, notes, page_breaks)
  }

  if table.rows.find_where(row => row.cells.size != table.columns.size) is some(row) {
    fail Refusal.uneven_row(row)
  }

  groups = GroupIndex.of(table)
  bounds = page_bounds(table.rows.size, page_breaks)
  marked = mark_notes(table, groups, notes, styles)
  pages = cut_into_pages(table, groups, marked, bounds)
  proof shown_notes_keep_the_rules(table, notes, marked, pages)
  pages
}
