// Places footnote markers on a table's cells, rows, columns or title. A note that covers a whole
// row or column is marked once, on its heading, and each page explains the markers that it shows.

pub module

import markup
import unicode

part tables, notes, refusals, lifting, exponents, markers, pages, plain_text, html_output

// Marks the table with its notes, and returns its pages, of which there's at least one.
//
// Each of `page_breaks` is the row that starts a new page. `styles` is in order of preference, and
// a note takes the first that's safe everywhere that it's marked.
pub fn annotate(
  table: Table,
  notes: [Note],
  page_breaks: [Int] = [],
  styles: [Style] = [:numbers, :letters],
) -> List<Page> fails Refusal {
  if table.rows.find_where(row => row.cells.size != table.columns.size) is some(row) {
    fail Refusal.uneven_row(row)
  }

  bounds = page_bounds(table.rows.size, page_breaks)
  index = NoteIndex.of(mark_notes(table, notes, styles))
  List.filled_by(bounds.size - 1, page => index.page(table, bounds[page], bounds[page + 1]))
}
