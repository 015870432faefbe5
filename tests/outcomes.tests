// Puts what a call gave into a form that a test can compare.
import tablenotes { Page, Refusal }

// Lists the texts that have markers: the title, the groups, the columns' headings and then the
// rows.
pub fn marked_texts(page: Page) -> List<Text> {
  groups = (page.column_groups + page.row_groups).map(group => group.heading)
  all = [page.title] + groups + page.headings + page.rows.flat_map(row => [row.heading] + row.cells)
  all.filter(marked => not marked.markers.is_empty()).map(marked => marked.to_text())
}

// Lists the footnotes, as in "a Estimated.".
pub fn legend(page: Page) -> List<Text> {
  page.footnotes.map(footnote => "{footnote.marker} {footnote.text}")
}

// Returns none if the call isn't refused.
pub fn refusal_of<T>(call: fn() -> T fails Refusal) -> Refusal? {
  _ = call() catch refusal { return refusal }
  none
}
