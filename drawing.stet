// What the text and the HTML of a page share.

part of tablenotes

// A blank title, or headings that are all blank, carry no markers, so they can be left out when a
// page is drawn.
fn Page.has_title(self) -> Bool { not looks_blank(@title.text) }

fn Page.has_row_headings(self) -> Bool {
  not looks_blank(@corner) or @rows.any(row => not looks_blank(row.heading.text))
}

fn Page.has_column_headings(self) -> Bool {
  not looks_blank(@corner) or @headings.any(heading => not looks_blank(heading.text))
}

// Returns how many spaces and no-break spaces indent the row's heading, and the text after them.
fn MarkedRow.split_indent(self) -> (Int, Str) {
  if looks_blank(@heading.text) { return (0, @heading.text) }

  (indent, rest) = unicode.split_prefix_where(@heading.text, char => char is ' ' | '\u{a0}')
  (indent.char_count(), rest)
}

// The commas keep the markers 1 and 2 from being read as 12.
fn Marked.marker_list(self) -> Text { @markers.map(marker => marker.text()).join(",") }

// This follows the heading of a group that started on an earlier page.
const continued = "(continued)"

// A page's columns or rows from `start` up to `end`, which are one group or are all in none.
data Run { start: Int, end: Int, group: MarkedGroup? = none }

// Cuts `count` columns or rows wherever a group starts or ends. There's always at least one run.
fn cut_into_runs(groups: [MarkedGroup], count: Int) -> List<Run> {
  var runs = List<Run>(), start = 0
  for group in groups {
    if start < group.on_page.first { runs.push(Run { start, end: group.on_page.first }) }
    start = group.on_page.last + 1
    runs.push(Run { start: group.on_page.first, end: start, group })
  }

  if start < count or runs.is_empty() { runs.push(Run { start, end: count }) }
  runs
}
