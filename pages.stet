// Cuts a marked table into pages, each with the footnotes that it needs.

part of tablenotes

// The title, the columns' headings and their groups are the same on every page. `first_row` is the
// position in the table of the page's first row. Groups are listed from the left and from the top.
pub data Page {
  title: Marked,
  corner: Text,
  headings: List<Marked>,
  alignments: List<Align>,
  first_row: Int,
  rows: List<MarkedRow>,
  footnotes: List<Footnote>,
  column_groups: List<MarkedGroup> = [],
  row_groups: List<MarkedGroup> = [],
}

// `on_page` counts in the page's `headings` or `rows`, and `in_table` is the whole group as the
// caller gave it. A group is continued if it started on an earlier page.
pub data MarkedGroup { heading: Marked, on_page: Span, in_table: Span, is_continued: Bool }

pub data MarkedRow { heading: Marked, cells: List<Marked> }

// A title, a heading or a cell, and the markers that go after it.
pub data Marked { text: Text, markers: List<Marker> }

pub data Footnote { marker: Marker, text: Text }

// Returns the row at which each page starts, and then the number of rows.
fn page_bounds(row_count: Size, page_breaks: [Int]) -> List<Int> {
  claim succeeds == every row in page_breaks { 0 <= row <= row_count }
  claim if succeeds { are_bounds(result, row_count) }
  claim if succeeds {
    every row in 1..row_count { result.has(row) == page_breaks.has(row) }
  }

  if page_breaks.first_where(row => row < 0 or row > row_count) is some(row) {
    fail Refusal.break_outside_table(row)
  }

  // A break at either end of the table, or a repeated one, would only make an empty page.
  breaks = Set.of(page_breaks)
  var bounds: List<Int> = [0]
  for row in 1..row_count {
    if breaks.has(row) { bounds.push(row) }
  }

  bounds.push(row_count)
  bounds
}

fn cut_into_pages(
  table: Table,
  groups: GroupIndex,
  notes: [MarkedNote],
  bounds: [Int],
) -> List<Page> {
  proved require table.is_even()
    and have_different_markers(notes)
    and are_bounds(bounds, table.rows.size)
    and groups.describes(table)

  claim hold_the_table(table, result) and waste_no_page(table, result)
  claim every page in result { lists_markers_once(page) }
  claim result.size == bounds.size - 1 and every at, page in result { page.first_row == bounds[at] }
  claim every page in result {
    shows_notes(page, notes) and explains_its_markers(page) and is_cut_from(table, page)
  }

  index = NoteIndex.of(notes)
  var pages = List<Page>()
  for at in 0..bounds.size - 1 {
    // Each page runs from one bound to the next, which is why no row is lost or repeated.
    invariant every i, page in pages {
      page.first_row == bounds[i] and page.first_row + page.rows.size == bounds[i + 1]
    }

    page = index.page(table, groups, bounds[at], bounds[at + 1])
    pages.push(page)
  }

  pages
}

// Lets a page be built in time that depends on its own size, and not on the number of notes.
type NoteIndex { markers_at: Map<Place, List<Marker>>, texts: Map<Marker, Text> }

fn NoteIndex.of(notes: [MarkedNote]) -> NoteIndex {
  proved require have_different_markers(notes)

  claim result.indexes(notes) and has_no_repeats(result.markers_at)

  var markers_at = Map<Place, List<Marker>>(), texts = Map<Marker, Text>()
  for at, note in notes {
    invariant lists_places(markers_at, notes[..at]) and lists_texts(texts, notes[..at])

    texts[note.marker] = note.text
    add_marker(edit markers_at, note.marker, note.places)
  }

  NoteIndex { markers_at, texts }
}

fn add_marker(edit markers_at: Map<Place, List<Marker>>, marker: Marker, places: Set<Place>) {
  proved require has_no_repeats(markers_at)
    and every place in places { not is_listed(markers_at, place, marker) }

  claim has_no_repeats(markers_at)
  claim every place: Place {
    every other: Marker {
      is_listed(markers_at, place, other)
        == (is_listed(old markers_at, place, other) or (other == marker and places.has(place)))
    }
  }

  for place in places {
    invariant has_no_repeats(markers_at)
    invariant every done: Place {
      every other: Marker {
        is_listed(markers_at, done, other)
          == (is_listed(old markers_at, done, other)
            or (other == marker and places.has(done) and not _rest.has(done)))
      }
    }

    markers_at.get_or_insert(place, []).push(marker)
  }
}

// Returns the page that has the rows from `start` up to `end`.
fn NoteIndex.page(self, table: Table, groups: GroupIndex, start: Int, end: Int) -> Page {
  proved require table.is_even() and 0 <= start <= end <= table.rows.size
  proved require groups.describes(table)

  claim result.first_row == start and result.rows.size == end - start
  claim is_cut_from(table, result)
  claim @marks(result)
  claim explains_its_markers(result)
  claim if has_no_repeats(@markers_at) { lists_markers_once(result) }
  claim every footnote in result.footnotes { @texts.get(footnote.marker) == footnote.text }

  title = @marked(:title, table.title)
  headings = List.filled_by(
    table.columns.size,
    column => @marked(:column(column), table.columns[column].heading),
  )
  rows =
    List.filled_by(end - start, offset => @marked_row(start + offset, table.rows[start + offset]))
  column_groups = @marked_groups(table, groups, :columns, 0, table.columns.size)
  row_groups = @marked_groups(table, groups, :rows, start, end)
  var markers = markers_in(title, headings, rows)
  add_markers_of(edit markers, column_groups)
  add_markers_of(edit markers, row_groups)
  footnotes = in_lookup_order(markers.keys()).map(marker => @footnote(marker))
  alignments = table.columns.map(column => column.align)
  Page {
    title,
    corner: table.corner,
    headings,
    alignments,
    first_row: start,
    rows,
    footnotes,
    column_groups,
    row_groups,
  }
}

// Returns the groups that have a line from `start` up to `end`. It goes by those lines, since a
// table may have far more groups than a page does.
fn NoteIndex.marked_groups(
  self,
  table: Table,
  groups: GroupIndex,
  axis: Axis,
  start: Int,
  end: Int,
) -> List<MarkedGroup> {
  proved require groups.describes(table) and 0 <= start <= end <= table.line_count(axis)

  claim are_cut_from(table, axis, result, start, end)
  claim every group in result {
    @is_marked(group.heading, :group(axis, group.in_table), group.heading.text)
  }

  proof groups_are_tidy(table)
  var shown = List<MarkedGroup>()
  for line in start..end {
    invariant every done in shown {
      done.is_cut_from(table, axis, start, end) and done.on_page.first < line - start
    }

    invariant are_in_order(shown)
    invariant every earlier in start..line {
      if table.span_at(axis, earlier) is some(span) {
        any done in shown { done.in_table == span }
      }
    }

    position = groups.find(axis, line) else continue
    group = table.groups(axis)[position]
    if line == max(group.first, start) {
      shown.push(MarkedGroup {
        heading: @marked(:group(axis, group.span()), group.heading),
        on_page: Span { first: line - start, last: min(group.last, end - 1) - start },
        in_table: group.span(),
        is_continued: group.first < start,
      })
    }
  }

  shown
}

fn NoteIndex.marked_row(self, row: Int, plain: Row) -> MarkedRow {
  claim @is_marked(result.heading, :row(row), plain.heading)
    and result.cells.size == plain.cells.size
  claim every column, cell in result.cells {
    @is_marked(cell, :cell(Cell { row, column }), plain.cells[column])
  }

  MarkedRow {
    heading: @marked(:row(row), plain.heading),
    cells: List.filled_by(
      plain.cells.size,
      column => @marked(:cell(Cell { row, column }), plain.cells[column]),
    ),
  }
}

fn NoteIndex.marked(self, place: Place, text: Str) -> Marked {
  claim @is_marked(result, place, text)

  markers = @markers_at.get(place) else return Marked { text, markers: [] }
  Marked { text, markers: in_lookup_order(markers) }
}

fn NoteIndex.footnote(self, marker: Marker) -> Footnote {
  Footnote { marker, text: @texts.get(marker) else panic("every marker belongs to a note") }
}

fn markers_in(title: Marked, headings: [Marked], rows: [MarkedRow]) -> Set<Marker> {
  claim every marker: Marker {
    result.has(marker)
      == (title.markers.has(marker) or any_has(headings, marker) or any_row_has(rows, marker))
  }

  var markers = Set.of(title.markers)
  for heading in headings { markers.extend(heading.markers) }
  for row in rows {
    markers.extend(row.heading.markers)
    for cell in row.cells { markers.extend(cell.markers) }
  }

  markers
}

fn add_markers_of(edit markers: Set<Marker>, groups: [MarkedGroup]) {
  claim every marker: Marker {
    markers.has(marker) == ((old markers).has(marker) or any_group_has(groups, marker))
  }

  for group in groups { markers.extend(group.heading.markers) }
}

// Keeps each style together, as in 1, 2, a, b, *, so that a reader can find a marker in a list.
fn in_lookup_order(take markers: List<Marker>) -> List<Marker> {
  claim every marker: Marker { result.has(marker) == (old markers).has(marker) }
  claim if are_distinct(old markers) { are_distinct(result) }

  markers.sorted_by(marker => (Int(marker.style), marker.ordinal))
}
