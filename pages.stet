// Cuts a marked table into pages, each with the footnotes that it needs.

part of tablenotes

// The title and the columns' headings are the same on every page. `first_row` is the position in
// the table of the page's first row.
pub data Page {
  title: Marked,
  corner: Text,
  headings: List<Marked>,
  alignments: List<Align>,
  first_row: Int,
  rows: List<MarkedRow>,
  footnotes: List<Footnote>,
}

pub data MarkedRow { heading: Marked, cells: List<Marked> }

// A title, a heading or a cell, and the markers that go after it.
pub data Marked { text: Text, markers: List<Marker> }

pub data Footnote { marker: Marker, text: Text }

// Headings that are all blank carry no markers, so they're left out when a page is drawn.
fn Page.has_row_headings(self) -> Bool {
  not looks_blank(@corner) or @rows.any(row => not looks_blank(row.heading.text))
}

fn Page.has_column_headings(self) -> Bool {
  not looks_blank(@corner) or @headings.any(heading => not looks_blank(heading.text))
}

// The commas keep the markers 1 and 2 from being read as 12.
fn Marked.marker_list(self) -> Text { @markers.map(marker => marker.text()).join(",") }

// Returns the row at which each page starts, and then the number of rows.
fn page_bounds(row_count: Size, page_breaks: [Int]) -> List<Int> {
  if page_breaks.first_where(row => row < 0 or row > row_count) is some(row) {
    fail Refusal.break_outside_table(row)
  }

  // A break at either end of the table, or a repeated one, would only make an empty page.
  breaks = Set.of(page_breaks)
  var bounds: List<Int> = [0]
  for row in 1..row_count {
    if breaks.has(row) { bounds.push(row) }
  }

  bounds.push(row_count)
  bounds
}

// Lets a page be built in time that depends on its own size, and not on the number of notes.
type NoteIndex { markers_at: Map<Place, List<Marker>>, texts: Map<Marker, Text> }

fn NoteIndex.of(notes: [MarkedNote]) -> NoteIndex {
  var markers_at = Map<Place, List<Marker>>(), texts = Map<Marker, Text>()
  for note in notes {
    texts[note.marker] = note.text
    for place in note.places { markers_at.get_or_insert(place, []).push(note.marker) }
  }

  NoteIndex { markers_at, texts }
}

// Returns the page that has the rows from `start` up to `end`.
fn NoteIndex.page(self, table: Table, start: Int, end: Int) -> Page {
  title = @marked(:title, table.title)
  headings = List.filled_by(
    table.columns.size,
    column => @marked(:column(column), table.columns[column].heading),
  )
  rows =
    List.filled_by(end - start, offset => @marked_row(start + offset, table.rows[start + offset]))
  footnotes =
    in_lookup_order(markers_in(title, headings, rows).keys()).map(marker => @footnote(marker))
  alignments = table.columns.map(column => column.align)
  Page { title, corner: table.corner, headings, alignments, first_row: start, rows, footnotes }
}

fn NoteIndex.marked_row(self, row: Int, plain: Row) -> MarkedRow {
  MarkedRow {
    heading: @marked(:row(row), plain.heading),
    cells: List.filled_by(
      plain.cells.size,
      column => @marked(:cell(Cell { row, column }), plain.cells[column]),
    ),
  }
}

fn NoteIndex.marked(self, place: Place, text: Str) -> Marked {
  markers = @markers_at.get(place) else return Marked { text, markers: [] }
  Marked { text, markers: in_lookup_order(markers) }
}

fn NoteIndex.footnote(self, marker: Marker) -> Footnote {
  Footnote { marker, text: @texts.get(marker) else panic("every marker belongs to a note") }
}

fn markers_in(title: Marked, headings: [Marked], rows: [MarkedRow]) -> Set<Marker> {
  var markers = Set.of(title.markers)
  for heading in headings { markers.extend(heading.markers) }
  for row in rows {
    markers.extend(row.heading.markers)
    for cell in row.cells { markers.extend(cell.markers) }
  }

  markers
}

// Keeps each style together, as in 1, 2, a, b, *, so that a reader can find a marker in a list.
fn in_lookup_order(take markers: List<Marker>) -> List<Marker> {
  markers.sorted_by(marker => (Int(marker.style), marker.ordinal))
}
