// Draws pages as plain text, for a font whose characters have a fixed width. A `Pen` turns each of
// a page's texts into a label, and the `Grid` of text_grid.stet lines the labels up.

part of tablenotes

// Returns the table, and then its notes after an empty line. Every line ends in a line feed.
pub fn Page.to_text(self) -> Text {
  if @footnotes.is_empty() { @table_text() } else { "{@table_text()}\n{@notes_text()}" }
}

// Returns the block of notes alone, with a line for each.
pub fn Page.notes_text(self) -> Text {
  unicode.format_table(@footnotes.map(note => ["[{note.marker}]", one_line(note.text)]), [])
}

// Returns the text with its markers, as in "12.5[a,b]".
pub fn Marked.to_text(self) -> Text { Pen.plain.label(self).into_text() }

// Returns the heading with its markers, as in "Nordic[1] (continued)".
pub fn MarkedGroup.to_text(self) -> Text { Pen.plain.group_heading(self) }

fn Page.table_text(self) -> Text {
  pen = @pen()
  grid = @grid(pen)
  var text: Text = if @has_title() { "{pen.label(@title).into_text()}\n" } else { "" }
  if not @column_groups.is_empty() { text.add(grid.draw_groups()) }
  if @has_column_headings() { text.add(grid.draw_headings()) }
  for run in cut_into_runs(@row_groups, @rows.size) {
    if run.group is some(group) {
      text.add("{pen.group_heading(group)}\n")
    } else if run.start > 0 {
      text.add("\n")
    }

    for row in run.start..run.end { text.add(grid.draw_row(row)) }
  }

  text
}

fn Page.grid(self, pen: Pen) -> Grid {
  var grid = Grid {}
  for column, heading in @headings {
    cells = @rows.map(row => pen.label(row.cells[column]))
    grid.add_column(GridColumn.of(pen.label(heading), cells, @alignments[column]))
  }

  for run in cut_into_runs(@column_groups, @headings.size) {
    if run.group is some(group) {
      grid.add_group(run.start, run.end, pen.label(group.heading))
    } else {
      grid.add_ungrouped(run.start, run.end)
    }
  }

  if @has_row_headings() or not @row_groups.is_empty() {
    grid.add_on_left(@row_headings_column(pen))
  }

  grid
}

fn Page.row_headings_column(self, pen: Pen) -> GridColumn {
  indents = @group_indents()
  headings = List.filled_by(@rows.size, row => pen.row_label(@rows[row], indents[row]))
  corner = pen.label(Marked { text: @corner, markers: [] })
  GridColumn.of(corner, headings, :left, min_width: @room_for_hidden_markers())
}

// Returns how far each row is indented for being in a group.
fn Page.group_indents(self) -> List<Int> {
  var indents = List.filled(@rows.size, 0)
  for group in @row_groups {
    for row in group.on_page.first..=group.on_page.last { indents[row] += group_indent }
  }

  indents
}

// A blank heading only has markers if the caller edited the page. A bar hides them, but they keep
// their room.
fn Page.room_for_hidden_markers(self) -> Int {
  var room = 0
  for row in @rows {
    if not row.heading.markers.is_empty() and looks_blank(row.heading.text) {
      room = max(room, unicode.display_width(row.heading.to_text()))
    }
  }

  room
}

const group_indent = 2

// This stands in for a blank heading in a group, whose indent couldn't be seen otherwise.
const group_bar = "|"

// The markers are written apart from the text, so that with direction marks they're on the same
// side of every text in a column.
fn Pen.label(self, marked: Marked) -> Label {
  Label {
    text: @write(one_line(marked.text)),
    markers: if marked.markers.is_empty() { "" } else { @write("[{marked.marker_list()}]") },
  }
}

// The row's own indent comes after `indent`, which is its group's, or 0 if it's in none.
fn Pen.row_label(self, row: MarkedRow, indent: Int) -> Label {
  if indent > 0 and looks_blank(row.heading.text) {
    Label { indent: group_indent, text: @write(group_bar) }
  } else {
    Label { ..@label(row.heading), indent: indent + row.split_indent().0 }
  }
}

fn Pen.group_heading(self, group: MarkedGroup) -> Text {
  heading = @label(group.heading).into_text()
  if group.is_continued { "{heading} {@write(continued)}" } else { heading }
}

// A line break would split a row, and an escape or a change of direction could move or hide a
// marker.
fn one_line(text: Str) -> Text {
  words = unicode.words(text).filter(word => not looks_blank(word))
  var line = ""
  for char in words.join(" ").chars {
    if not char.is_unsafe_to_print() {
      line.push_char(char)
    } else if not unicode.is_default_ignorable(char) {
      line.push_char('\u{fffd}')
    }
  }

  line
}
