// What `annotate` claims, in terms of the pages that a reader sees. None of this is compiled.
//
// The sections follow `annotate`'s claims, as do the numbered rules of NOTES.md and "What's proved"
// in README.md. Each of the first three opens with its claim, which names the rule that each of its
// parts keeps, and then defines those parts in turn. The terms that they share come last.

part of tablenotes

// --- Where a note is marked ---

spec fn have_notes_in_right_places(table: Table, notes: [Note], pages: [Page]) -> Bool {
  every page in pages {
    covers_exactly(table, notes, page)  // Rule 1
      and has_honest_headings(table, notes, page)      // Rule 1
      and lifts_fully(table, notes, page)              // Rule 2
      and has_honest_groups(table, notes, page)        // Rules 1 and 2
      and marks_where_they_belong(table, notes, page)  // Rules 2 and 3
  }
}

// For each cell on the page, the markers that apply to it lead to just the notes attached to it.
spec fn covers_exactly(table: Table, notes: [Note], page: Page) -> Bool {
  every cell: Cell {
    if table.has_cell(cell) and page.first_row <= cell.row < page.first_row + page.rows.size {
      (every footnote in page.footnotes {
        page.applies(footnote.marker, cell) == is_attached(notes, footnote.text, cell)
      })
        and every note in notes {
          if note.cells.has(cell) {
            any footnote in page.footnotes { are_twins(footnote.text, note.text) }
          }
        }
    }
  }
}

// A marker on the title or a heading is true of all the cells under it, even those on other pages.
// That title or heading isn't blank, so it's drawn, and says what the marker applies to.
spec fn has_honest_headings(table: Table, notes: [Note], page: Page) -> Bool {
  every footnote in page.footnotes {
    every wide: Place {
      if wide is not :cell(_) and page.has_marker(wide, footnote.marker) {
        table.is_labeled(wide) and is_attached_throughout(table, notes, footnote.text, wide)
      }
    }
  }
}

// A note that's on all of a titled table, or all of a group or a headed row or column, has no
// marker inside it.
spec fn lifts_fully(table: Table, notes: [Note], page: Page) -> Bool {
  every footnote in page.footnotes {
    every wide: Place {
      if table.is_labeled(wide) and is_attached_throughout(table, notes, footnote.text, wide) {
        every place: Place {
          if place.is_inside(wide) { not page.has_marker(place, footnote.marker) }
        }
      }
    }
  }
}

// A reader who sees a marker on a group's heading can take it to be true of all of the group's
// cells, on any page, and doesn't see it again on the group's columns, rows or cells.
spec fn has_honest_groups(table: Table, notes: [Note], page: Page) -> Bool {
  every axis: Axis {
    every group in page.groups(axis) {
      every footnote in page.footnotes {
        if group.heading.markers.has(footnote.marker) {
          is_attached_throughout(table, notes, footnote.text, :group(axis, group.in_table))
            and every place: Place {
              if place.is_inside(:group(axis, group.in_table)) {
                not page.has_marker(place, footnote.marker)
              }
            }
        }
      }
    }
  }
}

// Where a note is marked doesn't depend on the page breaks.
spec fn marks_where_they_belong(table: Table, notes: [Note], page: Page) -> Bool {
  every note in notes {
    every place: Place {
      page.has_note(place, note.text)
        == (page.shows(place) and belongs_at(table, notes, note.text, place))
    }
  }
}

spec fn belongs_at(table: Table, notes: [Note], text: Str, place: Place) -> Bool {
  opaque
  any cell: Cell {
    table.has_cell(cell)
      and is_attached(notes, text, cell)
      and place == widest_place(table, notes, text, cell)
  }
}

spec fn widest_place(table: Table, notes: [Note], text: Str, cell: Cell) -> Place {
  if suits(table, notes, text, :title) { return :title }
  if table.span_at(:columns, cell.column) is some(span)
      and suits(table, notes, text, :group(:columns, span)) {
    return :group(:columns, span)
  }

  if suits(table, notes, text, :column(cell.column)) { return :column(cell.column) }
  if table.span_at(:rows, cell.row) is some(span)
      and suits(table, notes, text, :group(:rows, span)) {
    return :group(:rows, span)
  }

  if suits(table, notes, text, :row(cell.row)) { :row(cell.row) } else { :cell(cell) }
}

spec fn suits(table: Table, notes: [Note], text: Str, wide: Place) -> Bool {
  table.is_labeled(wide) and is_attached_throughout(table, notes, text, wide)
}

// --- Which marker it gets ---

spec fn have_right_markers(table: Table, notes: [Note], styles: [Style], pages: [Page]) -> Bool {
  keep_their_markers(pages)  // Rules 4 and 9
    and (every page in pages {
      uses_own_letters(notes, page)  // Rule 4
        and has_no_exponent(table, page)                 // Rule 5
        and borrows_no_symbol(table, page)               // Rule 6
        and has_best_styles(table, notes, styles, page)  // README.md
    })
    and are_in_reading_order(table, notes, pages)  // Rule 7
}

// A marker always has the same text, and two markers never have texts that differ only in spacing.
spec fn keep_their_markers(pages: [Page]) -> Bool {
  every one in pages {
    every other in pages {
      every a in one.footnotes {
        every b in other.footnotes {
          if a.marker == b.marker { a.text == b.text } else { not are_twins(a.text, b.text) }
        }
      }
    }
  }
}

// A note that was given a letter is explained under it, and a reader who looks that letter up never
// finds another note. This judges a marker by how it's spelled.
spec fn uses_own_letters(notes: [Note], page: Page) -> Bool {
  every footnote in page.footnotes {
    every note in notes {
      if not note.cells.is_empty() and note.letter is some(letter) {
        (footnote.marker.spelling() == letter.bytes) == are_twins(note.text, footnote.text)
      }
    }
  }
}

// exponents.stet says what a number is. The test for 0 to 9 doesn't depend on that.
spec fn has_no_exponent(table: Table, page: Page) -> Bool {
  every place: Place {
    if page.at(place) is some(marked)
        and (has_ascii_digit(marked.text) or table.is_after_number(place)) {
      every marker in marked.markers { marker.style != :numbers }
    }
  }
}

spec fn has_ascii_digit(text: Str) -> Bool {
  any byte in text.bytes { '0' <= byte <= '9' }
}

// This judges a marker by how it's spelled, whatever its style and its ordinal.
spec fn borrows_no_symbol(table: Table, page: Page) -> Bool {
  every footnote in page.footnotes { stands_out(table, footnote.marker) }
}

spec fn stands_out(table: Table, marker: Marker) -> Bool {
  every index in 0..symbol_count {
    if table.mentions(symbol(index)) { not marker.spelling().contains(symbol(index)) }
  }
}

spec fn Table.mentions(self, part: Str) -> Bool {
  @title.contains(part)
    or @corner.contains(part)
    or (any group in @column_groups { group.heading.contains(part) })
    or (any group in @row_groups { group.heading.contains(part) })
    or (any column in @columns { column.heading.contains(part) })
    or any row in @rows {
      row.heading.contains(part) or any cell in row.cells { cell.contains(part) }
    }
}

spec fn has_best_styles(table: Table, notes: [Note], styles: [Style], page: Page) -> Bool {
  every footnote in page.footnotes {
    has_own_letter(notes, footnote.text)
      or best_style(
        styles,
        is_ever_after_number(table, notes, footnote.text),
        table.has_free_symbol(),
      ) == footnote.marker.style
  }
}

spec fn best_style(styles: [Style], is_after_number: Bool, has_free_symbol: Bool) -> Style? {
  styles.first_where(style => match style {
    :numbers => not is_after_number
    :letters => true
    :symbols => has_free_symbol
  })
}

spec fn is_ever_after_number(table: Table, notes: [Note], text: Str) -> Bool {
  opaque
  any place: Place {
    belongs_at(table, notes, text, place) and table.is_after_number(place)
  }
}

// A reader never meets a style's third marker before its second, so none is skipped either, unless
// its symbol is in the table's own text. The notes' own letters are left out of this count.
spec fn are_in_reading_order(table: Table, notes: [Note], pages: [Page]) -> Bool {
  every page in pages {
    every place: Place {
      every marker: Marker {
        every previous: Marker {
          if page.has_marker(place, marker)
              and previous.is_due_before(table, marker)
              and not is_own_letter(notes, marker)
              and not is_own_letter(notes, previous) {
            is_met_by(pages, place, previous)
          }
        }
      }
    }
  }
}

// Whether the marker is at this place or an earlier one.
spec fn is_met_by(pages: [Page], place: Place, marker: Marker) -> Bool {
  any page in pages {
    any earlier: Place {
      not place.is_read_before(earlier) and page.has_marker(earlier, marker)
    }
  }
}

spec fn Marker.is_due_before(self, table: Table, later: Marker) -> Bool {
  @style == later.style and @ordinal < later.ordinal and table.allows(self)
}

spec fn Place.is_read_before(self, other: Place) -> Bool {
  match (self, other) {
    (_, :title) => false
    (:title, _) => true
    (:group(:columns, a), :group(:columns, b)) => a.first < b.first
    (_, :group(:columns, _)) => false
    (:group(:columns, _), _) => true
    (:column(a), :column(b)) => a < b
    (_, :column(_)) => false
    (:column(_), _) => true
    (:group(:rows, a), :group(:rows, b)) => a.first < b.first
    (:group(:rows, a), :row(b)) => a.first <= b
    (:group(:rows, a), :cell(b)) => a.first <= b.row
    (:row(a), :group(:rows, b)) => a < b.first
    (:cell(a), :group(:rows, b)) => a.row < b.first
    (:row(a), :row(b)) => a < b
    (:row(a), :cell(b)) => a <= b.row
    (:cell(a), :row(b)) => a.row < b
    (:cell(a), :cell(b)) => a.row < b.row or (a.row == b.row and a.column < b.column)
  }
}

// --- What a page has ---

spec fn have_right_contents(
  table: Table,
  notes: [Note],
  page_breaks: [Int],
  pages: [Page],
) -> Bool {
  (every page in pages {
    explains_its_markers(page)  // Rule 8
      and lists_markers_once(page)      // Rule 8
      and leaves_out_no_marker(page)    // Rule 8
      and invents_no_note(notes, page)  // README.md
  })
    and hold_the_table(table, pages)                           // Rule 10
    and break_at(table, page_breaks, pages)                    // README.md
    and waste_no_page(table, pages)                            // README.md
    and every page in pages { shows_own_groups(table, page) }  // Rule 11
}

spec fn explains_its_markers(page: Page) -> Bool {
  every marker: Marker {
    (any footnote in page.footnotes { footnote.marker == marker })
      == (page.title.markers.has(marker)
        or any_has(page.headings, marker)
        or any_row_has(page.rows, marker)
        or any_group_has(page.column_groups, marker)
        or any_group_has(page.row_groups, marker))
  }
}

spec fn any_has(all: [Marked], marker: Marker) -> Bool {
  any marked in all { marked.markers.has(marker) }
}

spec fn any_row_has(rows: [MarkedRow], marker: Marker) -> Bool {
  any row in rows {
    row.heading.markers.has(marker) or any_has(row.cells, marker)
  }
}

spec fn any_group_has(groups: [MarkedGroup], marker: Marker) -> Bool {
  any group in groups { group.heading.markers.has(marker) }
}

// No marker is at a place twice, or has two footnotes.
spec fn lists_markers_once(page: Page) -> Bool {
  are_distinct(page.footnotes.map(footnote => footnote.marker)) and every place: Place {
    if page.at(place) is some(marked) { are_distinct(marked.markers) }
  }
}

spec fn are_distinct(markers: [Marker]) -> Bool {
  every j in 0..markers.size {
    every i in 0..j { markers[i] != markers[j] }
  }
}

// This asks the code that decides which headings are drawn, since that's what is being judged.
spec fn leaves_out_no_marker(page: Page) -> Bool {
  (page.has_row_headings() or every row in page.rows { row.heading.markers.is_empty() })
    and (page.has_column_headings()
      or every heading in page.headings { heading.markers.is_empty() })
    and (page.has_title() or page.title.markers.is_empty())
}

// The rules about cells can't say this of a table that has none.
spec fn invents_no_note(notes: [Note], page: Page) -> Bool {
  every footnote in page.footnotes { is_first_used(notes, footnote.text) }
}

// Whether this is the exact text of the first of its twins that's on any cell.
spec fn is_first_used(notes: [Note], text: Str) -> Bool {
  any at, note in notes {
    note.text == text and not note.cells.is_empty() and every i in 0..at {
      notes[i].cells.is_empty() or not are_twins(notes[i].text, text)
    }
  }
}

// Each page starts where the last one ended, and together they have all of the table's rows.
spec fn hold_the_table(table: Table, pages: [Page]) -> Bool {
  pages.size > 0
    and pages[0].first_row == 0
    and (every i in 1..pages.size {
      pages[i].first_row == pages[i - 1].first_row + pages[i - 1].rows.size
    })
    and pages[pages.size - 1].first_row + pages[pages.size - 1].rows.size == table.rows.size
    and every page in pages { is_cut_from(table, page) }
}

spec fn is_cut_from(table: Table, page: Page) -> Bool {
  page.corner == table.corner
    and page.headings.size == table.columns.size
    and page.alignments == table.columns.map(column => column.align)
    and (every row in page.rows { row.cells.size == table.columns.size })
    and are_cut_from(table, :columns, page.column_groups, 0, table.columns.size)
    and are_cut_from(table, :rows, page.row_groups, page.first_row, page.first_row + page.rows.size)
    and every place: Place {
      if page.at(place) is some(marked) { marked.text == table.text_at(place) }
    }
}

spec fn break_at(table: Table, page_breaks: [Int], pages: [Page]) -> Bool {
  every row in 1..table.rows.size {
    page_breaks.has(row) == any page in pages { page.first_row == row }
  }
}

spec fn waste_no_page(table: Table, pages: [Page]) -> Bool {
  if table.rows.is_empty() {
    pages.size == 1
  } else {
    every page in pages { page.rows.size > 0 }
  }
}

spec fn shows_own_groups(table: Table, page: Page) -> Bool {
  are_under_own_groups(table.column_groups, page.column_groups, 0, page.headings.size)
    and are_under_own_groups(table.row_groups, page.row_groups, page.first_row, page.rows.size)
}

// Of a page that has `count` columns or rows from `start` on, each is under the group that the
// caller put it in, and under no other. The page has no other groups, and lists none twice.
spec fn are_under_own_groups(
  groups: [Group],
  shown: [MarkedGroup],
  start: Int,
  count: Int,
) -> Bool {
  (every group in groups {
    every line in start..start + count {
      if group.first <= line <= group.last {
        any marked in shown { marked.stands_for(group) }
      }
    }
  })
    and (every marked in shown {
      (any group in groups { marked.stands_for(group) })
        and marked.on_page.first <= marked.on_page.last
        and marked.on_page.first == max(marked.in_table.first - start, 0)
        and marked.on_page.last == min(marked.in_table.last - start, count - 1)
        and marked.is_continued == (marked.in_table.first < start)
    })
    and are_in_order(shown)
}

spec fn MarkedGroup.stands_for(self, group: Group) -> Bool {
  @heading.text == group.heading and @in_table.first == group.first and @in_table.last == group.last
}

spec fn are_in_order(shown: [MarkedGroup]) -> Bool {
  every j in 0..shown.size {
    every i in 0..j { shown[i].on_page.last < shown[j].on_page.first }
  }
}

// --- What is refused, as README.md lists it ---

spec fn is_well_formed(table: Table, notes: [Note], page_breaks: [Int]) -> Bool {
  table.is_even()
    and table.has_sound_groups()
    and notes_fit(table, notes)
    and share_no_letter(notes)
    and every row in page_breaks { 0 <= row <= table.rows.size }
}

spec fn notes_fit(table: Table, notes: [Note]) -> Bool {
  (every note in notes {
    not is_unseen(note.text)
      and note.has_sound_letter()
      and every cell in note.cells { table.has_cell(cell) }
  }) and have_one_letter_each(notes)
}

spec fn Note.has_sound_letter(self) -> Bool {
  if @letter is some(letter) { letter.size == 1 and 'a' <= letter[0] <= 'z' }
}

spec fn have_one_letter_each(notes: [Note]) -> Bool {
  every a in notes {
    every b in notes {
      if a.used_letter() is some(one)
          and b.used_letter() is some(other)
          and are_twins(a.text, b.text) {
        one == other
      }
    }
  }
}

spec fn share_no_letter(notes: [Note]) -> Bool {
  every a in notes {
    every b in notes {
      if a.used_letter() is some(letter) and b.used_letter() == letter { are_twins(a.text, b.text) }
    }
  }
}

spec fn all_have_styles(table: Table, notes: [Note], styles: [Style]) -> Bool {
  every note in notes {
    note.cells.is_empty()
      or has_own_letter(notes, note.text)
      or best_style(styles, is_ever_after_number(table, notes, note.text), table.has_free_symbol())
        is not none
  }
}

spec fn can_mark_anything(table: Table, styles: [Style]) -> Bool {
  styles.has(:letters) or (styles.has(:symbols) and table.has_free_symbol())
}

// --- Terms for reading the caller's notes ---

// Whether two texts have the same words, whatever whitespace is around and between them.
spec fn are_twins(a: Str, b: Str) -> Bool { wording(a) == wording(b) }

spec fn wording(text: Str) -> [Char] {
  opaque
  text.chars.remaining()
    .split_where(char => char.is_space())
    .filter(word => word.size > 0)
    .flat_map(word => word + [' '])
}

spec fn is_attached(notes: [Note], text: Str, cell: Cell) -> Bool {
  any note in notes { are_twins(note.text, text) and note.cells.has(cell) }
}

spec fn is_attached_throughout(table: Table, notes: [Note], text: Str, wide: Place) -> Bool {
  every cell: Cell {
    if table.has_cell(cell) and Place.cell(cell).is_inside(wide) { is_attached(notes, text, cell) }
  }
}

// Counts from 1 for a. A note on no cells is left out, and its letter with it.
spec fn Note.used_letter(self) -> Int? {
  if not @cells.is_empty() and @letter is some(letter) and letter.size == 1 {
    letter[0] - 'a' + 1
  } else {
    none
  }
}

spec fn has_own_letter(notes: [Note], text: Str) -> Bool {
  any note in notes {
    are_twins(note.text, text) and note.used_letter() is not none
  }
}

spec fn is_own_letter(notes: [Note], marker: Marker) -> Bool {
  any note in notes { marker.is_letter(note.used_letter()) }
}

// Whether this marker is that letter of a note's own. A note that has none matches no marker.
spec fn Marker.is_letter(self, letter: Int?) -> Bool { @style == :letters and letter == @ordinal }

// --- Terms for reading a page ---

spec fn Page.applies(self, marker: Marker, cell: Cell) -> Bool {
  @has_marker(:title, marker)
    or @has_marker(:column(cell.column), marker)
    or @has_marker(:row(cell.row), marker)
    or @has_marker(:cell(cell), marker)
    or any place: Place {
      place is :group(_, _) and Place.cell(cell).is_inside(place) and @has_marker(place, marker)
    }
}

spec fn Page.has_note(self, place: Place, text: Str) -> Bool {
  any footnote in @footnotes {
    are_twins(footnote.text, text) and @has_marker(place, footnote.marker)
  }
}

spec fn Page.has_marker(self, place: Place, marker: Marker) -> Bool {
  @at(place) is some(marked) and marked.markers.has(marker)
}

spec fn Page.shows(self, place: Place) -> Bool { @at(place) is not none }

spec fn Page.at(self, place: Place) -> Marked? {
  match place {
    :title => @title
    :group(axis, span) => heading_of(@groups(axis), span)
    :column(column) if 0 <= column < @headings.size => @headings[column]
    :row(row) if 0 <= row - @first_row < @rows.size => @rows[row - @first_row].heading
    :cell(cell)
      if 0 <= cell.row - @first_row < @rows.size
        and 0 <= cell.column < @rows[cell.row - @first_row].cells.size =>
          @rows[cell.row - @first_row].cells[cell.column]
    else => none
  }
}

spec fn Page.groups(self, axis: Axis) -> [MarkedGroup] {
  if axis == :columns { @column_groups } else { @row_groups }
}

spec fn heading_of(groups: [MarkedGroup], span: Span) -> Marked? {
  if groups.first_where(group => group.in_table == span) is some(group) {
    group.heading
  } else {
    none
  }
}
