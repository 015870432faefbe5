// Checks the rules in NOTES.md as a reader would, from the pages alone. It shares no logic with the
// package.
import sim
import tablenotes {
  Cell, Column, Group, Marked, MarkedGroup, Marker, Note, Page, Place, Row, Style, Table, annotate,
}
import ./outcomes { refusal_of }
import ./random_tables {
  blanks, numbers, random_breaks, random_note, random_table, with_random_groups,
  with_random_letters,
}

data Spot { place: Place, marked: Marked, last_text: Text }

// Lists a page in reading order. `last_text` is what a reader has just read on that line.
fn spots(page: Page) -> List<Spot> {
  var all: List<Spot> = [Spot { place: :title, marked: page.title, last_text: page.title.text }]
  for group in page.column_groups {
    all.push(Spot {
      place: :group(:columns, group.in_table),
      marked: group.heading,
      last_text: group.heading.text,
    })
  }

  for column, marked in page.headings {
    all.push(Spot { place: :column(column), marked, last_text: marked.text })
  }

  for offset, line in page.rows {
    for group in page.row_groups.filter(group => group.on_page.first == offset) {
      all.push(Spot {
        place: :group(:rows, group.in_table),
        marked: group.heading,
        last_text: group.heading.text,
      })
    }

    row = page.first_row + offset
    var last_text = copy line.heading.text
    all.push(Spot { place: :row(row), marked: line.heading, last_text })
    for column, marked in line.cells {
      if not blanks.has(marked.text) { last_text = marked.text }
      all.push(Spot { place: :cell(Cell { row, column }), marked, last_text })
    }
  }

  all
}

fn cells_under(table: Table, place: Place) -> List<Cell> {
  var cells = List<Cell>()
  for row in 0..table.rows.size {
    for column in 0..table.columns.size {
      cell = Cell { row, column }
      if place == :cell(cell) or is_inside(:cell(cell), place) { cells.push(cell) }
    }
  }

  cells
}

// No two notes here differ just in where a word ends, so this is enough to tell them apart.
fn unspaced(text: Str) -> List<Char> { text.chars.filter(char => not char.is_space()) }

fn is_same_note(a: Str, b: Str) -> Bool { unspaced(a) == unspaced(b) }

fn attached(notes: [Note], text: Str) -> Set<Cell> {
  Set.of(notes.filter(note => is_same_note(note.text, text)).flat_map(note => note.cells))
}

fn own_letter(notes: [Note], text: Str) -> Text? {
  notes
    .filter(note => is_same_note(note.text, text) and not note.cells.is_empty())
    .filter_map(note => note.letter)
    .first()
}

fn explanation(page: Page, marker: Marker) -> Text {
  [footnote] = page.footnotes.filter(footnote => footnote.marker == marker)
    else panic("a marker needs exactly one footnote")
  footnote.text
}

fn expect_exact_cover(table: Table, notes: [Note], page: Page) {
  on_page = Set.of(List.filled_by(page.rows.size, offset => page.first_row + offset))
  for note in notes {
    covered = spots(page)
      .filter(
        spot => spot.marked.markers.any(
          marker => is_same_note(explanation(page, marker), note.text)
        )
      )
      .flat_map(spot => cells_under(table, spot.place))

    expect Set.of(covered).filter(cell => on_page.has(cell.row))
      == attached(notes, note.text).filter(cell => on_page.has(cell.row))
  }
}

// No marker is on a blank heading, or inside a wider place that could have carried it.
fn expect_widest(table: Table, notes: [Note], page: Page) {
  for spot in spots(page) {
    for marker in spot.marked.markers {
      cells = attached(notes, explanation(page, marker))
      expect spot.place is :cell(_) or not blanks.has(spot.marked.text)
      for wider in spots(page) {
        if is_inside(spot.place, wider.place) and not blanks.has(wider.marked.text) {
          expect not cells.has_all(Set.of(cells_under(table, wider.place)))
        }
      }
    }
  }
}

fn is_inside(place: Place, wider: Place) -> Bool {
  match place {
    :title => false
    :group(_, _) => wider is :title
    :row(row) =>
      wider is :title or (wider is :group(:rows, span) and span.first <= row <= span.last)
    :column(column) =>
      wider is :title or (wider is :group(:columns, span) and span.first <= column <= span.last)
    :cell(cell) => [Place.row(cell.row), :column(cell.column)].any(
      line => wider == line or is_inside(line, wider)
    )
  }
}

table turn_of(place: Place) -> Int {
  :title              => 0
  :group(:columns, _) => 1
  :column(_)          => 2
  :group(:rows, _)    => 3
  :row(_)             => 4
  :cell(_)            => 5
}

// A note is at the first accurate place for each of its cells, and nowhere else. The page has to
// hold the whole table.
fn expect_first_accurate_places(table: Table, notes: [Note], page: Page) {
  for footnote in page.footnotes {
    cells = attached(notes, footnote.text)
    accurate = spots(page)
      .filter(spot => spot.place is :cell(_) or not blanks.has(spot.marked.text))
      .map(spot => (spot.place, Set.of(cells_under(table, spot.place))))
      .filter(((_, under)) => cells.has_all(under))
      .sorted_by(((place, _)) => turn_of(place))

    chosen = cells.filter_map(cell => accurate.first_where(((_, under)) => under.has(cell))?.0)
    marked = spots(page).filter(spot => spot.marked.markers.has(footnote.marker))
    expect Set.of(marked.map(spot => spot.place)) == Set.of(chosen)
  }
}

// Lists the symbols that a reader sees nowhere in the table's own text.
fn free_symbols(pages: [Page]) -> List<Text> {
  texts = pages.flat_map(page => [page.corner] + spots(page).map(spot => spot.marked.text))
  all: List<Text> = ["*", "†", "‡", "§", "‖", "¶"]
  all.filter(symbol => not texts.any(text => text.contains(symbol)))
}

// Lists the letters that are no note's own. No test here needs more than z.
fn free_letters(notes: [Note]) -> List<Text> {
  own = notes.filter_map(note => own_letter(notes, note.text))
  "abcdefghijklmnopqrstuvwxyz".chars.map(char => "{char}").filter(letter => not own.has(letter))
}

fn expect_markers_in_order(notes: [Note], pages: [Page], styles: [Style]) {
  free = free_symbols(pages)
  var seen = Map<Marker, Text>(), handed_out = List<Marker>(), follows_number = Set<Marker>()
  for page in pages {
    for spot in spots(page) {
      expect Set.of(spot.marked.markers).size == spot.marked.markers.size
      for marker in spot.marked.markers {
        if not seen.has(marker) {
          seen[marker] = explanation(page, marker)
          if own_letter(notes, seen[marker]) is some(letter) {
            expect marker.text() == letter
          } else {
            earlier = handed_out.count(other => other.style == marker.style)
            expect marker.text() == match marker.style {
              :numbers => "{earlier + 1}"
              :letters => free_letters(notes)[earlier]
              :symbols => free[earlier % free.size].repeat(earlier / free.size + 1)
            }

            handed_out.push(marker)
          }
        }

        expect seen[marker] == explanation(page, marker)
        if numbers.has(spot.last_text) { follows_number.add(marker) }
      }
    }

    shown = spots(page).flat_map(spot => spot.marked.markers)
    expect page.footnotes.all(footnote => shown.has(footnote.marker))
  }

  expect Set.of(seen.values().map(text => unspaced(text))).size == seen.size
  for marker in handed_out {
    safe = styles.filter(style => match style {
      :numbers => not follows_number.has(marker)
      :letters => true
      :symbols => not free.is_empty()
    })

    expect safe.first() == marker.style
  }
}

// The notes that start at each place are numbered in the order that the caller first used them,
// unless they have their own letters.
fn expect_ties_in_callers_order(notes: [Note], pages: [Page]) {
  var seen = Set<Marker>()
  for page in pages {
    for spot in spots(page) {
      starting = spot.marked.markers.filter(
        marker => not seen.has(marker) and own_letter(notes, explanation(page, marker)) is none
      )
      seen.extend(starting)
      for style in Style.all {
        positions = starting
          .filter(marker => marker.style == style)
          .filter_map(
            marker => notes.find_where(
              note => is_same_note(note.text, explanation(page, marker))
                and not note.cells.is_empty()
            )
          )
        expect positions.is_sorted()
      }
    }
  }
}

fn expect_first_spelling(notes: [Note], page: Page) {
  for footnote in page.footnotes {
    twins =
      notes.filter(note => is_same_note(note.text, footnote.text) and not note.cells.is_empty())
    expect footnote.text == twins[0].text
  }
}

// Numbers come first, then letters, then symbols.
fn expect_lookup_order(page: Page) {
  for markers in spots(page).map(spot => spot.marked.markers)
      + [page.footnotes.map(note => note.marker)] {
    expect markers == [Style.numbers, :letters, :symbols].flat_map(
      style => markers.filter(marker => marker.style == style).sorted_by(marker => marker.ordinal)
    )
  }
}

fn expect_same_table(table: Table, page_breaks: [Int], pages: [Page]) {
  var rows = List<Row>()
  for page in pages {
    expect page.title.text == table.title and page.corner == table.corner
    expect page.headings.map(heading => heading.text) == table.columns.map(column => column.heading)
    expect page.alignments == table.columns.map(column => column.align)
    expect page.first_row == rows.size and (not page.rows.is_empty() or pages.size == 1)
    for offset, row in page.rows {
      expect (offset == 0) == (rows.is_empty() or page_breaks.has(rows.size))
      rows.push(Row { heading: row.heading.text, cells: row.cells.map(cell => cell.text) })
    }
  }

  expect rows == table.rows
}

// The page has `count` of the table's columns or rows, from `start` on.
fn expect_under_own_groups(groups: [Group], shown: [MarkedGroup], start: Int, count: Int) {
  for offset in 0..count {
    own = groups.filter(group => group.first <= start + offset <= group.last)
    above = shown.filter(group => group.on_page.first <= offset <= group.on_page.last)
    expect own == above.map(group => Group {
      heading: group.heading.text,
      first: group.in_table.first,
      last: group.in_table.last,
    })
  }

  expect shown.map(group => group.on_page.first).is_sorted()
  expect Set.of(shown.map(group => group.in_table)).size == shown.size
  for group in shown {
    expect 0 <= group.on_page.first <= group.on_page.last < count
    expect group.is_continued == (group.in_table.first < start)
  }
}

fn expect_every_rule(table: Table, notes: [Note], page_breaks: [Int], styles: [Style]) {
  pages = annotate(table, notes, page_breaks, styles)
  expect_same_table(table, page_breaks, pages)
  expect_markers_in_order(notes, pages, styles)
  expect_ties_in_callers_order(notes, pages)
  expect_first_accurate_places(table, notes, annotate(table, notes, [], styles)[0])
  for page in pages {
    expect_under_own_groups(table.column_groups, page.column_groups, 0, page.headings.size)
    expect_under_own_groups(table.row_groups, page.row_groups, page.first_row, page.rows.size)
    expect_lookup_order(page)
    expect_first_spelling(notes, page)
    expect_exact_cover(table, notes, page)
    expect_widest(table, notes, page)
  }
}

const gaps: List<Text> = [" ", "  ", "\t", "\u{a0}", "\r\n "]
const ends: List<Text> = ["", "", " ", "\n\u{a0}"]

fn respaced(note: Note) -> Note {
  Note {
    ..note,
    text: sim.one_of(ends) + note.text.replace(" ", sim.one_of(gaps)) + sim.one_of(ends),
  }
}

test "the rules hold for random tables, notes, breaks and styles" (preferred: List<Style>) {
  table = random_table()
  notes = List.filled_by(Sim.below(7), _ => respaced(random_note(table)))
  expect_every_rule(table, notes, random_breaks(table), preferred + [:letters])
}

test "the rules hold for random tables that have groups" (preferred: List<Style>) {
  table = with_random_groups(random_table())
  notes = List.filled_by(Sim.below(7), _ => respaced(random_note(table)))
  expect_every_rule(table, notes, random_breaks(table), preferred + [:letters])
}

test "the rules hold for random notes that have their own letters" (preferred: List<Style>) {
  table = with_random_groups(random_table())
  notes = with_random_letters(List.filled_by(Sim.below(9), _ => random_note(table))).map(respaced)
  expect_every_rule(table, notes, random_breaks(table), preferred + [:letters])
}

fn notes_by_place(page: Page) -> List<Set<Text>> {
  spots(page).map(spot => Set.of(spot.marked.markers.map(marker => explanation(page, marker))))
}

test "giving notes letters moves no note" (_run: u8) {
  table = with_random_groups(random_table())
  plain = List.filled_by(Sim.below(9), _ => random_note(table))
  page_breaks = random_breaks(table)
  expect annotate(table, with_random_letters(plain), page_breaks).map(notes_by_place)
    == annotate(table, plain, page_breaks).map(notes_by_place)
}

fn is_marked_after_number(page: Page, text: Str, place: Place) -> Bool {
  spots(page).any(
    spot => spot.place == place
      and numbers.has(spot.last_text)
      and spot.marked.markers.any(marker => explanation(page, marker) == text)
  )
}

test "numbers alone are refused only where a second style would have been used" (_run: u8) {
  table = random_table()
  notes = List.filled_by(Sim.below(3), _ => random_note(table))
  pages = annotate(table, notes, [], [:numbers, :letters])
  if pages[0].footnotes.all(footnote => footnote.marker.style == :numbers) {
    expect annotate(table, notes, [], [:numbers]) == pages
  } else {
    expect annotate(table, notes, [], [:numbers]) fails :would_be_exponent(_, _)
    _ = annotate(table, notes, [], [:numbers]) catch :would_be_exponent(text, place) {
      expect is_marked_after_number(pages[0], text, place)
    }
  }
}

// The notes that lack a style are those that would be handed a letter as a last resort.
test "whatever the styles, a refusal names the first note in reading order that lacks one" (
  _run: u8,
) {
  table = with_random_groups(random_table())
  notes = with_random_letters(List.filled_by(Sim.below(6), _ => random_note(table)))
  styles = Style.all.filter(style => style != :letters and Sim.below(2) == 0)
  page = annotate(table, notes, [], styles + [:letters])[0]
  lacking = spots(page)
    .flat_map(spot => spot.marked.markers)
    .filter(marker => marker.style == :letters)
    .map(marker => explanation(page, marker))
    .first_where(text => own_letter(notes, text) is none)

  refusal = refusal_of(() => annotate(table, notes, [], styles))?.text()
  if lacking is some(text) {
    expect refusal is some(words) and words.starts_with("the note \"{text}\" needs ")
  } else {
    expect refusal is none
  }
}

test "the rules hold for every set of cells in a table of three by three" {
  table = Table {
    title: each("", "word"),
    columns: [
      Column { heading: "word" },
      Column { heading: each("", "12") },
      Column { heading: "word" },
    ],
    rows: List.filled(3, Row { heading: "word", cells: ["word", "12", ""] }),
  }

  for bits in 0..512 {
    cells = table.all_cells().filter(cell => ((bits >> (cell.row * 3 + cell.column)) & 1) == 1)
    expect_every_rule(table, [Note { text: "note", cells }], [1], [:numbers, :symbols])
  }
}

test "the rules hold whichever symbols the table has, and wherever it has them" {
  var table = Table {
    title: "word",
    columns: List.filled(2, Column { heading: "word" }),
    rows: List.filled(2, Row { heading: "word", cells: ["word", "12"] }),
  }

  bits = each(0..64)
  var text = "a"
  for at, symbol in "*†‡§‖¶".char_list() {
    if ((bits >> at) & 1) == 1 { text.add("{symbol}z") }
  }

  match each("title", "corner", "column's heading", "row's heading", "cell") {
    "title" => table.title = text
    "corner" => table.corner = text
    "column's heading" => table.columns[1].heading = text
    "row's heading" => table.rows[1].heading = text
    else => table.rows[1].cells[0] = text
  }

  notes =
    List.filled_by(13, at => Note { text: "note *{at}", cells: [Cell { row: 0, column: at % 2 }] })
  expect_every_rule(table, notes, [1], [:symbols, :numbers, :letters])
}

test "the rules hold for every set of cells in a table of three by three that has groups" {
  table = Table {
    columns: [
      Column { heading: "word" },
      Column { heading: each("", "word") },
      Column { heading: "word" },
    ],
    rows: List.filled(3, Row { heading: "word", cells: ["word", "12", ""] }),
    column_groups: [Group { heading: "12", first: 1, last: 2 }],
    row_groups: [
      Group { heading: "0.05*", first: 2, last: 2 },
      Group { heading: "word", first: 0, last: 1 },
    ],
  }

  for bits in 0..512 {
    cells = table.all_cells().filter(cell => ((bits >> (cell.row * 3 + cell.column)) & 1) == 1)
    expect_every_rule(table, [Note { text: "note", cells }], [1], [:numbers, :symbols])
  }
}
