// Reads the text and the HTML back as a reader would, and expects to find just what the page holds.
// It shares no logic with the code that draws them.
import html
import sim
import tablenotes { Align, Cell, Column, Marked, Note, Page, Row, Style, Table, annotate }
import ./random_tables { blanks, random_breaks, random_note, random_table }
import ./viewer { without_marks }

// A title, a heading, a cell or a footnote, as it's seen.
data Entry { text: Text, markers: List<Text> }

// A title or a line of headings that isn't drawn is an empty list.
data Drawing {
  title: List<Entry> = [],
  headings: List<Entry> = [],
  rows: List<List<Entry>> = [],
  footnotes: List<Entry> = [],
}

fn seen_as(text: Str, markers: [Text]) -> Entry {
  Entry { text: if blanks.has(text) { "" } else { text }, markers }
}

fn entry_for(marked: Marked) -> Entry {
  seen_as(marked.text, marked.markers.map(marker => marker.text()))
}

fn is_visible(entry: Entry) -> Bool { entry.text != "" or not entry.markers.is_empty() }

// Headings may only be left out if there's nothing in them to see, neither a text nor a marker.
fn expected_drawing(page: Page) -> Drawing {
  corner = seen_as(page.corner, [])
  var headings = page.headings.map(entry_for)
  var rows = page.rows.map(row => row.cells.map(entry_for))
  row_headings = page.rows.map(row => entry_for(row.heading))
  if is_visible(corner) or row_headings.any(is_visible) {
    headings.insert(0, corner)
    for at, heading in row_headings { rows[at].insert(0, heading) }
  }

  Drawing {
    title: [entry_for(page.title)].filter(is_visible),
    headings: if headings.any(is_visible) { headings } else { [] },
    rows,
    footnotes: page.footnotes.map(note => seen_as(note.text, [note.marker.text()])),
  }
}

fn split_markers(list: Str) -> List<Text> {
  if list.is_empty() { [] } else { list.split(',').map(marker => Text(marker)) }
}

fn read_html(source: Str) -> Drawing {
  var drawing = Drawing {}, open = List<Text>(), line = List<Entry>(), text = "", markers = ""
  for token in html.tokens(source) {
    match token {
      :start(tag) => {
        // A marker comes after its text, except in a footnote.
        if tag.name == "sup" {
          expect open.last() != "p" or text == ""
        } else {
          text = ""
          markers = ""
        }

        open.push(tag.name)
      }
      :text(run) => if open.last() == "sup" {
        markers.add(run)
      } else {
        expect markers == "" or open.last() == "p" or run == "\n"
        text.add(run)
      }
      :end(name) => {
        expect open.pop() == name
        entry = seen_as(text, split_markers(markers))
        match name {
          "caption" => drawing.title.push(entry)
          "th" | "td" => line.push(entry)
          "tr" if open.last() == "thead" => drawing.headings.append(replace(edit line, []))
          "tr" => drawing.rows.push(replace(edit line, []))
          "p" => drawing.footnotes.push(Entry { ..entry, text: text.trim_start() })
          else => {}
        }
      }
      :comment(_) => panic("a page has no comments")
    }
  }

  expect open.is_empty()
  drawing
}

// Cuts lines into columns wherever a gap of two spaces runs through all of them.
fn cut_at_gaps(lines: [Str]) -> List<List<Text>> {
  grid = lines.map(line => line.char_list())
  width = grid.map(chars => chars.size).max() else 0
  has_ink =
    List.filled_by(width, x => grid.any(chars => chars.get(x) is some(char) and char != ' '))
  grid.map(chars => {
    var pieces = List<Text>()
    for x in 0..width {
      if has_ink[x] and not has_ink[max(x - 2, 0)..x].has(true) { pieces.push("") }
      if not pieces.is_empty() { pieces[pieces.size - 1].push_char(chars.get(x) else ' ') }
    }

    pieces.map(piece => Text(piece.trim()))
  })
}

fn read_entry(piece: Str) -> Entry {
  (text, rest) = piece.cut('[')
  list = rest else return Entry { text, markers: [] }
  Entry { text, markers: split_markers(list.strip_suffix("]") else panic("a marker comes last")) }
}

fn read_footnote(line: Str) -> Entry {
  (start, rest) = line.cut(' ')
  Entry { text: (rest else "").trim_start(), markers: read_entry(start).markers }
}

// A row may be an empty line, so this has to be told how many lines each part takes.
fn read_text(source: Str, has_title: Bool, has_headings: Bool, row_count: Int) -> Drawing {
  lines = source.lines()
  start = if has_title { 1 } else { 0 }
  end = start + row_count + if has_headings { 2 } else { 0 }
  var drawing = Drawing { title: lines[..start].map(read_entry) }
  drawing.rows =
    cut_at_gaps(lines[start..end]).map(pieces => pieces.map(piece => read_entry(piece)))
  if has_headings {
    drawing.headings = drawing.rows.remove(0)
    rules = drawing.rows.remove(0)
    expect rules.all(rule => rule.text != "" and rule.text.trim_chars("-") == "")
  }

  if end < lines.size {
    expect lines[end] == "" and end + 1 < lines.size
    drawing.footnotes = lines[end + 1..].map(read_footnote)
  }

  drawing
}

// In text, a column that has nothing in it is only a wider gap.
fn without_empty_columns(drawing: Drawing) -> Drawing {
  lines = [drawing.headings] + drawing.rows
  kept = lines.map(line => {
    List
      .filled_by(line.size, column => column)
      .filter(column => lines.any(other => other.get(column) is some(entry) and is_visible(entry)))
      .map(column => line[column])
  })

  Drawing { ..drawing, headings: kept[0], rows: kept[1..] }
}

// This looks at the drawing alone, so it would notice a marker that both sides had lost.
fn expect_markers_explained(drawing: Drawing) {
  entries = drawing.title + drawing.headings + drawing.rows.flat_map(row => row)
  explained = drawing.footnotes.flat_map(note => note.markers)
  expect Set.of(entries.flat_map(entry => entry.markers)).keys().sorted() == explained.sorted()
}

fn expect_drawn_faithfully(page: Page) {
  expected = expected_drawing(page)
  in_html = read_html(page.to_html().text())
  expect in_html == expected
  expect_markers_explained(in_html)
  expect read_html(page.notes_html().text()) == Drawing { footnotes: expected.footnotes }

  in_text = read_text(
    without_marks(page.to_text()),
    has_title: not expected.title.is_empty(),
    has_headings: not expected.headings.is_empty(),
    row_count: page.rows.size,
  )
  expect in_text == without_empty_columns(expected)
  expect_markers_explained(in_text)
  expect page.notes_text().lines().map(read_footnote) == expected.footnotes
}

test "random pages read back from their text and their HTML" (preferred: List<Style>) {
  table = random_table()
  notes = List.filled_by(Sim.below(7), _ => random_note(table))
  for page in annotate(table, notes, random_breaks(table), preferred + [:letters]) {
    expect_drawn_faithfully(page)
  }
}

test "every marker is drawn, whichever of the title and the headings are blank" {
  table = Table {
    title: each("", "Title"),
    corner: each("", "Corner"),
    columns: [
      Column { heading: each("", "Left") },
      Column { heading: each("", "Right"), align: :right },
    ],
    rows: [
      Row { heading: each("", "Top"), cells: ["one", "2"] },
      Row { heading: each("", "Bottom"), cells: ["", "four"] },
    ],
  }

  notes = List.filled_by(16, bits => Note {
    text: "note {bits}",
    cells: table.all_cells().filter(cell => ((bits >> (cell.row * 2 + cell.column)) & 1) == 1),
  })

  for page in annotate(table, notes) + annotate(table, notes, [1]) { expect_drawn_faithfully(page) }
}
