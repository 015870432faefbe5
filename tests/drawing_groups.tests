// Finds each cell in a drawn page as a reader would, and expects to see it under just its own
// groups. It shares no logic with the code that draws them.
import html
import sim
import tablenotes { Align, Cell, Column, Group, MarkedGroup, Page, Row, Table, annotate }
import ./random_tables { blanks, random_breaks, random_groups, random_note }

// A cell as it's seen, with the headings of its groups. A group that it doesn't have is empty.
data Sighting { cell: Text, column_group: Text, row_group: Text }

fn padded(name: Str) -> Text { name + "x".repeat(sim.one_of([0, 1, 4, 20])) }

fn named_groups(count: Int) -> List<Group> {
  random_groups(count).map(group => Group { ..group, heading: padded("G{group.first}") })
}

// Cells start with "@" and groups' headings with "G", so that they can be found, and no text has a
// space.
fn searchable_table() -> Table {
  (width, height) = (1 + Sim.below(5), 1 + Sim.below(6))
  headings: List<Text> = if Sim.below(3) == 0 { [""] } else { ["", "heading"] }
  Table {
    corner: sim.one_of(headings),
    columns: List.filled_by(width, _ => Column {
      heading: sim.one_of(headings),
      align: sim.one_of(Align.all),
    }),
    rows: List.filled_by(height, row => Row {
      heading: sim.one_of(headings),
      cells: List.filled_by(width, column => padded("@{row}.{column}")),
    }),
    column_groups: named_groups(width),
    row_groups: named_groups(height),
  }
}

// Which group it is comes from the table, and only its markers from the page.
fn expected_heading(groups: [Group], shown: [MarkedGroup], line: Int, start: Int) -> Text {
  own = groups.first_where(group => group.first <= line <= group.last) else return ""
  [marked] =
    shown.filter(group => group.heading.text == own.heading) else panic("a page has a group once")
  marked.heading.to_text() + if own.first < start { " (continued)" } else { "" }
}

fn expected_sightings(table: Table, page: Page) -> List<Sighting> {
  var sightings = List<Sighting>()
  for offset, row in page.rows {
    for column, cell in row.cells {
      sightings.push(Sighting {
        cell: cell.to_text(),
        column_group: expected_heading(table.column_groups, page.column_groups, column, 0),
        row_group: expected_heading(
          table.row_groups,
          page.row_groups,
          page.first_row + offset,
          page.first_row,
        ),
      })
    }
  }

  sightings
}

data Word { text: Text, start: Int, end: Int }

fn words_in(line: Str) -> List<Word> {
  var words = List<Word>(), start = 0
  for text in line.split(' ') {
    if text != "" { words.push(Word { text, start, end: start + text.size }) }
    start += text.size + 1
  }

  words
}

// Each heading is given the width of the dashes under it.
fn read_column_groups(headings: Str, dashes: Str) -> List<Word> {
  var groups = words_in(headings)
  expect groups.size == words_in(dashes).size
  for at, rule in words_in(dashes) {
    expect rule.text.trim_chars("-") == ""
      and groups[at].start == rule.start
      and groups[at].end <= rule.end
    groups[at].end = rule.end
  }

  groups
}

fn sightings_in_text(source: Str, has_column_groups: Bool) -> List<Sighting> {
  var lines = source.lines()
  above = if has_column_groups { read_column_groups(lines.remove(0), lines.remove(0)) } else { [] }
  var sightings = List<Sighting>(), row_group = ""
  for line in lines {
    if line == "" or line.starts_with("G") { row_group = line }
    for word in words_in(line) {
      if word.text.starts_with("heading") and line.contains("@") {
        expect word.start == if row_group == "" { 0 } else { 2 }
      }

      if not word.text.starts_with("@") { continue }

      touching = above.filter(group => group.start < word.end and word.start < group.end)
      expect touching.all(group => group.start <= word.start and word.end <= group.end)
      column_group = touching.map(group => group.text).join(" ")
      sightings.push(Sighting { cell: word.text, column_group, row_group })
    }
  }

  sightings
}

// Puts markers in brackets, as the text has them, and expects every row to be equally wide.
fn sightings_in_html(source: Str) -> List<Sighting> {
  var sightings = List<Sighting>(), widths = Set<Int>(), colgroups = List<(Int, Int)>()
  var above = Map<Int, Text>(), row_group = "", body_heading = "", x = 0
  var text = "", scope = "", span = 1, is_first_in_body = false
  for token in html.tokens(source) {
    match token {
      :start(tag) if tag.name == "colgroup" => {
        start = colgroups.sum(colgroup => colgroup.1)
        colgroups.push((start, tag.get("span")?.to_int() else panic("a colgroup has a span")))
      }
      :start(tag) if tag.name is "th" | "td" => {
        text = ""
        scope = tag.get("scope") else ""
        span = (tag.get("colspan") else "1").to_int() else panic("a span is a number")
      }
      :start(tag) if tag.name == "tbody" => {
        body_heading = ""
        is_first_in_body = true
      }
      :start(tag) if tag.name == "sup" => text.add("[")
      :end("sup") => text.add("]")
      :text(run) => text.add(run)
      :end("th" | "td") => {
        expect text.starts_with("G") == (scope is "colgroup" | "rowgroup")
        if scope == "colgroup" {
          expect colgroups.has((x, span))
          for column in x..x + span { above[column] = text }
        } else if scope == "rowgroup" {
          expect is_first_in_body and x == 0
          row_group = text
          body_heading = text
        } else if text == "\u{a0}" {
          row_group = ""
        } else if text.starts_with("@") {
          // The eye goes by the last heading or gap, and a screen reader by the body.
          expect row_group == body_heading
          sightings.push(Sighting { cell: text, column_group: above.get(x) else "", row_group })
        }

        x += span
      }
      :end("tr") => {
        widths.add(replace(edit x, 0))
        is_first_in_body = false
      }
      else => {}
    }
  }

  if not colgroups.is_empty() { widths.add(colgroups.sum(colgroup => colgroup.1)) }
  expect widths.size == 1
  sightings
}

test "each cell of a random page is seen under just its own groups" (_run: u8) {
  table = searchable_table()
  notes = List.filled_by(Sim.below(5), _ => random_note(table))
  for page in annotate(table, notes, random_breaks(table)) {
    expected = expected_sightings(table, page)
    expect sightings_in_text(page.to_text(), not table.column_groups.is_empty()) == expected
    expect sightings_in_html(page.to_html().text()) == expected
  }
}

// Returns each row's group, counting from 0, by the layout alone. A group's heading is the only
// line that starts at the edge and has no gap, and its rows are the indented lines that follow it.
fn groups_by_layout(lines: [Str]) -> List<Int?> {
  var rows = List<Int?>(), group: Int? = none, count = 0
  for line in lines {
    if line != "" and not line.contains("  ") {
      group = count
      count += 1
    } else if line == "" and group is not none {
      group = none
    } else {
      expect group is none or (line.starts_with("  ") and line[2] != ' ')
      rows.push(group)
    }
  }

  rows
}

// A heading with only blank cells after it is drawn just as a group's is, so a row that has a
// heading has cells too.
fn faceless_row(width: Int) -> Row {
  if Sim.below(4) == 0 {
    return Row { heading: "word", cells: List.filled(width, Text("word")) }
  }

  Row {
    heading: sim.one_of(blanks),
    cells: List.filled_by(width, _ => sim.one_of(blanks + ["word"])),
  }
}

// Every text is the same word or is blank, so no text says what it is.
fn faceless_table() -> Table {
  (width, height) = (1 + Sim.below(2), 1 + Sim.below(6))
  Table {
    columns: List.filled(width, Column { heading: "word" }),
    rows: List.filled_by(height, _ => faceless_row(width)),
    row_groups: random_groups(height).map(group => Group { ..group, heading: "word" }),
  }
}

test "the text shows just which rows each group covers, whatever is blank" (_run: u8) {
  table = faceless_table()
  for page in annotate(table, [], random_breaks(table)) {
    if page.row_groups.is_empty() { continue }

    expect groups_by_layout(page.to_text().lines()[2..]) == List.filled_by(
      page.rows.size,
      row => page.row_groups.find_where(group => group.on_page.first <= row <= group.on_page.last),
    )
  }
}
