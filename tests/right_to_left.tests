// What a reader sees of the text when a table has a script that runs from right to left.
import sim
import tablenotes { Align, Cell, Column, Group, Note, Page, Row, Table, annotate }
import unicode
import ./random_tables { random_breaks, random_groups, random_note }
import ./viewer { Direction, own_direction, seen, without_marks }

const egypt = "\u{645}\u{635}\u{631}"
const egypt_as_seen = "\u{631}\u{635}\u{645}"

fn local_names() -> Page {
  table = Table {
    corner: "Country",
    columns: [
      Column { heading: "Local name" },
      Column { heading: "Men", align: :right },
      Column { heading: "Women", align: :right },
    ],
    rows: [
      Row { heading: "Norway", cells: ["Norge", "4.2", "3.8"] },
      Row { heading: "Egypt", cells: [egypt, "4.9", "17.8"] },
    ],
  }

  estimated = Note { text: "Estimated.", cells: [Cell { row: 1, column: 2 }], letter: "e" }
  annotate(table, [estimated])[0]
}

fn seen_lines(page: Page, direction: Direction) -> List<Text> {
  page.to_text().lines().map(line => seen(line, direction))
}

test "an Arabic name moves no figure and no marker in a left-to-right page" {
  expect seen_lines(local_names(), :left_to_right)[..4] == [
    "Country  Local name  Men  Women",
    "-------  ----------  ---  --------",
    "Norway   Norge       4.2    3.8",
    "Egypt    {egypt_as_seen}         4.9   17.8[e]",
  ]
}

test "in a right-to-left page, the columns of every line run from the right" {
  expect seen_lines(local_names(), :right_to_left)[..4].map(line => line.pad_start(34)) == [
    "   Women  Men  Local name  Country",
    "--------  ---  ----------  -------",
    "   3.8    4.2       Norge   Norway",
    "[e]17.8   4.9         {egypt_as_seen}    Egypt",
  ]
}

test "an Arabic name adds nothing to the text but direction marks" {
  expect without_marks(local_names().to_text()) == """
    Country  Local name  Men  Women
    -------  ----------  ---  --------
    Norway   Norge       4.2    3.8
    Egypt    {egypt}         4.9   17.8[e]

    [e]  Estimated.

    """
}

fn men_and_women(men: Str, women: Str) -> Page {
  table = Table {
    columns: [Column { heading: "Men" }, Column { heading: "Women" }],
    rows: [Row { heading: "Egypt", cells: [men, women] }],
  }

  annotate(table, [])[0]
}

test "Arabic digits stay under their own headings" {
  (twelve, thirty_four) = ("\u{661}\u{662}", "\u{663}\u{664}")
  expect seen_lines(men_and_women(twelve, thirty_four), :left_to_right)
    == ["       Men  Women", "-----  ---  -----", "Egypt  {twelve}   {thirty_four}"]
  expect men_and_women("12", "34").to_text()
    == "       Men  Women\n-----  ---  -----\nEgypt  12   34\n"
}

test "a viewer isn't left to guess the direction of a figure beside an Arabic name" {
  expect men_and_women("-3.2", egypt).to_text().contains("\u{2068}\u{200e}-3.2\u{2069}")
}

const english: List<Text> = [
  "word",
  "two words",
  "12",
  "-3.2",
  "5%",
  "(n/a",
  "4 \u{200f}\u{2067}km",
]

const eastern: List<Text> = [
  egypt,
  "\u{5d0}\u{5d1} \u{5d2}",
  "\u{661}\u{662}",
  "\u{6f1}\u{6f2}",
  "\u{5d0} 2024)",
  "in {egypt}",
  "\u{202e}\u{2069}{egypt}\u{2066} 5",
]

fn mixed_text(rarity: Int) -> Text {
  if Sim.below(rarity) == 0 { sim.one_of(eastern) } else { sim.one_of(english) }
}

// Some tables have just one text that runs from right to left, which may be anywhere.
fn mixed_table() -> Table {
  (width, height, rarity) = (1 + Sim.below(4), 1 + Sim.below(4), sim.one_of([2, 20]))
  Table {
    title: text_or_blank(rarity),
    corner: text_or_blank(rarity),
    columns: List.filled_by(width, _ => Column {
      heading: text_or_blank(rarity),
      align: sim.one_of(Align.all),
    }),
    rows: List.filled_by(height, _ => Row {
      heading: " ".repeat(Sim.below(3)) + text_or_blank(rarity),
      cells: List.filled_by(width, _ => text_or_blank(rarity)),
    }),
    column_groups: random_groups(width)
      .map(group => Group { ..group, heading: mixed_text(rarity) }),
    row_groups: random_groups(height).map(group => Group { ..group, heading: mixed_text(rarity) }),
  }
}

fn text_or_blank(rarity: Int) -> Text {
  if Sim.below(4) == 0 { "" } else { mixed_text(rarity) }
}

// Cuts a line into its texts, its lists of markers, any "(continued)", and the gaps between them.
fn pieces_of(line: Str) -> List<Text> {
  without_marks(line)
    .replace("[", "\n[")
    .replace(" (continued)", "\n (continued)")
    .replace("  ", "\n  ")
    .split('\n')
    .list()
    .flat_map(piece => {
      (gap, rest) = unicode.split_prefix_where(piece, char => char == ' ')
      [Text(gap), Text(rest)]
    })
}

// Each piece looks as it would alone, and they follow one another in the page's direction.
fn expect_seen_in_order(line: Str, page: Direction) {
  var pieces = pieces_of(line).map(piece => seen(piece, own_direction(piece) else :left_to_right))
  if page == :right_to_left { pieces.reverse() }
  expect seen(line, page) == pieces.join("")

  // A viewer that guesses each line's direction would turn some lines and not others.
  expect own_direction(line) is none
}

// Replaces each Hebrew or Arabic character with a letter or a digit that's as wide.
fn in_latin(text: Str) -> Text {
  var latin = ""
  for char in text.chars {
    is_eastern = unicode.script(char) is :hebrew | :arabic
    latin.push_char(if not is_eastern { char } else if unicode.is_digit(char) { '0' } else { 'x' })
  }

  latin
}

fn table_in_latin(table: Table) -> Table {
  Table {
    title: in_latin(table.title),
    corner: in_latin(table.corner),
    columns: table.columns.map(column => Column { ..column, heading: in_latin(column.heading) }),
    rows: table.rows.map(row => Row {
      heading: in_latin(row.heading),
      cells: row.cells.map(cell => in_latin(cell)),
    }),
    column_groups: table.column_groups.map(group => Group {
      ..group,
      heading: in_latin(group.heading),
    }),
    row_groups: table.row_groups.map(group => Group { ..group, heading: in_latin(group.heading) }),
  }
}

// The other tests of drawing show that a table in Latin script is written in the right order.
test "every text and marker of a random page is seen where it's written" (_run: u8) {
  table = mixed_table()
  notes = List.filled_by(Sim.below(5), _ => random_note(table))
  page_breaks = random_breaks(table)
  latin_pages = annotate(table_in_latin(table), notes, page_breaks)
  for at, page in annotate(table, notes, page_breaks) {
    text = page.to_text()
    expect in_latin(without_marks(text)) == latin_pages[at].to_text()
    if in_latin(text) == text {
      expect without_marks(text) == text
    } else {
      for line in text.trim_suffix(page.notes_text()).lines() {
        for direction in Direction.all { expect_seen_in_order(line, direction) }
      }
    }
  }
}

test "HTML, the block of notes and a text that's drawn alone get no direction marks" {
  groups = [Group { heading: egypt, first: 0, last: 1 }]
  table = Table {
    title: egypt,
    columns: List.filled(2, Column { heading: egypt }),
    rows: List.filled(2, Row { heading: egypt, cells: [egypt, egypt] }),
    row_groups: groups,
  }

  page = annotate(table, [Note { text: egypt, cells: table.row_cells(1)[..1] }], [1])[1]
  expect page.to_text().ends_with("\n\n[1]  {egypt}\n") and page.notes_text() == "[1]  {egypt}\n"
  expect page.rows[0].cells[0].to_text() == "{egypt}[1]"
  expect page.row_groups[0].to_text() == "{egypt} (continued)"
  expect without_marks(page.to_html().text()) == page.to_html().text()
}

fn has_marks(page: Page) -> Bool { without_marks(page.to_text()) != page.to_text() }

test "a note's script, and the caller's own marks, don't give a page direction marks" {
  table = Table {
    columns: [Column { heading: "Men" }],
    rows: [Row { cells: ["\u{61c}12\u{200f}\u{2067}\u{202b}\u{feff}"] }],
  }

  expect not has_marks(annotate(table, [Note { text: egypt, cells: table.all_cells() }])[0])
}

test "direction marks go page by page" {
  table = Table {
    columns: [Column { heading: "Men" }],
    rows: [Row { heading: "Norway", cells: ["4.2"] }, Row { heading: egypt, cells: ["4.9"] }],
  }

  pages = annotate(table, [], [1])
  expect not has_marks(pages[0])
  expect pages[1].to_text() == """
         \u{2068}\u{200e}Men\u{2069}
    ---  ---
    \u{2068}{egypt}\u{2069}  \u{2068}\u{200e}4.9\u{2069}

    """
}

const right_to_left_scripts = """
  Adlm Arab Armi Avst Chrs Cprt Elym Gara Hatr Hebr Hung Khar Lydi Mand Mani Mend Merc Mero Narb Nbat
  Nkoo Orkh Ougr Palm Phli Phlp Phnx Prti Rohg Samr Sarb Sidt Sogd Sogo Syrc Thaa Yezi
  """

test "any character of a right-to-left script gives a page direction marks, and no other script does" {
  var others = ""
  for code in 0..0x2_0000 {
    char = Char.of(u32(code)) else continue
    script = unicode.script(char)
    if script is :common | :inherited | :unknown or char.is_unsafe_to_print() { continue }

    if right_to_left_scripts.contains(script.label) {
      expect has_marks(men_and_women("{char}", "34"))
    } else {
      others.push_char(char)
    }
  }

  expect not has_marks(men_and_women(others, "34"))

  // Several scripts share these signs and numerals, which run from right to left too.
  for char in "\u{605}\u{61b}\u{61f}\u{640}\u{6dd}\u{8e2}\u{1ec71}\u{1ed01}".chars {
    expect has_marks(men_and_women("{char}", "34"))
  }
}

test "direction marks take no width, whatever text they're around" (text: Text) {
  page = men_and_women("{text}\u{200d}\u{1f469}", "\u{fe0f}\u{1f3fd}{text}")
  var titled = copy page
  titled.title.text = egypt
  expect without_marks(titled.to_text()) == "{egypt}\n{without_marks(page.to_text())}"
}
