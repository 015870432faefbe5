// How a row's heading is drawn when it's blank and in a group, or when the caller indented it.
import sim
import tablenotes { Column, Group, Marked, Marker, Note, Page, Row, Table, annotate }
import ./random_tables { random_breaks, random_note, random_table, with_random_groups }
import ./viewer { without_marks }

fn produce() -> Page {
  table = Table {
    columns: [Column { heading: "Produce" }],
    rows: ["Apple", "Pear", "Leek", "Kale"].map(name => Row { cells: [name] }),
    row_groups: [
      Group { heading: "Fruit", first: 0, last: 1 },
      Group { heading: "Greens", first: 2, last: 3 },
    ],
  }

  annotate(table, [Note { text: "Imported.", cells: table.row_group_cells(0) }])[0]
}

test "a bar shows that a row with no heading is in a group" {
  expect produce().to_text() == """
         Produce
    ---  -------
    Fruit[1]
      |  Apple
      |  Pear
    Greens
      |  Leek
      |  Kale

    [1]  Imported.

    """
}

test "the bar isn't in the page's data or its HTML" {
  expect produce().rows.all(row => row.heading.text == "" and row.heading.to_text() == "")
  expect produce().to_html().text() == """
    <div class="tablenotes">
    <table border="1">
    <thead>
    <tr><th scope="col" align="left">Produce</th></tr>
    </thead>
    <tbody>
    <tr><th scope="rowgroup" colspan="1" align="left">Fruit<sup>1</sup></th></tr>
    <tr><td align="left">Apple</td></tr>
    <tr><td align="left">Pear</td></tr>
    </tbody>
    <tbody>
    <tr><th scope="rowgroup" colspan="1" align="left">Greens</th></tr>
    <tr><td align="left">Leek</td></tr>
    <tr><td align="left">Kale</td></tr>
    </tbody>
    </table>
    <div class="tablenotes-notes">
    <p><sup>1</sup> Imported.</p>
    </div>
    </div>

    """
}

test "a blank row doesn't look like the end of its group" {
  table = Table {
    columns: [Column { heading: "A" }, Column { heading: "B" }],
    rows: [
      Row { cells: ["1", "2"] },
      Row { cells: ["", ""] },
      Row { cells: ["3", "4"] },
      Row { cells: ["5", "6"] },
    ],
    row_groups: [Group { heading: "Nordic", first: 0, last: 2 }],
  }

  notes = [Note { text: "Revised.", cells: table.row_group_cells(0) }]
  expect annotate(table, notes, [3])[1].to_text() == "A  B\n-  -\n5  6\n"
  expect annotate(table, notes)[0].to_text() == """
         A  B
    ---  -  -
    Nordic[1]
      |  1  2
      |
      |  3  4

         5  6

    [1]  Revised.

    """
}

fn of_which() -> Table {
  Table {
    columns: [Column { heading: "Thousands", align: :right }],
    rows: [
      Row { heading: "Jobless", cells: ["100"] },
      Row { heading: "  Women", cells: ["40"] },
      Row { heading: "\u{a0}\u{a0}\u{a0}\u{a0}under 25", cells: ["10"] },
    ],
  }
}

fn revised(table: Table) -> Page {
  annotate(table, [Note { text: "Revised.", cells: table.row_cells(1) }])[0]
}

test "a row's heading keeps its indent in text" {
  expect revised(of_which()).to_text() == """
                  Thousands
    ------------  ---------
    Jobless             100
      Women[1]           40
        under 25         10

    [1]  Revised.

    """
}

test "a row's heading keeps its indent in HTML" {
  html = revised(of_which()).to_html().text()
  expect html.contains(">\u{a0}\u{a0}Women<sup>1</sup></th>")
  expect html.contains(">\u{a0}\u{a0}\u{a0}\u{a0}under 25</th>")
}

test "a row's indent comes after its group's, and a tab or a cell's space is no indent" {
  var table = of_which()
  table.row_groups = [Group { heading: "Norway", first: 0, last: 2 }]
  table.rows.push(Row { heading: "\tAll", cells: [" 150"] })
  expect revised(table).to_text() == """
                    Thousands
    --------------  ---------
    Norway
      Jobless             100
        Women[1]           40
          under 25         10

    All                   150

    [1]  Revised.

    """
}

// None of these starts with a space or a no-break space, so each ends an indent.
const after_indents: List<Text> = [
  "word",
  "two  words ",
  "<b>",
  "\t word",
  "\u{200b} word",
  "\u{2003}word",
  "\u{202e} word",
  "\u{0}",
]

// An underscore can't be lost as a space can, so a table that's indented by those shows what's
// right.
test "every indent of a random table is drawn, and counts towards the width" (_run: u8) {
  var table = with_random_groups(random_table())
  var for_text = copy table, for_html = copy table
  for row in 0..table.rows.size {
    indent = List.filled_by(Sim.below(5), _ => Text(sim.one_of([" ", "\u{a0}"])))
    rest = sim.one_of(after_indents)
    if Sim.below(4) == 0 { continue }

    table.rows[row].heading = indent.join("") + rest
    underscores = "_".repeat(indent.size)
    for_text.rows[row].heading = underscores + Marked { text: rest, markers: [] }.to_text()
    for_html.rows[row].heading = underscores + rest
  }

  notes = List.filled_by(Sim.below(4), _ => random_note(table))
  page_breaks = random_breaks(table)
  for at, page in annotate(table, notes, page_breaks) {
    text = annotate(for_text, notes, page_breaks)[at].to_text()
    expect without_marks(page.to_text()) == without_marks(text).replace("_", " ")
    html = annotate(for_html, notes, page_breaks)[at].to_html().text()
    expect page.to_html().text() == html.replace("_", "\u{a0}")
  }
}

test "a blank heading has no indent" {
  blank = each("      ", "\u{a0}\u{a0}\u{a0}\u{a0}", "    \u{200b}")
  table = Table {
    corner: "C",
    columns: [Column { heading: "A" }],
    rows: List.filled(2, Row { heading: blank, cells: ["1"] }),
    row_groups: [Group { heading: "Top", first: 0, last: 0 }],
  }

  page = annotate(table, [])[0]
  expect page.to_text() == "C    A\n---  -\nTop\n  |  1\n\n     1\n"
  expect page.to_html().text().count(">{blank}</th>") == 2
}

test "only a row's heading has an indent, and only when its page is drawn" {
  groups = [Group { heading: "  x", first: 0, last: 0 }]
  table = Table {
    title: "  x",
    corner: "  x",
    columns: [Column { heading: "  x" }],
    rows: [Row { heading: "  y", cells: ["  x"] }],
    column_groups: groups,
    row_groups: groups,
  }

  page = annotate(table, [])[0]
  expect page.to_text() == "x\n       x\n       -\nx      x\n-----  -\nx\n    y  x\n"
  expect page.to_html().text().count(">  x<") == 6

  heading = page.rows[0].heading
  expect heading.text == "  y" and heading.to_text() == "y" and heading.to_html().text() == "  y"
}

test "a continued group has its rows' indents, bars and markers" {
  table = Table {
    columns: [Column { heading: "Jobs", align: :right }],
    rows: [
      Row { heading: "Denmark", cells: ["100"] },
      Row { heading: "  Women", cells: ["40"] },
      Row { cells: ["7"] },
      Row { heading: "All", cells: ["147"] },
    ],
    row_groups: [Group { heading: "Nordic", first: 0, last: 2 }],
  }

  notes = [
    Note { text: "Revised.", cells: table.row_cells(1), letter: "r" },
    Note { text: "Unallocated.", cells: table.row_cells(2) },
  ]

  expect annotate(table, notes, [1])[1].to_text() == """
                  Jobs
    ------------  -------
    Nordic (continued)
        Women[r]    40
      |              7[a]

    All            147

    [a]  Unallocated.
    [r]  Revised.

    """
}

test "a row of blank cells above indented rows isn't a group, though it looks like one in text" {
  table = Table {
    columns: ["Men", "Women"].map(heading => Column { heading, align: :right }),
    rows: [
      Row { heading: "Nordic", cells: ["", ""] },
      Row { heading: "  Denmark", cells: ["5.1", "5.3"] },
    ],
  }

  page = annotate(table, [Note { text: "Revised.", cells: table.row_cells(0) }])[0]
  expect page.row_groups.is_empty() and not page.to_html().text().contains("border")
  expect page.to_text() == """
               Men  Women
    ---------  ---  -----
    Nordic[1]
      Denmark  5.1    5.3

    [1]  Revised.

    """
}

test "if a caller blanks a page's heading, the bar hides its markers, which keep their room" {
  var page = produce()
  page.rows[0].heading.markers = [Marker { style: :numbers, ordinal: 100 }]
  expect page.to_text().starts_with("       Produce\n-----  -------\nFruit[1]\n  |    Apple\n")
}
