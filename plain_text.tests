import ./tests/samples { at, filled_table, note }
import ./tests/viewer { without_marks }

test "figures line up, whatever markers they have" {
  harvest = Table {
    title: "Harvest",
    corner: "Crop",
    columns: [Column { heading: "2024", align: :right }, Column { heading: "Trend" }],
    rows: [
      Row { heading: "Wheat", cells: ["1,204", "up"] },
      Row { heading: "大麦", cells: ["98", "down"] },
      Row { heading: "Rye", cells: ["7", ""] },
    ],
  }

  notes = [
    note("In tonnes.", harvest.all_cells()),
    note("Revised.", [at(1, 0), at(2, 0)]),
    note("Estimate.", [at(1, 0), at(0, 1)]),
  ]

  expect annotate(harvest, notes)[0].to_text() == """
    Harvest[1]
    Crop    2024       Trend
    -----  ----------  -----
    Wheat  1,204       up[a]
    大麦      98[a,b]  down
    Rye        7[b]

    [1]  In tonnes.
    [a]  Estimate.
    [b]  Revised.

    """
}

test "a blank title, blank headings and an empty block of notes take no room" {
  bare = Table {
    columns: [Column { heading: "" }, Column { heading: "" }],
    rows: [Row { cells: ["x", "y"] }],
  }

  page = annotate(bare, [])[0]
  expect page.to_text() == "x  y\n" and page.notes_text() == ""
  expect annotate(Table { columns: [], rows: [] }, [])[0].to_text() == ""
}

test "line breaks and control characters can't disturb the table" {
  var plans = filled_table(2, 2)
  plans.rows[0].cells[0] = " two\r\nlines\u{1b}[8m\u{202e} "
  page = annotate(plans, [note("one\n[2] two", [at(0, 0)])])[0]
  expect page.rows[0].cells[0].to_text() == "two lines\u{fffd}[8m[a]"
  expect page.notes_text() == "[a]  one [2] two\n"
}

test "any text leaves a line for each row, and keeps its marker" (text: Text, align: Align) {
  var plans = filled_table(2, 2)
  plans.columns[1].align = align
  plans.rows[0].cells[1] = text
  lines = annotate(plans, [note("x{text}", [at(0, 1)])], [], [:letters])[0].to_text().lines()
  expect lines.size == 7
    and without_marks(lines[3]).ends_with("[a]")
    and lines[6].starts_with("[a]  x")
}

test "a direction mark beside a space doesn't push a figure out of line" {
  prices = Table {
    columns: [Column { heading: "", align: :right }],
    rows: [Row { cells: ["12 \u{200f}"] }, Row { cells: ["34"] }, Row { cells: ["5 \u{200e} 6"] }],
  }

  expect annotate(prices, [])[0].to_text() == " 12\n 34\n5 6\n"
}

test "whatever is between and around two words, a reader sees one space at most" {
  gaps = ["", " ", "\n", "\u{a0}", "\u{200b}", "\u{200f}", "\u{2069}", "\u{feff}"]
  for first in gaps {
    for second in gaps {
      for third in gaps {
        gap = first + second + third
        drawn = Marked { text: "{gap}a{gap}b{gap}", markers: [] }.to_text()
        seen = drawn.chars.filter(char => not unicode.is_default_ignorable(char))
        expect seen
          == if gap.chars.any(char => char.is_space()) { ['a', ' ', 'b'] } else { ['a', 'b'] }
      }
    }
  }
}

test "a long heading widens its group's last column, which keeps its alignment" {
  var plans = filled_table(1, 4)
  for edit column in plans.columns { column = Column { heading: "ab", align: :right } }
  plans.columns[3].align = :left
  plans.column_groups = [
    Group { heading: "大麦 and\nwheat", first: 1, last: 2 },
    Group { heading: "Others", first: 3, last: 3 },
  ]

  expect annotate(plans, [])[0].to_text() == """
    Plans
               大麦 and wheat  Others
               --------------  ------
           ab   ab         ab  ab
    ----  ---  ---  ---------  ------
    Plan  yes  yes        yes  yes

    """
}

test "a group of rows widens no column, and only a row after it is set apart" {
  var plans = filled_table(4, 1)
  plans.row_groups = [Group { heading: "Plans for larger teams", first: 1, last: 1 }]
  expect annotate(plans, [])[0].to_text() == """
    Plans
            Feature
    ------  -------
    Plan    yes
    Plans for larger teams
      Plan  yes

    Plan    yes
    Plan    yes

    """
}

test "groups are drawn even if every other heading is blank" {
  bare = Table {
    columns: List.filled(2, Column { heading: "" }),
    rows: List.filled(2, Row { cells: ["x", "y"] }),
    column_groups: [Group { heading: "Left", first: 0, last: 0 }],
    row_groups: [Group { heading: "Top", first: 0, last: 0 }],
  }

  expect annotate(bare, [])[0].to_text()
    == "     Left\n     ----\nTop\n  |  x     y\n\n     x     y\n"
}

test "a group's last column widens by its own alignment, and not by that of the first" {
  table = Table {
    columns: [
      Column { heading: "A", align: :right },
      Column { heading: "B" },
      Column { heading: "C" },
      Column { heading: "D", align: :right },
    ],
    rows: [Row { heading: "x", cells: ["1", "a", "b", "2"] }],
    column_groups: [
      Group { heading: "Long heading", first: 0, last: 1 },
      Group { heading: "Also long", first: 2, last: 3 },
    ],
  }

  expect annotate(table, [])[0].to_text() == """
       Long heading  Also long
       ------------  ---------
       A  B          C       D
    -  -  ---------  -  ------
    x  1  a          b       2

    """
}
