// What a reader sees of the text when a table has a script that runs from right to left.
import tablenotes { Cell, Column, Note, Page, Row, Table, annotate }
import ./viewer { Direction, seen, without_marks }

const egypt = "\u{645}\u{635}\u{631}"
const egypt_as_seen = "\u{631}\u{635}\u{645}"

fn local_names() -> Page {
  table = Table {
    corner: "Country",
    columns: [
      Column { heading: "Local name" },
      Column { heading: "Men", align: :right },
      Column { heading: "Women", align: :right },
    ],
    rows: [
      Row { heading: "Norway", cells: ["Norge", "4.2", "3.8"] },
      Row { heading: "Egypt", cells: [egypt, "4.9", "17.8"] },
    ],
  }

  estimated = Note { text: "Estimated.", cells: [Cell { row: 1, column: 2 }], letter: "e" }
  annotate(table, [estimated])[0]
}

fn seen_lines(page: Page, direction: Direction) -> List<Text> {
  page.to_text().lines().map(line => seen(line, direction))
}

test "an Arabic name moves no figure and no marker in a left-to-right page" {
  expect seen_lines(local_names(), :left_to_right)[..4] == [
    "Country  Local name  Men  Women",
    "-------  ----------  ---  --------",
    "Norway   Norge       4.2    3.8",
    "Egypt    {egypt_as_seen}         4.9   17.8[e]",
  ]
}

test "in a right-to-left page, the columns of every line run from the right" {
  expect seen_lines(local_names(), :right_to_left)[..4].map(line => line.pad_start(34)) == [
    "   Women  Men  Local name  Country",
    "--------  ---  ----------  -------",
    "   3.8    4.2       Norge   Norway",
    "[e]17.8   4.9         {egypt_as_seen}    Egypt",
  ]
}

test "an Arabic name adds nothing to the text but direction marks" {
  expect without_marks(local_names().to_text()) == """
    Country  Local name  Men  Women
    -------  ----------  ---  --------
    Norway   Norge       4.2    3.8
    Egypt    {egypt}         4.9   17.8[e]

    [e]  Estimated.

    """
}

fn men_and_women(men: Str, women: Str) -> Page {
  table = Table {
    columns: [Column { heading: "Men" }, Column { heading: "Women" }],
    rows: [Row { heading: "Egypt", cells: [men, women] }],
  }

  annotate(table, [])[0]
}

test "Arabic digits stay under their own headings" {
  (twelve, thirty_four) = ("\u{661}\u{662}", "\u{663}\u{664}")
  expect seen_lines(men_and_women(twelve, thirty_four), :left_to_right)
    == ["       Men  Women", "-----  ---  -----", "Egypt  {twelve}   {thirty_four}"]
  expect men_and_women("12", "34").to_text()
    == "       Men  Women\n-----  ---  -----\nEgypt  12   34\n"
}
