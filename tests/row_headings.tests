// How a row's heading is drawn when it's blank and in a group, or when the caller indented it.
import tablenotes { Column, Group, Note, Page, Row, Table, annotate }

fn produce() -> Page {
  table = Table {
    columns: [Column { heading: "Produce" }],
    rows: ["Apple", "Pear", "Leek", "Kale"].map(name => Row { cells: [name] }),
    row_groups: [
      Group { heading: "Fruit", first: 0, last: 1 },
      Group { heading: "Greens", first: 2, last: 3 },
    ],
  }

  annotate(table, [Note { text: "Imported.", cells: table.row_group_cells(0) }])[0]
}

test "a bar shows that a row with no heading is in a group" {
  expect produce().to_text() == """
         Produce
    ---  -------
    Fruit[1]
      |  Apple
      |  Pear
    Greens
      |  Leek
      |  Kale

    [1]  Imported.

    """
}

test "the bar isn't in the page's data or its HTML" {
  expect produce().rows.all(row => row.heading.text == "" and row.heading.to_text() == "")
  expect produce().to_html().text() == """
    <div class="tablenotes">
    <table border="1">
    <thead>
    <tr><th scope="col" align="left">Produce</th></tr>
    </thead>
    <tbody>
    <tr><th scope="rowgroup" colspan="1" align="left">Fruit<sup>1</sup></th></tr>
    <tr><td align="left">Apple</td></tr>
    <tr><td align="left">Pear</td></tr>
    </tbody>
    <tbody>
    <tr><th scope="rowgroup" colspan="1" align="left">Greens</th></tr>
    <tr><td align="left">Leek</td></tr>
    <tr><td align="left">Kale</td></tr>
    </tbody>
    </table>
    <div class="tablenotes-notes">
    <p><sup>1</sup> Imported.</p>
    </div>
    </div>

    """
}

test "a blank row doesn't look like the end of its group" {
  table = Table {
    columns: [Column { heading: "A" }, Column { heading: "B" }],
    rows: [
      Row { cells: ["1", "2"] },
      Row { cells: ["", ""] },
      Row { cells: ["3", "4"] },
      Row { cells: ["5", "6"] },
    ],
    row_groups: [Group { heading: "Nordic", first: 0, last: 2 }],
  }

  notes = [Note { text: "Revised.", cells: table.row_group_cells(0) }]
  expect annotate(table, notes, [3])[1].to_text() == "A  B\n-  -\n5  6\n"
  expect annotate(table, notes)[0].to_text() == """
         A  B
    ---  -  -
    Nordic[1]
      |  1  2
      |
      |  3  4

         5  6

    [1]  Revised.

    """
}

fn of_which() -> Table {
  Table {
    columns: [Column { heading: "Thousands", align: :right }],
    rows: [
      Row { heading: "Jobless", cells: ["100"] },
      Row { heading: "  Women", cells: ["40"] },
      Row { heading: "\u{a0}\u{a0}\u{a0}\u{a0}under 25", cells: ["10"] },
    ],
  }
}

fn revised(table: Table) -> Page {
  annotate(table, [Note { text: "Revised.", cells: table.row_cells(1) }])[0]
}

test "a row's heading keeps its indent in text" {
  expect revised(of_which()).to_text() == """
                  Thousands
    ------------  ---------
    Jobless             100
      Women[1]           40
        under 25         10

    [1]  Revised.

    """
}

test "a row's heading keeps its indent in HTML" {
  html = revised(of_which()).to_html().text()
  expect html.contains(">\u{a0}\u{a0}Women<sup>1</sup></th>")
  expect html.contains(">\u{a0}\u{a0}\u{a0}\u{a0}under 25</th>")
}

test "a row's indent comes after its group's, and a tab or a cell's space is no indent" {
  var table = of_which()
  table.row_groups = [Group { heading: "Norway", first: 0, last: 2 }]
  table.rows.push(Row { heading: "\tAll", cells: [" 150"] })
  expect revised(table).to_text() == """
                    Thousands
    --------------  ---------
    Norway
      Jobless             100
        Women[1]           40
          under 25         10

    All                   150

    [1]  Revised.

    """
}
