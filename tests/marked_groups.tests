// Tables whose notes belong on their groups' headings, and what a reader should see.
import tablenotes { Cell, Column, Group, Note, Row, Span, Table, annotate }
import ./outcomes { marked_texts }
import ./samples { jobless }

fn jobless_notes() -> List<Note> {
  [
    Note { text: "Rounded.", cells: jobless().row_cells(4) },
    Note { text: "Ages 15 to 74.", cells: jobless().row_group_cells(0) },
    Note { text: "Provisional.", cells: jobless().column_group_cells(1) },
  ]
}

test "a note on a group is marked once, in whatever order the groups are listed" {
  var table = jobless()
  if each(false, true) { table.column_groups.reverse() }
  if each(false, true) { table.row_groups.reverse() }
  expect annotate(table, jobless_notes())[0].to_text() == """
    Jobless
               2024        2025[a]
               ----------  ----------
    Country    Men  Women  Men  Women
    ---------  ---  -----  ---  -----
    Nordic[1]
      Denmark  5.1    5.3  4.9    5.0
      Norway   4.2    3.8  4.1    3.7
    Baltic
      Estonia  7.9    7.2  7.5    7.0
      Latvia   8.0    5.8  7.7    5.6

    All[2]     5.4    5.0  5.2    4.8

    [1]  Ages 15 to 74.
    [2]  Rounded.
    [a]  Provisional.

    """
}

test "a group's heading that has a digit can't take a number" {
  expect annotate(jobless(), jobless_notes(), styles: [:numbers]) fails :would_be_exponent(
    "Provisional.",
    :group(:columns, Span { first: 2, last: 3 }),
  )
}

test "a page that starts partway through a group repeats its heading and its markers" {
  pages = annotate(jobless(), jobless_notes(), [1, 4])
  expect pages.map(page => page.to_text()).join("\n") == """
    Jobless
               2024        2025[a]
               ----------  ----------
    Country    Men  Women  Men  Women
    ---------  ---  -----  ---  -----
    Nordic[1]
      Denmark  5.1    5.3  4.9    5.0

    [1]  Ages 15 to 74.
    [a]  Provisional.

    Jobless
               2024        2025[a]
               ----------  ----------
    Country    Men  Women  Men  Women
    ---------  ---  -----  ---  -----
    Nordic[1] (continued)
      Norway   4.2    3.8  4.1    3.7
    Baltic
      Estonia  7.9    7.2  7.5    7.0
      Latvia   8.0    5.8  7.7    5.6

    [1]  Ages 15 to 74.
    [a]  Provisional.

    Jobless
             2024        2025[a]
             ----------  ----------
    Country  Men  Women  Men  Women
    -------  ---  -----  ---  -----
    All[2]   5.4    5.0  5.2    4.8

    [2]  Rounded.
    [a]  Provisional.

    """
}

test "a note on just one page's part of a group isn't on its heading" {
  cells = jobless().row_group_cells(0).filter(cell => cell != Cell { row: 1, column: 3 })
  pages = annotate(jobless(), [Note { text: "Revised.", cells }], [1])
  expect pages.map(marked_texts) == [["Denmark[a]"], ["4.2[a]", "3.8[a]", "4.1[a]"]]
}

test "a note may be on groups of both kinds, and stays on the cells where two cross" {
  table = jobless()
  notes = [
    Note { text: "Revised.", cells: table.column_cells(0) },
    Note { text: "Estimated.", cells: table.column_group_cells(1) + table.row_group_cells(1) },
    Note {
      text: "New survey.",
      cells: table.row_group_cells(0).filter(cell => table.column_group_cells(0).has(cell)),
    },
  ]

  page = annotate(table, notes, styles: [:letters])[0]
  expect marked_texts(page)
    == ["2025[a]", "Baltic[a]", "Men[b]", "5.1[c]", "5.3[c]", "4.2[c]", "3.8[c]"]
  expect page.headings[0].to_text() == "Men[b]"
}

test "a group can stand in for blank headings, and its own symbols aren't markers" {
  plans = Table {
    columns: [Column { heading: "" }, Column { heading: "" }, Column { heading: "Support" }],
    rows: [
      Row { heading: "Solo", cells: ["9", "90", "e-mail"] },
      Row { heading: "Team", cells: ["12", "120", "phone"] },
    ],
    column_groups: [Group { heading: "Price in euros*", first: 0, last: 1 }],
    row_groups: [Group { heading: "Business", first: 1, last: 1 }],
  }

  notes = [
    Note { text: "Draft.", cells: plans.all_cells() },
    Note { text: "Beta.", cells: plans.row_cells(1) },
  ]
  expect annotate(plans, notes, styles: [:symbols])[0].to_text() == """
            Price in euros*[†]
            ------------------
                                Support[†]
    ------  --  --------------  ----------
    Solo    9   90              e-mail
    Business[‡]
      Team  12  120             phone

    [†]  Draft.
    [‡]  Beta.

    """
}

test "a symbol in a group's heading isn't a marker, even on a page without that group" {
  var table = jobless()
  table.row_groups[1].heading = "Baltic*"
  pages = annotate(table, jobless_notes(), [2], [:symbols])
  expect marked_texts(pages[0]) == ["2025[†]", "Nordic[‡]"]
}

test "a note on one of two groups with the same heading isn't on the other" {
  var table = jobless()
  table.row_groups[1].heading = "Nordic"
  page = annotate(table, jobless_notes())[0]
  expect page.row_groups.map(group => group.to_text()) == ["Nordic[1]", "Nordic"]
}

test "a note on a group that has no cells is left out, and the group is still drawn" {
  table = Table {
    title: "Jobless",
    columns: [Column { heading: "Men" }, Column { heading: "Women" }],
    rows: [],
    column_groups: [Group { heading: "2025", first: 0, last: 1 }],
  }

  pages = annotate(table, [Note { text: "Draft.", cells: table.column_group_cells(0) }])
  expect pages.size == 1 and pages[0].footnotes.is_empty()
  expect pages[0].to_text() == """
    Jobless
    2025
    ----------
    Men  Women
    ---  -----

    """
}

test "in HTML, a group's markers are its heading's superscript" {
  var table = jobless()
  table.row_groups[1].heading = "<b>Baltic & co"
  expect annotate(table, jobless_notes())[0].to_html().text() == """
    <div class="tablenotes">
    <table border="1">
    <caption>Jobless</caption>
    <colgroup span="1"></colgroup><colgroup span="2"></colgroup><colgroup span="2"></colgroup>
    <thead>
    <tr><td></td><th scope="colgroup" colspan="2">2024</th><th scope="colgroup" colspan="2">2025<sup>a</sup></th></tr>
    <tr><th scope="col" align="left">Country</th><th scope="col" align="right">Men</th><th scope="col" align="right">Women</th><th scope="col" align="right">Men</th><th scope="col" align="right">Women</th></tr>
    </thead>
    <tbody>
    <tr><th scope="rowgroup" colspan="5" align="left">Nordic<sup>1</sup></th></tr>
    <tr><th scope="row" align="left">Denmark</th><td align="right">5.1</td><td align="right">5.3</td><td align="right">4.9</td><td align="right">5.0</td></tr>
    <tr><th scope="row" align="left">Norway</th><td align="right">4.2</td><td align="right">3.8</td><td align="right">4.1</td><td align="right">3.7</td></tr>
    </tbody>
    <tbody>
    <tr><th scope="rowgroup" colspan="5" align="left">&lt;b&gt;Baltic &amp; co</th></tr>
    <tr><th scope="row" align="left">Estonia</th><td align="right">7.9</td><td align="right">7.2</td><td align="right">7.5</td><td align="right">7.0</td></tr>
    <tr><th scope="row" align="left">Latvia</th><td align="right">8.0</td><td align="right">5.8</td><td align="right">7.7</td><td align="right">5.6</td></tr>
    </tbody>
    <tbody>
    <tr aria-hidden="true"><td colspan="5">&nbsp;</td></tr>
    <tr><th scope="row" align="left">All<sup>2</sup></th><td align="right">5.4</td><td align="right">5.0</td><td align="right">5.2</td><td align="right">4.8</td></tr>
    </tbody>
    </table>
    <div class="tablenotes-notes">
    <p><sup>1</sup> Ages 15 to 74.</p>
    <p><sup>2</sup> Rounded.</p>
    <p><sup>a</sup> Provisional.</p>
    </div>
    </div>

    """
}
