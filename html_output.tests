import html
import unicode
import ./tests/samples { at, filled_table, note }

test "a page is a table with its headings, and then its notes" {
  prices = Table {
    title: "Prices",
    corner: "Plan",
    columns: [Column { heading: "Cost", align: :right }, Column { heading: "Help" }],
    rows: [
      Row { heading: "Free", cells: ["0", "no"] },
      Row { heading: "Team", cells: ["12", "yes"] },
    ],
  }

  notes = [
    note("In euros.", prices.column_cells(0)),
    note("Yearly.", [at(1, 0)]),
    note("Each.", [at(1, 0)]),
  ]

  expect annotate(prices, notes)[0].to_html().text() == """
    <div class="tablenotes">
    <table>
    <caption>Prices</caption>
    <thead>
    <tr><th scope="col" align="left">Plan</th><th scope="col" align="right">Cost<sup>1</sup></th><th scope="col" align="left">Help</th></tr>
    </thead>
    <tbody>
    <tr><th scope="row" align="left">Free</th><td align="right">0</td><td align="left">no</td></tr>
    <tr><th scope="row" align="left">Team</th><td align="right">12<sup>a,b</sup></td><td align="left">yes</td></tr>
    </tbody>
    </table>
    <div class="tablenotes-notes">
    <p><sup>1</sup> In euros.</p>
    <p><sup>a</sup> Yearly.</p>
    <p><sup>b</sup> Each.</p>
    </div>
    </div>

    """
}

test "a blank title, blank headings and an empty block of notes are left out" {
  bare = Table { columns: [Column { heading: "" }], rows: [Row { cells: ["x"] }] }
  expect annotate(bare, [])[0].to_html().text() == """
    <div class="tablenotes">
    <table>
    <tbody>
    <tr><td align="left">x</td></tr>
    </tbody>
    </table>
    </div>

    """
}

test "groups have their scopes, and borders and a gap that need no style sheet" {
  var plans = filled_table(3, 3)
  plans.column_groups = [Group { heading: "Extras", first: 1, last: 2 }]
  plans.row_groups = [Group { heading: "<b>Small & co", first: 0, last: 1 }]
  expect annotate(plans, [], [1])[1].to_html().text() == """
    <div class="tablenotes">
    <table border="1">
    <caption>Plans</caption>
    <colgroup span="1"></colgroup><colgroup span="1"></colgroup><colgroup span="2"></colgroup>
    <thead>
    <tr><td></td><td colspan="1"></td><th scope="colgroup" colspan="2">Extras</th></tr>
    <tr><th scope="col" align="left"></th><th scope="col" align="left">Feature</th><th scope="col" align="left">Feature</th><th scope="col" align="left">Feature</th></tr>
    </thead>
    <tbody>
    <tr><th scope="rowgroup" colspan="4" align="left">&lt;b&gt;Small &amp; co (continued)</th></tr>
    <tr><th scope="row" align="left">Plan</th><td align="left">yes</td><td align="left">yes</td><td align="left">yes</td></tr>
    </tbody>
    <tbody>
    <tr aria-hidden="true"><td colspan="4">&nbsp;</td></tr>
    <tr><th scope="row" align="left">Plan</th><td align="left">yes</td><td align="left">yes</td><td align="left">yes</td></tr>
    </tbody>
    </table>
    </div>

    """
}

test "a group's heading is escaped and made legible like any other text" (text: Text) {
  var plans = filled_table(1, 1)
  plans.title = "<sup>\u{0}\u{202e}{text}"
  plans.column_groups = [Group { heading: plans.title, first: 0, last: 0 }]
  plans.row_groups = plans.column_groups
  page = annotate(plans, [])[0]
  expect page.to_html().text().count(page.title.to_html().text()) == 3
}

test "no heading over columns spans more of them than a browser allows" {
  var plans = filled_table(1, 2_502)
  plans.column_groups = [Group { heading: "Wide", first: 1_001, last: 2_501 }]
  expect annotate(plans, [])[0]
    .to_html()
    .text()
    .contains(
      `<tr><td></td><td colspan="1000"></td><td colspan="1"></td><th scope="colgroup" colspan="1000">Wide</th><th scope="colgroup" colspan="501">Wide</th></tr>`
    )
}

test "a group of rows is drawn in a table that has no columns" {
  bare = Table {
    columns: [],
    rows: [Row { cells: [] }],
    row_groups: [Group { heading: "Top", first: 0, last: 0 }],
  }

  expect annotate(bare, [])[0].to_html().text().contains(`colspan="1" align="left">Top</th>`)
}

fn html_with_text_everywhere(text: Str) -> Text {
  table = Table {
    title: text,
    corner: text,
    columns: [Column { heading: text }],
    rows: [Row { heading: text, cells: [text] }],
  }

  annotate(table, [note(text, [at(0, 0)])])[0].to_html().text()
}

fn tags_with_text_everywhere(text: Str) -> List<Text> {
  html.tokens(html_with_text_everywhere(text))
    .filter_map(token => if token is :start(tag) { tag.name } else { none })
}

test "no text can add a tag, or forge a marker" (text: Text) {
  expect tags_with_text_everywhere("<sup>1</sup><script>{text}") == tags_with_text_everywhere("x")
}

test "an override of direction can't make the marker 12 read as 21" {
  marked = Marked { text: "abc\u{202e}", markers: [Marker { style: :numbers, ordinal: 12 }] }
  expect marked.to_html().text() == "abc<sup>12</sup>"
}

test "a cell that holds only a NUL doesn't leave its marker beside a number" {
  var plans = filled_table(2, 3)
  plans.rows[0].cells = ["12", "\u{0}", "yes"]
  page = annotate(plans, [note("x", [at(0, 1)])])[0]
  expect page.rows[0].cells[1].to_html().text() == "\u{fffd}<sup>1</sup>"
}

// Unicode has no control characters or marks of direction past this range.
test "no text can hide itself or reverse a marker, and every other character is kept" {
  for code in 0..0x2100 {
    char = Char.of(u32(code)) else panic("these are all characters")
    shown = html.tokens(html_with_text_everywhere("x{char}y"))
      .filter_map(token => if token is :text(run) { run } else { none })
      .join("")

    is_control = unicode.category(char) is :control and not char.is_space()
    if is_control or char == '\u{202e}' {
      expect not shown.chars.has(char)
    } else {
      expect shown.count("x{char}y") == 6
    }
  }
}
