// Tables in which a careless marker would mislead a reader, and what each page should show.
import tablenotes { Cell, Column, Note, Row, Table, annotate }
import ./outcomes { legend, marked_texts }
import ./samples { at, note }

// Each row is its heading and then its cells.
fn table_of(title: Str, headings: [Text], rows: [List<Text>]) -> Table {
  Table {
    title,
    columns: headings.map(heading => Column { heading }),
    rows: rows.map(row => Row { heading: row[0], cells: row[1..] }),
  }
}

test "a measurement takes a letter, however long its unit" {
  cars = table_of(
    "Cars",
    ["Top speed", "Battery"],
    [["Alto", "150 km/h", "40 kWh"], ["Brio", "180 km/h", "60 kWh"]],
  )

  notes = [note("Estimated.", [at(0, 1)]), note("Limited.", [at(1, 0)])]
  page = annotate(cars, notes)[0]
  expect marked_texts(page) == ["40 kWh[a]", "180 km/h[b]"]
  expect legend(page) == ["a Estimated.", "b Limited."]
  expect annotate(cars, notes, styles: [:numbers]) fails :would_be_exponent(
    "Estimated.",
    :cell(Cell { row: 0, column: 1 }),
  )
}

test "a digit anywhere makes a number, even for the blank cell after it, but letters don't" {
  plans = table_of(
    "2024 plans",
    ["Seats", "Extras", "Tier"],
    [["Solo", "5 users", "", "XII"], ["Team", "many", "chat", "top"]],
  )

  notes = [
    Note { text: "Draft.", cells: plans.all_cells() },
    note("None yet.", [at(0, 1)]),
    note("Old name.", [at(0, 2)]),
  ]

  page = annotate(plans, notes)[0]
  expect marked_texts(page) == ["2024 plans[a]", "[b]", "XII[1]"]
  expect legend(page) == ["1 Old name.", "a Draft.", "b None yet."]
}

test "no numeric marker follows a digit, whatever is around it" (before: Text, after: Text) {
  text = "{before}{each("7", "½", "²", "Ⅻ", "٣", "７")}{after}"
  table = table_of(text, [text, "Other"], [[text, "", "word"], ["Other", text, ""]])
  cells = each(
    table.all_cells(),
    table.column_cells(0),
    table.row_cells(0),
    [Cell { row: 0, column: 0 }],
    [Cell { row: 1, column: 0 }],
    [Cell { row: 1, column: 1 }],
  )

  expect legend(annotate(table, [Note { text: "Note.", cells }])[0]) == ["a Note."]
}

fn wages(tenure_effect: Str) -> Table {
  table_of(
    "Wages",
    ["Effect", "Error"],
    [["Age", "0.05", "0.02"], ["Tenure", tenure_effect, "0.09"]],
  )
}

test "a significance star isn't a marker, even on a page that has none" {
  notes = [note("Imputed.", [at(0, 0)]), note("Rounded.", [at(1, 1)])]
  pages = annotate(wages("0.31**"), notes, [1], [:symbols])
  expect pages.map(marked_texts) == [["0.05[†]"], ["0.09[‡]"]]
  expect pages.map(legend) == [["† Imputed."], ["‡ Rounded."]]
  expect pages[0].rows[0].cells[0].to_html().text() == "0.05<sup>†</sup>"
}

test "a star in a note's text can still be a marker" {
  notes = [note(each("Imputed.", "Imputed, see *."), [at(0, 0)]), note("Rounded.", [at(1, 1)])]
  pages = annotate(wages("0.31"), notes, [1], [:symbols])
  expect pages.map(marked_texts) == [["0.05[*]"], ["0.09[†]"]]
}

test "the symbols that the table doesn't have go in order, and are then doubled" {
  var trial = table_of("Trial", ["Dose*", "Result"], [["A", "low", "good"], ["B", "high", "poor"]])
  trial.corner = "Arm†"
  notes = ["E.", "D.", "C.", "B.", "A."].map(text => note(text, [at(0, 0)]))
  page = annotate(trial, notes, styles: [:symbols])[0]
  expect marked_texts(page) == ["low[‡,§,‖,¶,‡‡]"]
  expect legend(page) == ["‡ E.", "§ D.", "‖ C.", "¶ B.", "‡‡ A."]
}

fn trees_with_every_symbol() -> Table {
  table_of("Key * † ‡ § ‖ ¶", ["Size", "Kind"], [["A", "12", "oak"], ["B", "15", "ash"]])
}

test "if the table has every symbol, a note takes the next style that's safe" {
  notes = [note("Guessed.", [at(0, 0)]), note("Local.", [at(0, 1)])]
  page = annotate(trees_with_every_symbol(), notes, styles: [:symbols, :numbers, :letters])[0]
  expect marked_texts(page) == ["12[a]", "oak[1]"]
  expect legend(page) == ["1 Local.", "a Guessed."]
}

test "if the table has every symbol, only a note with no other safe style is refused" {
  trees = trees_with_every_symbol()
  notes = [note("Guessed.", [at(0, 0)]), note("Local.", [at(0, 1)])]
  expect annotate(trees, notes, styles: [:symbols, :numbers]) fails :no_free_symbol(
    "Guessed.",
    some(:cell(Cell { row: 0, column: 0 })),
  )
  expect annotate(trees, notes[1..], styles: [:symbols]) fails :no_free_symbol("Local.", none)
  expect annotate(trees, notes, styles: [:numbers]) fails :would_be_exponent("Guessed.", _)
  expect legend(annotate(trees, notes[1..], styles: [:symbols, :numbers])[0]) == ["1 Local."]
  expect annotate(trees, [], styles: [:symbols])[0].footnotes.is_empty()
}

fn output() -> Table {
  table_of("Output", ["Tonnes", "Grade"], [["North", "12", "good"], ["South", "15", "fair"]])
}

test "notes that differ only in their spacing are one note, written as the first of them is" {
  notes = [
    note("Revised in May. ", [at(1, 0)]),
    note("Revised\u{a0}in\n May.", [at(0, 0)]),
    note("revised in May.", [at(0, 1)]),
  ]

  page = annotate(output(), notes)[0]
  expect marked_texts(page) == ["Tonnes[1]", "good[2]"]
  expect legend(page) == ["1 Revised in May. ", "2 revised in May."]
}

test "a note on no cells gives its twins neither their text nor their turn" {
  notes = [
    Note { text: " Revised.", cells: [] },
    note("Rounded.", [at(0, 1)]),
    note("Revised. ", [at(1, 0)]),
    note("Late.", [at(0, 1)]),
    note("Revised.", [at(0, 1)]),
  ]

  expect legend(annotate(output(), notes, styles: [:letters])[0])
    == ["a Rounded.", "b Revised. ", "c Late."]
}

test "any other difference makes two notes" {
  other =
    each("café noir", "Cafe\u{301} noir", "Café noir\u{200b}", "Café \u{feff} noir", "Cafénoir")
  page = annotate(output(), [note("Café noir", [at(0, 1)]), note(other, [at(1, 1)])])[0]
  expect legend(page) == ["1 Café noir", "2 {other}"]
}

// Unicode has no whitespace past this range.
test "every whitespace character is only spacing, and no other character is" {
  for code in 0..=0x3000 {
    char = Char.of(u32(code)) else panic("these are all characters")
    notes = [note("in May", [at(0, 0)]), note("{char}in{char}{char}May{char}", [at(1, 0)])]
    is_whitespace = code is 9..=13 | 0x20 | 0x85 | 0xa0 | 0x1680 | 0x2000..=0x200a | 0x2028 | 0x2029
      | 0x202f | 0x205f | 0x3000
    expect marked_texts(annotate(output(), notes)[0])
      == if is_whitespace { ["Tonnes[1]"] } else { ["12[a]", "15[b]"] }
  }
}
