// Notes that have letters of their own, and what a reader should see.
import tablenotes { Column, Group, Note, Row, Table, annotate }
import ./outcomes { legend, marked_texts, refusal_of }
import ./samples { at, jobless }

fn nordic() -> Table {
  all = jobless()
  Table {
    ..all,
    rows: [all.rows[0], all.rows[1], all.rows[4]],
    row_groups: [Group { heading: "Nordic", first: 0, last: 1 }],
  }
}

fn nordic_notes() -> List<Note> {
  [
    Note { text: "Provisional.", cells: nordic().column_group_cells(1), letter: "p" },
    Note { text: "Estimated.", cells: [at(0, 1)], letter: "e" },
    Note { text: "Ages 15 to 74.", cells: nordic().row_group_cells(0) },
    Note { text: "New survey.", cells: [at(1, 0)] },
  ]
}

// Lists one note twice, and between them the listings cover the first "Women".
fn estimated_twice() -> List<Note> {
  [
    Note { text: "Estimated.", cells: [at(0, 1)] },
    Note { text: " Estimated. ", cells: [at(1, 1), at(2, 1)], letter: "e" },
  ]
}

test "anything but one of the small letters a to z is refused" {
  letter = each("P", "1", "*", "é", "", "aa", " p", "p\n", "`", "\{", "\u{440}")
  var notes = nordic_notes()
  notes[0].letter = letter
  expect refusal_of(() => annotate(nordic(), notes))?.text()
    == "the note \"Provisional.\" has the letter \"{letter}\", which isn't one of the small letters a to z"
}

test "a malformed letter is refused even if its note is on no cells" {
  notes = [Note { text: "Unused.", cells: [], letter: "U" }]
  expect annotate(nordic(), notes) fails :bad_letter("Unused.", "U")
}

test "a note that's given two different letters is refused" {
  var notes = estimated_twice()
  notes[0].letter = "s"
  expect refusal_of(() => annotate(nordic(), notes))?.text()
    == "the note \"Estimated.\" has two letters, \"s\" and \"e\""

  // A listing with no letter doesn't hide the one before it.
  notes.insert(1, Note { text: "Estimated.", cells: [at(0, 0)] })
  expect annotate(nordic(), notes) fails :two_letters("Estimated.", "s", "e")
}

test "a note is marked with its own letter, and the others don't count on from it" {
  expect annotate(nordic(), nordic_notes()).map(page => page.to_text()).join("") == """
    Jobless
               2024              2025[p]
               ----------------  ----------
    Country    Men     Women     Men  Women
    ---------  ------  --------  ---  -----
    Nordic[1]
      Denmark  5.1       5.3[e]  4.9    5.0
      Norway   4.2[a]    3.8     4.1    3.7

    All        5.4       5.0     5.2    4.8

    [1]  Ages 15 to 74.
    [a]  New survey.
    [e]  Estimated.
    [p]  Provisional.

    """
}

test "a note has its own letter on every page" {
  pages = annotate(nordic(), nordic_notes(), [1])
  expect pages.map(marked_texts)
    == [["2025[p]", "Nordic[1]", "5.3[e]"], ["2025[p]", "Nordic[1]", "4.2[a]"]]
  expect pages.map(legend) == [
    ["1 Ages 15 to 74.", "e Estimated.", "p Provisional."],
    ["1 Ages 15 to 74.", "a New survey.", "p Provisional."],
  ]
}

test "a note that has its own letter needs no style, but the others still do" {
  notes = nordic_notes()
  expect annotate(nordic(), notes, styles: [:numbers]) fails :would_be_exponent("New survey.", _)
  expect marked_texts(annotate(nordic(), notes[..3], styles: [:numbers])[0])
    == ["2025[p]", "Nordic[1]", "5.3[e]"]
  expect marked_texts(annotate(nordic(), notes[..2], styles: [])[0]) == ["2025[p]", "5.3[e]"]
  expect annotate(nordic(), notes[..3], styles: []) fails :no_styles("Ages 15 to 74.")
}

test "a note has its own letter even where a number would be safe" {
  notes = [
    Note { text: "Rounded.", cells: nordic().row_cells(1), letter: "r" },
    Note { text: "Weighted.", cells: nordic().row_cells(2) },
  ]

  page = annotate(nordic(), notes)[0]
  expect marked_texts(page) == ["Norway[r]", "All[1]"]
  expect legend(page) == ["1 Weighted.", "r Rounded."]
}

test "the letters at one place are listed in their usual order" {
  notes = [
    Note { text: "Provisional.", cells: [at(0, 0)], letter: "p" },
    Note { text: "Estimated.", cells: [at(0, 0)], letter: "e" },
    Note { text: "New survey.", cells: [at(0, 0)] },
  ]

  page = annotate(nordic(), notes)[0]
  expect marked_texts(page) == ["5.1[a,e,p]"]
  expect page.to_html().text().contains("5.1<sup>a,e,p</sup>")
}

test "a note that's listed twice can have its letter in either listing, or in both" {
  var notes = estimated_twice()
  (first, second) = each((false, true), (true, false), (true, true))
  if first { notes[0].letter = "e" }
  if not second { notes[1].letter = none }
  page = annotate(nordic(), notes)[0]
  expect marked_texts(page) == ["Women[e]"] and page.headings[1].to_text() == "Women[e]"
  expect legend(page) == ["e Estimated."]
}

test "a note on no cells is left out, and its letter with it" {
  var notes = estimated_twice()
  notes[0] = Note { text: "Estimated.", cells: [], letter: "s" }
  expect marked_texts(annotate(nordic(), notes)[0]) == ["3.8[e]", "5.0[e]"]

  notes[1].letter = none
  expect marked_texts(annotate(nordic(), notes)[0]) == ["3.8[a]", "5.0[a]"]

  unused = Note { text: "Unused.", cells: [], letter: each("a", "p") }
  expect annotate(nordic(), [unused] + nordic_notes()) == annotate(nordic(), nordic_notes())
}

test "the other notes pass over a note's own letter, even if that's on a later page" {
  notes = [
    Note { text: "First.", cells: [at(0, 0)] },
    Note { text: "Second.", cells: [at(0, 1)] },
    Note { text: "Adjusted.", cells: [at(2, 0)], letter: "a" },
    Note { text: "Corrected.", cells: [at(2, 1)], letter: "c" },
  ]

  expect annotate(nordic(), notes, [2]).map(legend)
    == [["b First.", "d Second."], ["a Adjusted.", "c Corrected."]]
}

test "if every letter is some note's own, the others start at aa" {
  var notes: List<Note> = [Note { text: "Plain.", cells: [at(0, 0)] }]
  for letter in "zyxwvutsrqponmlkjihgfedcba".chars {
    notes.push(Note { text: "Note {letter}.", cells: [at(0, 0)], letter: "{letter}" })
  }

  page = annotate(nordic(), notes)[0]
  expect marked_texts(page) == ["5.1[a,b,c,d,e,f,g,h,i,j,k,l,m,n,o,p,q,r,s,t,u,v,w,x,y,z,aa]"]
  expect page.footnotes.map(note => note.text)
    == page.footnotes[..26].map(note => "Note {note.marker}.") + ["Plain."]
}

test "two notes that have the same letter are refused, even on different pages" {
  notes = [
    Note { text: "Provisional.", cells: [at(0, 0)], letter: "p" },
    Note { text: "Projected.", cells: [at(2, 0)], letter: "p" },
  ]

  expect refusal_of(() => annotate(nordic(), notes))?.text()
    == "the notes \"Provisional.\" and \"Projected.\" both have the letter \"p\""
  expect annotate(nordic(), notes, [1]) fails :shared_letter("Provisional.", "Projected.", "p")
}

test "with no styles, the refusal names the first note in reading order that has no letter" {
  table = Table {
    columns: [Column { heading: "A" }, Column { heading: "B" }],
    rows: [Row { heading: "x", cells: ["10", "b"] }, Row { heading: "y", cells: ["c", "d"] }],
  }

  notes = [
    Note { text: "Late.", cells: [at(1, 1)] },
    Note { text: "Provisional.", cells: [at(0, 0)], letter: "p" },
    Note { text: "Rounded.", cells: [at(0, 1)] },
  ]

  expect marked_texts(annotate(table, notes[1..2], styles: [])[0]) == ["10[p]"]
  expect annotate(table, notes, styles: []) fails :no_styles("Rounded.")
  expect refusal_of(() => annotate(table, notes, styles: []))?.text()
    == "the note \"Rounded.\" needs a letter or a style, since no marker style is available"
}
