# tablenotes
A Stet package that puts footnote markers on a table. You say which cells each note applies to. It moves a note that covers a whole row, column or table onto that heading or the title, hands out markers in reading order, and gives each page the notes that it needs, as data, text or HTML.

## Getting started
In your project, run `stet add PATH/TO/THIS/FOLDER reports/tablenotes`. The package builds HTML, so write `may use Html` under its new entry in your package.stet, indented by two spaces. It needs no other grant.

```stet
import reports/tablenotes { Cell, Column, Note, Row, Table }

fn main() {
  plans = Table {
    title: "Plans",
    columns: [Column { heading: "Price", align: :right }, Column { heading: "Support" }],
    rows: [
      Row { heading: "Solo", cells: ["9", "e-mail"] },
      Row { heading: "Team", cells: ["120", "phone"] },
    ],
  }

  notes = [
    Note { text: "Billed yearly.", cells: [Cell { row: 1, column: 0 }] },
    Note { text: "In euros.", cells: plans.column_cells(0) },
  ]

  for page in tablenotes.annotate(plans, notes, page_breaks: [1]) { Console.print(page.to_text()) }
}
```
```text
Plans
      Price[1]  Support
----  --------  -------
Solo      9     e-mail

[1]  In euros.

Plans
      Price[1]  Support
----  --------  -------
Team    120[a]  phone

[1]  In euros.
[a]  Billed yearly.
```
"Billed yearly" gets a letter, because 120² would look like a square. For a longer example, build the demo with `stet build demo/main.stet -o tmp/demo`, and run `tmp/demo`, or `tmp/demo --html` for a web page with a style sheet.

## The calls
| Call | What it does |
|-|-|
| `annotate(table, notes, page_breaks, styles)` | Returns the pages. The last two arguments are optional. |
| `table.row_cells(row)`, `column_cells(column)`, `all_cells()` | List cells for a note. |
| `page.to_text()`, `page.to_html()` | Draw the page's table and its notes. |
| `page.notes_text()`, `page.notes_html()` | Draw the notes alone. |
| `marked.to_text()`, `marked.to_html()` | Draw one title, heading or cell with its markers, for a layout of your own. They're in `page.title`, `page.headings` and `page.rows`, and the notes are in `page.footnotes`. |

- **Rows and columns** count from 0, without the headings. A page break is the row that starts a new page.
- **Styles** are `:numbers` (1, 2), `:letters` (a to z, then aa) and `:symbols` (`* † ‡ § ‖ ¶`, then doubled). List those that you allow, best first. The default is `[:numbers, :letters]`. A note takes the first one that's safe everywhere that it's marked.
- **Notes with the same text** are one note, so you can attach a caveat one value at a time.
- **`annotate` fails** with a `Refusal` if a row has the wrong number of cells, a note is blank, or a cell or a page break is outside the table. It also fails if a note has no style that it can use, as when numbers are the only style and its marker would follow a number.

NOTES.md has the finer rules, such as what counts as a number.

## What's proved
These hold for the pages that `annotate` returns, whatever it's given. promises.stet has their exact terms.
- On each page, a note's markers cover exactly the cells that it was attached to.
- A note on all of a table, a row or a column has no marker inside it, unless that title or heading is blank.
- Every marker on a page is explained on that page, and the page explains no others.
- A note has the same marker on every page, and no other note has it.
- No numeric marker is on text that ends in a digit from 0 to 9, or on other text that the package recognizes as a number.
- The pages have every row once, in order, with its text unchanged, and break just where you asked.
- If letters or symbols are allowed, it refuses only the malformed input listed above, and always refuses that.

## What's only tested
- That markers are in reading order, take the best style that's safe, and are spelled differently from one another.
- Recognizing blank text and the other numbers, such as "12%", "5 km" or "١٢", and keeping numeric markers out of a blank cell that comes after one.
- That a blank heading gets no marker, that no marker or footnote is listed twice, and that a break makes no empty page.
- That numbers alone are refused only when a marker would follow a number.
- The text and the HTML, including escaping.

Indexes and arithmetic that aren't proved safe are checked at run time. Drawing a `Page` that you've edited panics if a heading is left without its cells or its alignment. A table of a million cells and 100,000 notes is marked, and drawn both ways, in about half a second.
