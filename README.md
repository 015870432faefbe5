# tablenotes
This Stet package puts footnote markers on a table, such as one in a statistical report or a comparison of products. You say which cells each note applies to. It moves a note that covers a whole row, column, group or table onto that heading or the title, hands out markers in reading order, and gives each page the notes that it needs, as data, text or HTML.

## Getting started
In your project, run `stet add PATH/TO/THIS/FOLDER reports/tablenotes`. The package builds HTML, so write `may use Html` under its new entry in your package.stet, indented by two spaces. It needs no other grant.

The main call is `annotate`, which takes a table and its notes, and returns the marked pages. Save this as main.stet, and run it with `stet run main.stet`.

```stet
import reports/tablenotes { Cell, Column, Note, Row, Table }

fn main() {
  plans = Table {
    title: "Plans",
    columns: [Column { heading: "Price", align: :right }, Column { heading: "Support" }],
    rows: [
      Row { heading: "Solo", cells: ["9", "e-mail"] },
      Row { heading: "Team", cells: ["120", "phone"] },
    ],
  }

  notes = [
    Note { text: "Billed yearly.", cells: [Cell { row: 1, column: 0 }] },
    Note { text: "In euros.", cells: plans.column_cells(0) },
  ]

  for page in tablenotes.annotate(plans, notes, page_breaks: [1]) { Console.print(page.to_text()) }
}
```
```text
Plans
      Price[1]  Support
----  --------  -------
Solo      9     e-mail

[1]  In euros.

Plans
      Price[1]  Support
----  --------  -------
Team    120[a]  phone

[1]  In euros.
[a]  Billed yearly.
```
"In euros" covers a whole column, so it's marked on that column's heading, on both pages. "Billed yearly" gets a letter, because 120² would look like a square.

For a longer example, run `stet build demo/main.stet -o tmp/demo` in this folder. Then run `tmp/demo` for text, or `tmp/demo --html` for a web page with a style sheet.

## Tables and pages
Rows and columns count from 0, without their own or their groups' headings. Every row needs one cell for each column.

Each number in `page_breaks` is a row that starts a new page. If you leave that argument out, the table has one page.

To indent a row, as for "of which", start its heading with spaces or no-break spaces. The page's text and its HTML both keep them. An indent only changes how the row looks, so a note on the row above doesn't cover it.

## Notes
A note has a text and the cells that it applies to. You can write those cells out, or list them with `table.row_cells(row)`, `table.column_cells(column)` or `table.all_cells()`. A note only moves to a heading if it covers everything under that heading, on all pages. A note on no cells is left out, and takes no marker.

Notes with the same text are one note, so you can attach a caveat one value at a time. Whitespace at the ends is ignored, and each run of it inside counts as one space, including tabs, line breaks and no-break spaces. Any other difference, such as capitals, invisible characters or how an accent is encoded, makes two notes.

If you list a note several times, the first listing that's on any cell gives the footnote its text, just as you wrote it. Notes that start at the same place take their markers in the order of those first listings.

## Markers
There are three styles of marker, and each has its own count.

| Style | Its markers |
|-|-|
| `:numbers` | 1, 2, 3 and so on |
| `:letters` | a to z, and then aa |
| `:symbols` | `* † ‡ § ‖ ¶`, and then each of those doubled |

Pass those that you allow to `annotate` as `styles`, with the best first. The default is `[:numbers, :letters]`. A note takes the first style that's safe everywhere that it's marked, unless you give it a letter of its own. Markers and footnotes are listed as numbers, then letters, then symbols.

Letters always count as safe. Numbers aren't safe after text that has a digit anywhere, in any script, as "180 km/h", "2024 GDP" and "5 users" do. Nor are they safe in a blank cell whose nearest text on the left has one.

A symbol that's in the table's own text is never a marker, alone or repeated, so a table with "0.05*" starts at †. That text is the title, the corner, the headings (groups' too) and the cells, on any page, but not the notes. If it has all six, symbols aren't safe for any note.

## Groups
Neighbouring columns or rows can share a heading. A group runs from its `first` column or row to its `last`, including both.

```stet
import reports/tablenotes { Column, Group, Note, Row, Table }

fn main() {
  jobless = Table {
    title: "Jobless",
    corner: "Country",
    columns: ["Men", "Women", "Men", "Women"].map(heading => Column { heading, align: :right }),
    rows: [
      Row { heading: "Denmark", cells: ["5.1", "5.3", "4.9", "5.0"] },
      Row { heading: "Norway", cells: ["4.2", "3.8", "4.1", "3.7"] },
      Row { heading: "All", cells: ["5.4", "5.0", "5.2", "4.8"] },
    ],
    column_groups: [
      Group { heading: "2024", first: 0, last: 1 },
      Group { heading: "2025", first: 2, last: 3 },
    ],
    row_groups: [Group { heading: "Nordic", first: 0, last: 1 }],
  }

  notes = [
    Note { text: "Ages 15 to 74.", cells: jobless.row_group_cells(0) },
    Note { text: "Provisional.", cells: jobless.column_group_cells(1) },
  ]

  for page in tablenotes.annotate(jobless, notes) { Console.print(page.to_text()) }
}
```
```text
Jobless
           2024        2025[a]
           ----------  ----------
Country    Men  Women  Men  Women
---------  ---  -----  ---  -----
Nordic[1]
  Denmark  5.1    5.3  4.9    5.0
  Norway   4.2    3.8  4.1    3.7

All        5.4    5.0  5.2    4.8

[1]  Ages 15 to 74.
[a]  Provisional.
```
Groups don't nest, so a column or a row is in one group or in none. You can list them in any order. `table.row_group_cells(position)` and `table.column_group_cells(position)` list the cells of the group at that position in `row_groups` or `column_groups`.

In text, a group's rows are indented, and one that has no heading is drawn with "|" in its place. In HTML, a page that has groups has `border="1"`, so that a reader can see them with no style sheet. The demo's style sheet replaces those borders.

## A note's own letter
If your readers know a note by sight, give it a `letter`, which is one of "a" to "z".

```stet
import reports/tablenotes { Cell, Column, Note, Row, Table }

fn main() {
  jobless = Table {
    title: "Jobless",
    columns: ["Men", "Women"].map(heading => Column { heading, align: :right }),
    rows: [
      Row { heading: "Denmark", cells: ["4.9", "5.0"] },
      Row { heading: "Norway", cells: ["4.1", "3.7"] },
    ],
  }

  notes = [
    Note { text: "Provisional.", cells: jobless.row_cells(0), letter: "p" },
    Note { text: "New survey.", cells: [Cell { row: 1, column: 1 }] },
  ]

  for page in tablenotes.annotate(jobless, notes) { Console.print(page.to_text()) }
}
```
```text
Jobless
            Men  Women
----------  ---  --------
Denmark[p]  4.9    5.0
Norway      4.1    3.7[a]

[a]  New survey.
[p]  Provisional.
```
The note always gets its letter, even where a number would be safe, and whatever styles you allow, even none. The other notes take their markers from your styles. Their letters start at a, and pass over any that you gave to a note, so two notes never share one.

If you list a note several times, giving its letter once is enough. A listing that's on no cells is left out, and its letter with it, so another note may be handed that letter.

## Drawing a page
`page.to_text()` and `page.to_html()` draw the page's table and its notes. `page.notes_text()` and `page.notes_html()` draw the notes alone.

For a layout of your own, read `page.title`, `page.headings`, `page.rows` and `page.footnotes`. Each title, heading and cell has its own `to_text()` and `to_html()`, which draw it with its markers.

The page's groups are in `page.column_groups` and `page.row_groups`. Each has its marked `heading`, the page's columns or rows that it covers (`on_page`), those that it covers in the whole table (`in_table`), and whether it started on an earlier page (`is_continued`). Its `to_text()` and `to_html()` draw its heading, with its markers and any " (continued)".

### Right-to-left text
In `page.to_text()`, a page whose table has right-to-left text gets invisible direction marks (U+2068, U+2069 and U+200E). They keep each cell and its markers in their own column, whichever direction you give the page.

The HTML of such a table needs to be inside an element with `dir="rtl"`, or a marker may be shown beside a number that starts its cell.

## Refusals
`annotate` fails with a `Refusal`, whose text says what to mend, in these cases:
- A row has the wrong number of cells.
- A group has a blank heading, covers nothing, reaches outside the table or overlaps another of its kind.
- A page break is outside the table.
- A note is blank, or is on a cell outside the table.
- A letter isn't exactly one of a to z, even if its note has no cells.
- A note has two different letters, or two notes have the same one, even on different pages.
- A note has no letter of its own and no style that it can use. That happens if there are no styles, if numbers are the only style and its marker would follow a number, or if symbols are the only style and the table has all six. It also happens with both of those styles, if neither is safe. The refusal names the first such note in reading order.

`row_group_cells` and `column_group_cells` fail with a `Refusal` that names the group if there's none at that position.

## Limits
- **Text with no digit can take a numeric marker,** so "Distance in km" can be drawn as "Distance in km²". The same goes for "XII" and "十二". If that would mislead, leave `:numbers` out of the styles.
- **Numbers and letters aren't skipped for being in the table's own text,** so a "[1]" or an "x¹" that you typed can look like a marker.
- **Direction marks go page by page.** In text, a page with no right-to-left script gets none, even if another page of its table does, so it has to be set left to right.
- **In HTML, a numeric marker on right-to-left text may be shown beside the next cell's figure,** where it could be read as an exponent. That was worked out, and hasn't been seen in a browser. To be safe, leave `:numbers` out of the styles for such a table.
- **A row can look like a group and not be one.** In text, a row with a heading and only blank cells, followed by indented rows, looks like a group. A note on that row doesn't cover the indented rows, so a note that's meant for them needs a real group.
- **Removing or reordering a `Page`'s rows can put a row under the wrong group and its note,** with no panic. Change the `Table` instead, and call `annotate` again.

NOTES.md has the finer rules, such as what counts as a digit.

## What's proved
These hold for the pages that `annotate` returns, whatever it's given. NOTES.md says what "digit", "blank" and "reading order" mean, and promises.stet has the exact claims.

Where a note is marked:
- A note's markers cover exactly the cells that you attached it to, however you spaced its text.
- A marker on the title or a heading is true of every cell under it, even those on other pages. One on a group's heading isn't repeated on the group's own columns, rows or cells.
- For each of its cells, a note is marked at the first of these that it wholly covers: the title, the column's group, the column, the row's group, the row, the cell. A blank title or heading is passed over. Page breaks and your own letters make no difference to this.

Which marker it gets:
- A note has the same marker on every page, and no other note has it.
- A note that you gave a letter has that letter as its marker. Any other note takes the first of your styles that's safe everywhere that it's marked, by the next two rules.
- No numeric marker is on text that has a digit, or in a blank cell whose nearest text on the left has one.
- No marker uses a symbol that's in the title, the corner, a heading (a group's too) or a cell.
- Apart from the letters that you gave, each style's markers first appear in reading order. The count skips only your own letters, and any symbol that the table's text has.

What a page has:
- Every marker on a page is explained on that page, once, and the page explains no others. No marker is at one place twice.
- Every footnote is one of your notes, just as you wrote it in its first listing that's on any cell. No two footnotes differ only in their spacing.
- The pages have every row once, in order, with its text and alignment unchanged. They break just where you asked, and none is empty unless the table is.
- On every page, each row and column is under its own group's heading, and under no other. The page has no other groups, and marks as continued just those that started before it.

These are proved too:
- `annotate` refuses just the input that's listed under "Refusals". So a note never lacks a style if you allow letters, or if you allow symbols and the table lacks one of them.
- No two markers are spelled alike. None is empty or has a comma, and only numeric ones have the digits 0 to 9.
- `row_cells`, `column_cells` and `all_cells` list just the cells of that row, column or table, once each. `row_group_cells` and `column_group_cells` list just the table's cells that are in that group, and fail just when there's no such group.
- A title or a heading that has a marker is never judged blank, which would leave it out of the drawing.

## Where the proofs stop
- **They end at the pages as data.** Drawing them is only tested, and a `Page` that you've edited isn't covered.
- **They go by characters, and not by how those look.** They don't cover a unit with no digit or a marker that you typed, as "Limits" says. Two footnotes can read the same if they differ in an invisible character.
- **They trust Stet's Unicode tables** to say which characters are digits, spaces or invisible.
- **They cover the calls that return.** Indexes and arithmetic that aren't proved safe are checked at run time, and so is that each note has a place and each marker has a note. Drawing a `Page` that you've edited panics if a heading is left without its cells or its alignment, or a group without its columns or rows.

## What's only tested
- The text and the HTML are only tested. Random pages, and a small table with every mix of blank headings, are drawn both ways and read back, and each text, marker and footnote has to be in its place. Random pages with groups are read back too, and each cell has to be seen under just its own groups, in text even if rows or their headings are blank. Random indents have to be drawn both ways. Examples check the layout, and generated text checks the escaping, the spacing and the control characters.
- To test that right-to-left text stays in its column, random pages of text are laid out in both directions by a model of Unicode's rules. Each text and marker has to be seen where it's written.
- Tests check that notes which start at the same place keep your order, and that markers and footnotes are listed as numbers, then letters, then symbols.
- Tests check which `Refusal` you get, what it names, and its words.
- Tests check that `all_cells` goes row by row, and that a group's cells are listed in order and once each.
- Tests check that the work of marking grows in step with the table and its notes, even with a group for every two rows, and that the memory for `to_text` grows with the text that it returns.

A table of a million cells and 100,000 notes is marked, and drawn both ways, in about half a second. So is one with 50,000 groups that each have a note.

To run the proofs and the tests, run `stet prove --thorough` and then `stet test --thorough --scripts` in this folder.
