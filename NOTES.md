# Notes

## Open questions
- Should every page of a table get direction marks if one of them does? The ticket allows them only on a page whose table has a right-to-left script, which I took to mean that page's own rows and headings. So in a right-to-left document, a page with only English and the digits 0 to 9 gets none, and its headings run from the left while a line of bare figures runs from the right. Rule 16 holds for such a page only if it's set left to right.
- Should text set a group's heading apart from a row that has a heading and only blank cells? If such a row is in no group and the caller indents the rows after it by two spaces, they're drawn just as a group and its rows would be. Real groups still show just which rows they cover (rule 17), but a marker on that row's heading could seem to cover the indented rows too. The ticket fixes how both are drawn, so I added nothing to tell them apart.

## What must always hold
1. A note's markers cover exactly the cells that I attached it to, however I spaced it.
2. A note that covers a whole row, column or group, or the whole table, is marked on a heading or the title, and not on each cell.
3. Every marker on a page is explained on that page, and the page explains no others.
4. A note keeps the same marker on every page, and no other note has it.
5. A numeric marker never follows text that has a digit in it.
6. Notes that have no letter of their own are handed their markers in reading order.
7. Every row of my table comes out once, in order, with its text unchanged.
8. No marker uses a symbol that's in my table's own text.
9. No two footnotes differ only in the whitespace around and between their words.
10. On every page, each row and column is shown under its own group's heading, and under no other.
11. A marker on a group's heading is true of every cell in that group, and isn't repeated inside it.
12. I supply a table with no groups without mentioning them, and it comes out with no trace of them.
13. A note that I gave a letter is marked with that letter, on every page that it's on.
14. Giving a note a letter never changes where any note is marked.
15. I supply notes with no letters without mentioning letters, and a table that has only those comes out with no trace of them.
16. In text, each cell and its markers are seen under their own column's heading, whatever script the table's texts are in.
17. In text, I can tell just which rows each group covers, even if rows or their headings are blank.

## Other rules
- A digit is any character that Unicode classes as a number, so "½", "²" and the single character "Ⅻ" are digits too.
- A blank cell counts as a number if the nearest text to its left does.
- Text is blank if it has only spaces and invisible characters. Other control characters are drawn, so they aren't blank.
- A column or a group is whole only across the whole table, so its heading reads the same on every page. A note on just one page's part of it stays on its rows or cells.
- A note that has no letter of its own and no safe style is refused, and the refusal names the first such note in reading order. It's never given a style that wasn't offered, or moved to a narrower place.
- A note's own letter is exactly one of a to z, so an empty text, "aa" and " p" are refused, even on a note with no cells. It's used whatever the styles are, even if there are none.
- Two different notes with the same letter are refused, even on different pages.
- A note that's listed several times needs its letter just once, and is refused if it has two different ones.
- For each of its cells, a note is marked at the first accurate place of these: the title, the column's group, the column, the row's group, the row, the cell. A blank title or heading never carries a marker, and is passed over.
- A group of one can carry a marker, as can one whose columns or rows have blank headings.
- Inside a group are its cells and the headings of its own columns or rows. A note may be on both a group and a heading that crosses it.
- Groups with the same heading stay separate groups.
- Reading order is the title, the groups of columns from the left, the columns' headings, and then each row from its heading, with a group's heading just before its first row. Notes that start at the same place keep the caller's order.
- Only the symbol itself keeps it from being a marker. A character that looks like it, such as "∗" (U+2217) or "||", doesn't.
- Each style has its own count. The count of letters starts at a, and passes over each note's own letter, wherever in the table that note is. It doesn't pass over "aa" because of a.
- Markers and footnotes are listed as numbers, then letters, then symbols. A note's own letter is listed among the others, in their usual order.
- Whitespace is what Unicode says it is, which leaves out a zero-width space. It still separates words, so "not able" and "notable" are two notes.
- A note on no cells is left out, and takes no marker. Its letter stays free, and isn't given to another listing of the same note.
- Pages break only between rows, so every page has all the columns and their groups. It has just the groups of rows that have a row on it.
- A page that starts partway through a group repeats its heading and markers, and is drawn with " (continued)" after them.
- Page breaks may be in any order. One that's repeated, or at either end of the table, makes no empty page. A table with no rows has one page.
- A page is drawn without its title, its columns' headings or its rows' headings if those are all blank there. Its groups' headings are still drawn, and in text, a page that has a group of rows always has the column of rows' headings.
- Text is judged in the order that it's read. The page's direction is the caller's to set.
- In text, if a page's table has a character of a right-to-left script, its columns follow the page's direction, and so do the markers after each text. Each text takes its own direction from its first letter, or runs from the left if it has none.
- Only such a page gets direction marks, which take no width and end within their line. A script's digits and signs count, and so does the title, but not the notes, other pages or the caller's own marks. HTML, the block of notes and a text that's drawn alone never get any.
- In text, markers are in brackets, whitespace becomes single spaces between words and is dropped at a text's ends (except for a row's indent), control characters become U+FFFD, and the caller's marks that change the direction of text are left out. Long lines aren't wrapped.
- In text, a group of columns has its heading at its left edge, over dashes as wide as the group. If the heading and its markers don't fit, the group's last column widens, and keeps its alignment.
- In text, a group of rows has its heading on a line of its own, which widens no column, and its rows' headings are indented by two spaces. An empty line comes before a row in no group that follows a group on the same page.
- In text, a row that's in a group and has a blank heading is drawn with "|" in its place, after the group's indent. The bar never carries a marker, and isn't in the page's data or its HTML.
- The spaces and no-break spaces (U+00A0) that start a row's heading are its indent. Any other character ends it, and a blank heading has none. In text each is a space, after any group's indent, and counts towards the column's width. In HTML each is a no-break space. A heading that's drawn alone, and every other text, has no indent.
- In HTML, a group of columns is one heading that spans them, and a group of rows is a body that starts with a heading across the table. To show what each covers with no style sheet, a page that has groups has borders, and an empty row wherever the text has its empty line after a group.
- A browser lets a heading span 1,000 columns at most, so in HTML a wider group repeats its heading for each 1,000.
- In HTML, control characters other than whitespace become U+FFFD, and a right-to-left override (U+202E) is left out. Other direction marks are kept.
