# Notes

## Open questions
There are none.

## What must always hold
Where a note is marked:

1. A note's markers cover exactly the cells that I attached it to, however I spaced it. So a marker on the title or a heading, a group's too, is true of every cell under it.
2. A note that covers a whole row, column or group, or the whole table, is marked on a heading or the title, and isn't repeated inside it.
3. Giving a note a letter never changes where any note is marked.

Which marker it gets:

4. A note keeps the same marker on every page, and no other note has it. If I gave it a letter, that letter is its marker.
5. A numeric marker never follows text that has a digit in it.
6. No marker uses a symbol that's in my table's own text.
7. Notes that have no letter of their own are handed their markers in reading order.

What a page has:

8. Every marker on a page is explained on that page, and the page explains no others.
9. No two footnotes differ only in the whitespace around and between their words.
10. Every row of my table comes out once, in order, with its text unchanged.
11. On every page, each row and column is shown under its own group's heading, and under no other.

What the text shows:

12. Each cell and its markers are seen under their own column's heading, whatever script the table's texts are in. Direction marks go page by page, so a page with no right-to-left script gets none, and has to be set left to right.
13. I can tell just which rows each group covers, even if rows or their headings are blank.

## Other rules
Reading the table and its notes:
- A digit is any character that Unicode classes as a number, so "½", "²" and the single character "Ⅻ" are digits too.
- Text is blank if it has only spaces and invisible characters. Other control characters are drawn, so they aren't blank.
- Whitespace is what Unicode says it is, which leaves out a zero-width space. It still separates words, so "not able" and "notable" are two notes.
- Text is judged in the order that it's read, whatever its direction.
- Groups with the same heading stay separate groups.

Marking:
- A group of one can carry a marker, as can one whose columns or rows have blank headings.
- A note may be on both a group and a heading that crosses it.
- Reading order is the title, the groups of columns from the left, the columns' headings, and then each row from its heading, with a group's heading just before its first row.
- Only the symbol itself keeps it from being a marker. A character that looks like it, such as "∗" (U+2217) or "||", doesn't.
- The count of letters passes over each note's own letter, wherever in the table that note is. It doesn't pass over "aa" because of a.
- A note's own letter is listed among the other letters, in their usual order.

Pages:
- Page breaks may be in any order. One that's repeated, or at either end of the table, makes no empty page. A table with no rows has one page.
- Every page has all the columns and their groups. One that starts partway through a group of rows repeats its heading and markers, and is drawn with " (continued)" after them.
- A page is drawn without its title, its columns' headings or its rows' headings if those are all blank there. Its groups' headings are still drawn, and in text, a page that has a group of rows always has the column of rows' headings.
- A row's indent ends at the first character that isn't a space or a no-break space (U+00A0), and a blank heading has none. In text each is a space, after any group's indent, and counts towards the column's width. In HTML each is a no-break space. A heading that's drawn alone, and every other text, has no indent.

Text:
- Markers are in brackets, whitespace becomes single spaces between words and is dropped at a text's ends (except for a row's indent), control characters become U+FFFD, and the caller's marks that change the direction of text are left out. Long lines aren't wrapped.
- A group of columns has its heading at its left edge, over dashes as wide as the group. If the heading and its markers don't fit, the group's last column widens, and keeps its alignment.
- A group of rows has its heading on a line of its own, which widens no column, and its rows' headings are indented by two spaces. An empty line comes before a row in no group that follows a group on the same page.
- The "|" that stands in for a blank heading in a group comes after the group's indent. It never carries a marker, and isn't in the page's data or its HTML.
- In deciding whether a page gets direction marks, a right-to-left script's digits and signs count, and so does the title, but not the notes or the caller's own marks. The marks take no width, and end within their line. HTML, the block of notes and a text that's drawn alone never get any.
- On a page that has direction marks, the columns follow the page's direction, and so do the markers after each text. Each text takes its own direction from its first letter, or runs from the left if it has none.

HTML:
- A group of columns is one heading that spans them, and a group of rows is a body that starts with a heading across the table. There's an empty row wherever the text has its empty line after a group.
- A browser lets a heading span 1,000 columns at most, so a wider group repeats its heading for each 1,000.
- Control characters other than whitespace become U+FFFD, and a right-to-left override (U+202E) is left out. Other direction marks are kept.
