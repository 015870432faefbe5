# Notes

## Open questions
None.

## What must always hold
1. A note's markers cover exactly the cells that I attached it to, however I spaced it.
2. A note that covers a whole row, a whole column or the whole table is marked on that heading or the title, and not on each cell.
3. Every marker on a page is explained on that page, and the page explains no others.
4. A note keeps the same marker on every page, and no other note has it.
5. A numeric marker never follows text that has a digit in it.
6. Markers are handed out in reading order.
7. Every row of my table comes out once, in order, with its text unchanged.
8. No marker uses a symbol that's in my table's own text.
9. No two footnotes differ only in the whitespace around and between their words.

## Other rules
- A digit is any character that Unicode classes as a number, so "½", "²" and the single character "Ⅻ" are digits too.
- A blank cell counts as a number if the nearest text to its left does.
- Text is blank if it has only spaces and invisible characters. Other control characters are drawn, so they aren't blank.
- A column is whole only across the whole table, so the title and the columns' headings read the same on every page. A note on just one page's part of a column stays on its cells.
- A note that has no safe style is refused. It's never given a style that wasn't offered, or moved to a narrower place.
- A blank title or heading never carries a marker. The note goes to the next widest place, trying columns before rows.
- Reading order is the title, the columns' headings, and then each row from its heading. Notes that start at the same place keep the caller's order.
- Only the symbol itself keeps it from being a marker. A character that looks like it, such as "∗" (U+2217) or "||", doesn't.
- Each style has its own count. Markers and footnotes are listed as numbers, then letters, then symbols.
- Whitespace is what Unicode says it is, which leaves out a zero-width space. It still separates words, so "not able" and "notable" are two notes.
- A note on no cells is left out, and takes no marker.
- Pages break only between rows, so every page has all the columns.
- Page breaks may be in any order. One that's repeated, or at either end of the table, makes no empty page. A table with no rows has one page.
- A page is drawn without its title, its columns' headings or its rows' headings if those are all blank there.
- Text is judged in the order that it's read, and its direction is left to the caller's page.
- In text, markers are in brackets, whitespace in a cell or a note becomes single spaces, control characters become U+FFFD, and marks that change the direction of text are left out. Long lines aren't wrapped.
- In HTML, control characters other than whitespace become U+FFFD, and a right-to-left override (U+202E) is left out. Other direction marks are kept.
