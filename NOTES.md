# Notes

## Open questions
- **Is a column "whole" on one page, or in the whole table?** We take the whole table, so the title and the column headings read the same on every page. A note on just one page's part of a column stays on its cells.
- **What if numbers are the only style, and a marker has to follow a number?** We refuse the table and name the place. We don't use a style that wasn't offered, or move the marker to a narrower place.
- **Are two notes with the same text one note?** We say yes, since a reader can't tell them apart. They share a marker, and are lifted together.
- **Can a page break fall between columns?** We say no. Every page has all the columns.

## What must always hold
1. A note's markers cover exactly the cells that I attached it to.
2. A note that covers a whole row, a whole column or the whole table is marked on that heading or the title, and not on each cell.
3. Every marker on a page is explained on that page, and the page explains no others.
4. A note keeps the same marker on every page, and no other note has it.
5. A numeric marker never follows a number.
6. Markers are handed out in reading order.
7. Every row of my table comes out once, in order, with its text unchanged.
