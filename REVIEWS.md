# Reviews

## 2027-01-09, at 352fd6b
**No bug found.**

### What I tried
All of it went through a separate program that added the package as README.md says.
- README.md's three examples print what it shows.
- 30,000 random tables, with groups, own letters, twin notes, ties, blank headings, page breaks and every order of styles, against a separate model of the rules. They agreed on which tables are refused (4,341), on every byte of the text, and on the texts and markers read back from the HTML.
- Every Unicode character, alone in a cell and inside a word: whether it counts as a digit or as blank, and how it's drawn both ways.
- Malformed letters, notes on rows and groups that aren't there, the largest and smallest integers as cells, breaks and groups, and a group of 2,400 columns.
- Tables of up to a million cells: a note for each cell, one note listed a million times, 200,000 notes on one cell, a page for each row, 200,000 groups, and cells of several megabytes. None took over 2.5 s to mark and draw both ways. Symbols are the exception, since they get longer as they repeat: 40,000 such notes took 5 s, and made 757 MB of text.

I had no browser, so I read the HTML and didn't see it drawn. That leaves README.md's warning about right-to-left text untried.

### For the owner to decide
Each of these follows the rules as they're written, but could mislead a reader or surprise a caller. The worst is first.

1. **A unit with no digit takes an exponent.** The columns are "Town" and "Distance in km", and each has a note on all of its cells. In HTML, the second is "Distance in km²". "XII" and "十二" take numbers too. README.md warns of this, but it happens with the default styles. Should those put letters first?
2. **An ordinary note can get a letter that your readers know by sight.** With five notes on figures, the fifth gets e, which your readers take for "estimated", and the sixteenth would get p. Listing "Estimated." with e on no cells doesn't keep e back, and neither does it give e to another listing of "Estimated.". Should a caller be able to reserve letters?
3. **In text, rows that have no headings don't show where their group is.** Only a row's heading is indented, so there's nothing to indent. The HTML keeps the groups apart.
   - One column has Apple and Pear grouped as "Fruit", and Leek and Kale as "Greens". "Imported." is on all of "Fruit". The rows are drawn as `Fruit[1]`, `Apple`, `Pear`, `Greens`, `Leek` and `Kale`, just as six plain cells would be, so the note seems to be on one cell.
   - A blank row looks like the empty line that ends a group. Take the rows (1, 2), a blank one, (3, 4) and (5, 6), with the first three in "Nordic" and a note on that group. Its text is the same, byte for byte, as that of a table where only (1, 2) is in "Nordic", so (3, 4) seems not to have the note.
4. **A marker that's typed into the table looks like a real one.** One cell is "Paris[1]", and a note is on "Rome". They're drawn as `Paris[1]` and `Rome[1]`, so the note seems to be on both. The same goes for "5.1[p]", which a table that was once corrected by hand may still have. Likewise, "0.05∗" (U+2217) doesn't stop a note from getting `*`.
5. **Two footnotes can read the same.** "Révisé." with its accents encoded in two ways gets two markers and two footnotes, as does "Revised." with and without a zero-width space. If both have the letter r, the table is refused with `the notes "Révisé." and "Révisé." both have the letter "r"`, which doesn't show what differs.
6. **A letter can be read as an exponent too.** A note with the letter n on "10" is 10ⁿ in HTML. The rules only keep numeric markers from there.
7. **Two refusals don't say what to mend.** With no styles, and one note among several that has no letter, the words are "no marker style is available", which name no note. A note on `row_group_cells` of a group that isn't there gets "note 0 is on row -1, column 0, outside the table", which names no group.
