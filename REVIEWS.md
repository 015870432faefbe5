# Reviews

## 2027-01-09, at 352fd6b
**No bug found.**

### What I tried
All of it went through a separate program that added the package as README.md says.
- README.md's three examples print what it shows.
- 30,000 random tables, with groups, own letters, twin notes, ties, blank headings, page breaks and every order of styles, against a separate model of the rules. They agreed on which tables are refused (4,341), on every byte of the text, and on the texts and markers read back from the HTML.
- Every Unicode character, alone in a cell and inside a word: whether it counts as a digit or as blank, and how it's drawn both ways.
- Malformed letters, notes on rows and groups that aren't there, the largest and smallest integers as cells, breaks and groups, and a group of 2,400 columns.
- Tables of up to a million cells: a note for each cell, one note listed a million times, 200,000 notes on one cell, a page for each row, 200,000 groups, and cells of several megabytes. None took over 2.5 s to mark and draw both ways. Symbols are the exception, since they get longer as they repeat: 40,000 such notes took 5 s, and made 757 MB of text.

I had no browser, so I read the HTML and didn't see it drawn. That leaves README.md's warning about right-to-left text untried.

### For the owner to decide
Each of these follows the rules as they're written, but could mislead a reader or surprise a caller. The worst is first.

1. **A unit with no digit takes an exponent.** The columns are "Town" and "Distance in km", and each has a note on all of its cells. In HTML, the second is "Distance in km²". "XII" and "十二" take numbers too. README.md warns of this, but it happens with the default styles. Should those put letters first?
2. **An ordinary note can get a letter that your readers know by sight.** With five notes on figures, the fifth gets e, which your readers take for "estimated", and the sixteenth would get p. Listing "Estimated." with e on no cells doesn't keep e back, and neither does it give e to another listing of "Estimated.". Should a caller be able to reserve letters?
3. **In text, rows that have no headings don't show where their group is.** Only a row's heading is indented, so there's nothing to indent. The HTML keeps the groups apart.
   - One column has Apple and Pear grouped as "Fruit", and Leek and Kale as "Greens". "Imported." is on all of "Fruit". The rows are drawn as `Fruit[1]`, `Apple`, `Pear`, `Greens`, `Leek` and `Kale`, just as six plain cells would be, so the note seems to be on one cell.
   - A blank row looks like the empty line that ends a group. Take the rows (1, 2), a blank one, (3, 4) and (5, 6), with the first three in "Nordic" and a note on that group. Its text is the same, byte for byte, as that of a table where only (1, 2) is in "Nordic", so (3, 4) seems not to have the note.
4. **A marker that's typed into the table looks like a real one.** One cell is "Paris[1]", and a note is on "Rome". They're drawn as `Paris[1]` and `Rome[1]`, so the note seems to be on both. The same goes for "5.1[p]", which a table that was once corrected by hand may still have. Likewise, "0.05∗" (U+2217) doesn't stop a note from getting `*`.
5. **Two footnotes can read the same.** "Révisé." with its accents encoded in two ways gets two markers and two footnotes, as does "Revised." with and without a zero-width space. If both have the letter r, the table is refused with `the notes "Révisé." and "Révisé." both have the letter "r"`, which doesn't show what differs.
6. **A letter can be read as an exponent too.** A note with the letter n on "10" is 10ⁿ in HTML. The rules only keep numeric markers from there.
7. **Two refusals don't say what to mend.** With no styles, and one note among several that has no letter, the words are "no marker style is available", which name no note. A note on `row_group_cells` of a group that isn't there gets "note 0 is on row -1, column 0, outside the table", which names no group.

## 2027-01-09, at 55e62ff
**No bug found.** The code is the same as in the review above, so I looked where that one didn't.

### What I tried
Apart from the demo and the package's own release, all of it went through a separate program.
- Arabic in English and in Arabic tables, laid out by FriBidi and drawn by Pango.
- 33 texts whose characters combine or have odd widths, such as Hindi, Thai, decomposed Korean and emoji. The columns line up by glibc's widths, except after six emoji that are made of several characters. Stet counts each of those as two wide, and terminals differ on that.
- 5,000 mixes of tags, comments and entities, in every text of a table, read back by an HTML parser. None changed the markup or its own text.
- 10,000 random tables, with the caller built natively, for JavaScript and for Wasm, and with many tables marked at once by tasks. All four gave the same text, HTML and refusals. A table with 40,000 notes took under 2 s in JavaScript.
- Awkward shapes of a million cells: a checkerboard, diagonals, columns and groups that lack just one cell, a single row and a single column. Also 20,000 long notes that differ only at their ends, and cells of a million accents or joined emoji. None took over 2 s.
- Editing a `Page` before drawing it, the demo, and `stet release` of both the package and a caller.

I had no browser either, so the HTML still hasn't been seen drawn.

### For the owner to decide
These are new, and the worst is first. Each follows the written rules, or is in a gap that README.md or NOTES.md names.

1. **In text, one Arabic name can move a row's figures to other columns, and a marker to another cell.** The columns are "Local name", "Men" and "Women". Egypt's cells are its name in Arabic (U+0645 U+0635 U+0631, shown here as NAME), "4.9" and "17.8", and "Estimated." with e is on "17.8". The characters come out in the right order, but a viewer that lays out right-to-left text shows this:
   ```text
   Country  Local name  Men  Women
   -------  ----------  ---  --------
   Norway   Norge       4.2    3.8
   Egypt    17.8   4.9        NAME[e]
   ```
   NOTES.md leaves direction to the caller's page, but the row is wrong in a page of either direction. A left-to-right mark (U+200E) after the name would put it right, but `to_text` leaves that out, so the caller can't mend the cell. For the same reason, "-3.2" with that mark before it is shown as "3.2-" in an Arabic table. README.md only warns about HTML. Should text keep each cell's direction to itself?
2. **In HTML, a numeric marker on right-to-left text is likely to land just after the next cell's figure.** I worked this out from the HTML and FriBidi's order, and didn't see it drawn. The marker goes at the left end of such text, and a row's heading always has `align="left"`. With the `dir="rtl"` that README.md advises, a first column that's aligned right is just to the left of that heading. So with no style sheet, "120" and the heading's marker 2 would read as "120 ²". In an English table, the same goes for an Arabic cell to the right of a figure.
3. **In text, a row that the caller indented loses its indent.** Groups don't nest, so indenting is the only way to show "of which". Under "Jobless" (100), the headings "Women" (40) and "under 25" (10) have two spaces and four no-break spaces before them. All three are drawn flush left, so the parts look like separate totals. NOTES.md says that whitespace "becomes single spaces", and not that it's dropped at the ends.
4. **Taking a row off a `Page` can silently put another under a group and its note.** Denmark and Norway are in "Nordic", which has a note, and Spain follows in no group. If Norway is removed from `page.rows`, both drawings show Spain under "Nordic" and its marker. Reversing the rows does the same. README.md says that an edited page isn't covered, but the only harm that it names is a panic.
5. **A unit in its own column takes an exponent.** The cells "3" and "million", with a note on the second, are drawn in HTML as "3" and "million²" if that's the second numbered note. "3 million" in one cell gets a letter. This is the first point of the review above, but here the figure is right beside the unit.
