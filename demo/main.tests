test "each page of the report explains its own markers" {
  legends = harvest_report().map(page => page.footnotes.map(note => note.marker.text()).join(" "))
  expect legends == ["1 2 3 4 a b", "1 2 4 a b"]
}

test "the report has both kinds of group, and one is continued" {
  page = harvest_report()[1]
  expect (page.column_groups + page.row_groups).map(group => group.to_text())
    == ["Yield[2]", "Lowlands[4] (continued)"]
}
