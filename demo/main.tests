test "each page of the report explains its own markers" {
  legends = harvest_report().map(page => page.footnotes.map(note => note.marker.text()).join(" "))
  expect legends == ["1 a b", "1 2 a b"]
}
