import ./samples { at }

test "numbers are found in any script" {
  expect ends_in_number(
    each("7", "-1,204.50", "Q3 2024", "3½", "m²", "Ⅻ", "١٢٣", "१२", "１２", "𝟗")
  )
}

test "spaces, punctuation and symbols don't end a number" {
  expect ends_in_number(each("12 ", "12\u{200b}", "12.", "12%", "(12)", "12 €"))
}

test "a short unit is part of its number" {
  expect ends_in_number(each("5 m", "12 km", "3.2M", "$4bn", "9 m/s", "20 °C", "2024年"))
}

test "words and signs aren't numbers" {
  expect not ends_in_number(each("", "Yes", "m", "n/a", "—", "✓", "2024 GDP", "5 users", "Москва"))
}

test "each place is judged by its own text, and a blank cell by the text on its left" {
  sales = Table {
    title: "Sales in 2024",
    columns: [Column { heading: "Q1" }, Column { heading: "Trend" }, Column { heading: "Plan" }],
    rows: [
      Row { heading: "North", cells: ["12", "", " "] },
      Row { heading: "Zone 9", cells: ["", "up", ""] },
    ],
  }

  numbers = NumberIndex.of(sales)
  for place in [
    Place.title,
    :column(0),
    :row(1),
    :cell(at(0, 0)),
    :cell(at(0, 2)),
    :cell(at(1, 0)),
  ] {
    expect numbers.follows_number(place)
  }

  for place in [Place.column(1), :row(0), :cell(at(1, 1)), :cell(at(1, 2))] {
    expect not numbers.follows_number(place)
  }
}
