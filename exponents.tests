import ./tests/samples { at }

test "numbers are found in any script" {
  expect has_digit(each("7", "-1,204.50", "Q3 2024", "3½", "m²", "Ⅻ", "١٢٣", "१२", "１２", "𝟗"))
}

test "spaces, punctuation and symbols don't end a number" {
  expect has_digit(each("12 ", "12\u{200b}", "12.", "12%", "(12)", "12 €"))
}

test "a unit is part of its number" {
  expect has_digit(each("5 m", "12 km", "3.2M", "$4bn", "9 m/s", "20 °C", "2024年"))
}

test "so are words, however many" {
  expect has_digit(each("40 kWh", "180 km/h", "3 million", "2024 GDP", "5 users", "top 10 firms"))
}

test "words and signs aren't numbers" {
  expect not has_digit(each("", "Yes", "m", "n/a", "—", "✓", "Москва"))
  expect not has_digit(each("XII", "十二", "Area (km)"))
}

test "each place is judged by its own text, and a blank cell by the text on its left" {
  sales = Table {
    title: "Sales in 2024",
    columns: [Column { heading: "Q1" }, Column { heading: "Trend" }, Column { heading: "Plan" }],
    rows: [
      Row { heading: "North", cells: ["12", "", " "] },
      Row { heading: "Zone 9", cells: ["", "up", ""] },
    ],
  }

  numbers = NumberIndex.of(sales)
  for place in [
    Place.title,
    :column(0),
    :row(1),
    :cell(at(0, 0)),
    :cell(at(0, 2)),
    :cell(at(1, 0)),
  ] {
    expect numbers.follows_number(place)
  }

  for place in [Place.column(1), :row(0), :cell(at(1, 1)), :cell(at(1, 2))] {
    expect not numbers.follows_number(place)
  }
}
