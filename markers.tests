fn spelled(style: Style, ordinals: [Ordinal]) -> Text {
  ordinals.map(ordinal => Marker { style, ordinal }.text()).join(" ")
}

expect spelled(:numbers, [1, 2, 10, 1000]) == "1 2 10 1000"
expect spelled(:letters, [1, 2, 26, 27, 28, 52, 53, 702, 703]) == "a b z aa ab az ba zz aaa"
expect spelled(:symbols, [1, 2, 3, 4, 5, 6, 7, 8, 12, 13]) == "* † ‡ § ‖ ¶ ** †† ¶¶ ***"

test "no two markers are spelled alike, and only numbers have digits" {
  var seen = Set<Text>()
  for style in Style.all {
    for ordinal in 1..=2_000 {
      text = Marker { style, ordinal }.text()
      expect seen.add(text)
      expect text.bytes.any(byte => byte.is_digit()) == (style == :numbers)
    }
  }
}
