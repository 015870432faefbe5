// The styles of marker, and how each is spelled.

part of tablenotes

// No style runs out. Letters go on from z to aa, and symbols from ¶ to **.
pub type Style = numbers | letters | symbols

pub type Ordinal = Int where it >= 1

// A marker is its style's first, second or later one, so that "c" is letters' third. "†" is always
// symbols' second, even in a table that can't use "*".
pub data Marker { style: Style, ordinal: Ordinal }

const symbols: List<Text> = ["*", "†", "‡", "§", "‖", "¶"]

pub Marker is Shown {
  fn text(self) -> Text {
    claim result == @spelling()

    match @style {
      :numbers => "{@ordinal}"
      :letters => spell_in_letters(@ordinal)
      :symbols => symbols[(@ordinal - 1) % symbols.size].repeat((@ordinal - 1) / symbols.size + 1)
    }
  }
}

fn spell_in_letters(ordinal: Ordinal) -> Text {
  claim result == in_letters(ordinal)

  var letters = "", left: Int = ordinal
  while left > 0 {
    invariant left >= 0 and in_letters(ordinal) == in_letters(left) + letters

    left -= 1
    letters = "{Char('a' + u8(left % 26))}{letters}"
    left /= 26
  }

  letters
}

// A reader can tell any two markers apart.
pub proof fn markers_are_spelled_differently(a: Marker, b: Marker) {
  claim (a.text() == b.text()) == (a == b)

  spellings_differ(a, b)
}

// Letters and symbols can't be taken for an exponent, and no marker for a list of two.
pub proof fn only_numbers_have_digits(marker: Marker) {
  claim marker.text().size > 0
  claim every byte in marker.text().bytes {
    ('0' <= byte <= '9') == (marker.style == :numbers) and byte != ','
  }
}

spec fn Marker.spelling(self) -> [u8] {
  match @style {
    :numbers => signed_decimal(@ordinal)
    :letters => in_letters(@ordinal)
    :symbols => symbol((@ordinal - 1) % symbol_count).repeat((@ordinal - 1) / symbol_count + 1)
  }
}

spec fn in_letters(ordinal: Int) -> [u8] {
  claim every byte in result { 'a' <= byte <= 'z' }
  claim (result.size == 0) == (ordinal <= 0)

  if ordinal <= 0 {
    []
  } else {
    in_letters((ordinal - 1) / 26) + ['a' + u8((ordinal - 1) % 26)]
  }
}

// The claims have their own list of the symbols, and their own count of it, so that a slip in
// `symbols` can't change what's claimed.
const symbol_count = 6

spec fn symbol(index: Int) -> Str {
  match index {
    0 => "*"
    1 => "†"
    2 => "‡"
    3 => "§"
    4 => "‖"
    else => "¶"
  }
}
