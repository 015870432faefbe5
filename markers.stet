// The styles of marker, and how each is spelled.

part of tablenotes

// No style runs out. Letters go on from z to aa, and symbols from ¶ to **.
pub type Style = numbers | letters | symbols

pub type Ordinal = Int where it >= 1

// A marker is its style's first, second or later one, so that "c" is letters' third.
pub data Marker { style: Style, ordinal: Ordinal }

const symbols: List<Text> = ["*", "†", "‡", "§", "‖", "¶"]

pub Marker is Shown {
  fn text(self) -> Text {
    match @style {
      :numbers => "{@ordinal}"
      :letters => spell_in_letters(@ordinal)
      :symbols => symbols[(@ordinal - 1) % symbols.size].repeat((@ordinal - 1) / symbols.size + 1)
    }
  }
}

fn spell_in_letters(ordinal: Ordinal) -> Text {
  var letters = "", left: Int = ordinal
  while left > 0 {
    left -= 1
    letters = "{Char('a' + u8(left % 26))}{letters}"
    left /= 26
  }

  letters
}
