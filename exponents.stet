// Finds the places where a numeric marker could be read as an exponent.

part of tablenotes

// This is enough for the m, km, ft and bn of "5 km", which a raised 2 would turn into an area.
const longest_unit = 2

// Whether a marker at this place would come after a number.
fn Table.follows_number(self, place: Place) -> Bool {
  ends_in_number(match place {
    :title => @title[..]
    :column(column) => @columns[column].heading[..]
    :row(row) => @rows[row].heading[..]
    :cell(cell) => @rows[cell.row].text_before_marker(cell.column)
  })
}

// A marker in a blank cell seems to belong to the nearest text on its left.
fn Row.text_before_marker(self, column: Int) -> Str {
  for at in reverse 0..column + 1 {
    if not looks_blank(@cells[at]) { return @cells[at] }
  }

  @heading
}

// Whether the text ends in a digit of any script, perhaps with a short unit after it. Spaces,
// punctuation and symbols don't end a number, since "(12)" and "12%" can be squared too.
fn ends_in_number(text: Str) -> Bool {
  var has_digit = false, letters_since = 0
  for char in text.chars {
    if is_numeral(char) {
      has_digit = true
      letters_since = 0
    } else if unicode.is_letter(char) and not unicode.is_default_ignorable(char) {
      letters_since += 1
    }
  }

  has_digit and letters_since <= longest_unit
}

fn is_numeral(char: Char) -> Bool {
  char is '0'..='9' or unicode.category(char) is :decimal_number | :letter_number | :other_number
}
