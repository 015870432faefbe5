// Finds the places where a numeric marker could be read as an exponent.

part of tablenotes

// This is enough for the m, km, ft and bn of "5 km", which a raised 2 would turn into an area.
const longest_unit = 2

// Whether a marker at this place would come after a number.
fn Table.follows_number(self, place: Place) -> Bool {
  claim if @has_place(place) { result == @is_after_number(place) }
  claim if ends_in_digit(@text_at(place)) { result }

  match place {
    :title => ends_in_number(@title)
    :column(column) => ends_in_number(@columns[column].heading)
    :row(row) => ends_in_number(@rows[row].heading)
    :cell(cell) => @rows[cell.row].follows_number(cell.column)
  }
}

// A marker in a blank cell seems to belong to the nearest text on its left.
fn Row.follows_number(self, column: Int) -> Bool {
  claim if column >= 0 { result == @is_after_number(column) }
  claim if 0 <= column < @cells.size and ends_in_digit(@cells[column]) { result }

  for at in reverse 0..column + 1 {
    invariant every done in at..=column { is_unseen(@cells[done]) and not is_number(@cells[done]) }

    if ends_in_number(@cells[at]) { return true }
    if not looks_blank(@cells[at]) { return false }
  }

  ends_in_number(@heading)
}

// Whether the text ends in a digit of any script, perhaps with a short unit after it. Spaces,
// punctuation and symbols don't end a number, since "(12)" and "12%" can be squared too.
fn ends_in_number(text: Str) -> Bool {
  claim result == is_number(text)
  claim if ends_in_digit(text) { result }
  claim if text.size == 0 { not result }
  claim never panics

  var has_digit = false, letters_since = 0
  for char in text.chars {
    invariant is_number(text)
      == if _rest.chars.remaining().any(is_figure) {
        is_number(_rest)
      } else {
        has_digit and letters_since + _rest.chars.remaining().count(is_seen_letter) <= 2
      }

    invariant if ends_in_digit(text) {
      ends_in_digit(_rest) or (_rest.size == 0 and has_digit and letters_since == 0)
    }

    if is_numeral(char) {
      has_digit = true
      letters_since = 0
    } else if unicode.is_letter(char) and not unicode.is_default_ignorable(char) {
      letters_since += 1
    }
  }

  has_digit and letters_since <= longest_unit
}

fn is_numeral(char: Char) -> Bool {
  char is '0'..='9' or unicode.category(char) is :decimal_number | :letter_number | :other_number
}

spec fn Table.is_after_number(self, place: Place) -> Bool {
  if place is :cell(cell) and 0 <= cell.row < @rows.size {
    @rows[cell.row].is_after_number(cell.column)
  } else {
    is_number(@text_at(place))
  }
}

// Whether a number is in this cell, or is before it in the row with only blank cells since.
spec fn Row.is_after_number(self, column: Int) -> Bool {
  0 <= column < @cells.size
    and ((is_number(@heading) and @is_unseen_in(0, column))
      or any at in 0..=column { is_number(@cells[at]) and @is_unseen_in(at + 1, column) })
}

spec fn Row.is_unseen_in(self, first: Int, last: Int) -> Bool {
  every at, cell in @cells {
    if first <= at <= last { is_unseen(cell) }
  }
}

spec fn ends_in_digit(text: Str) -> Bool { text.size > 0 and '0' <= text[text.size - 1] <= '9' }

// The last digit, in any script, has at most two letters after it.
spec fn is_number(text: Str) -> Bool {
  chars = text.chars.remaining()
  chars.find_last_where(is_figure) is some(last) and chars[last + 1..].count(is_seen_letter) <= 2
}

spec fn is_figure(char: Char) -> Bool {
  '0' <= char <= '9' or unicode.category(char) is :decimal_number | :letter_number | :other_number
}

spec fn is_seen_letter(char: Char) -> Bool {
  unicode.is_letter(char) and not unicode.is_default_ignorable(char)
}
