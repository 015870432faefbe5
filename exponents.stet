// Finds the places where a numeric marker could be read as an exponent.

part of tablenotes

// Says whether a marker at each place would come after a number. The table is read once to make
// this, however many notes ask about a place, or about the blank cells that follow it.
type NumberIndex {
  title: Bool,
  columns: List<Bool>,
  rows: List<Bool>,
  cells: List<List<Bool>>,
  column_groups: Set<Span>,
  row_groups: Set<Span>,
}

fn NumberIndex.of(table: Table) -> NumberIndex {
  proved require table.has_sound_groups()

  claim result.describes(table)

  NumberIndex {
    title: has_digit(table.title),
    columns: table.columns.map(column => has_digit(column.heading)),
    rows: table.rows.map(row => has_digit(row.heading)),
    cells: table.rows.map(row => row.cells_after_numbers()),
    column_groups: table.groups_with_digits(:columns),
    row_groups: table.groups_with_digits(:rows),
  }
}

fn Table.groups_with_digits(self, axis: Axis) -> Set<Span> {
  proved require @has_sound_groups()

  claim every span: Span {
    if @group_at(axis, span.first) is some(group) and group.span() == span {
      result.has(span) == is_number(group.heading)
    }
  }

  var spans = Set<Span>()
  for at, group in @groups(axis) {
    invariant every span: Span {
      spans.has(span)
        == any done in @groups(axis)[..at] { done.span() == span and is_number(done.heading) }
    }

    if has_digit(group.heading) { spans.add(group.span()) }
  }

  spans
}

fn NumberIndex.follows_number(self, place: Place) -> Bool {
  claim result == @has(place)

  match place {
    :title => @title
    :group(:columns, span) => @column_groups.has(span)
    :group(:rows, span) => @row_groups.has(span)
    :column(column) => @columns[column]
    :row(row) => @rows[row]
    :cell(cell) => @cells[cell.row][cell.column]
  }
}

// A marker in a blank cell seems to belong to the nearest text on its left.
fn Row.cells_after_numbers(self) -> List<Bool> {
  claim result.size == @cells.size
  claim every column, answer in result { answer == @is_after_number(column) }

  var answers = List<Bool>(), follows_number = has_digit(@heading)
  for at, cell in @cells {
    invariant follows_number == if at == 0 { is_number(@heading) } else { @is_after_number(at - 1) }

    follows_number = has_digit(cell) or (follows_number and looks_blank(cell))
    answers.push(follows_number)
  }

  answers
}

// Wherever the digit is, what follows it may be a unit, as in "180 km/h" or "3 million".
fn has_digit(text: Str) -> Bool {
  claim result == is_number(text)
  claim if text.size == 0 { not result }
  claim never panics

  for char in text.chars {
    invariant is_number(text) == is_number(_rest)

    if is_numeral(char) { return true }
  }

  false
}

fn is_numeral(char: Char) -> Bool {
  char is '0'..='9' or unicode.category(char) is :decimal_number | :letter_number | :other_number
}

spec fn NumberIndex.describes(self, table: Table) -> Bool {
  every place: Place {
    if table.has_place(place) { @has(place) == table.is_after_number(place) }
  }
}

spec fn NumberIndex.has(self, place: Place) -> Bool {
  match place {
    :title => @title
    :group(:columns, span) => @column_groups.has(span)
    :group(:rows, span) => @row_groups.has(span)
    :column(column) => @columns.get(column) == true
    :row(row) => @rows.get(row) == true
    :cell(cell) => @cells.get(cell.row) is some(row) and row.get(cell.column) == true
  }
}

spec fn Table.is_after_number(self, place: Place) -> Bool {
  if place is :cell(cell) and 0 <= cell.row < @rows.size {
    @rows[cell.row].is_after_number(cell.column)
  } else {
    is_number(@text_at(place))
  }
}

spec fn Table.is_any_after_number(self, places: Set<Place>) -> Bool {
  any place in places { @is_after_number(place) }
}

// Whether a number is in this cell, or is before it in the row with only blank cells since.
spec fn Row.is_after_number(self, column: Int) -> Bool {
  0 <= column < @cells.size
    and ((is_number(@heading) and @is_unseen_in(0, column))
      or any at in 0..=column { is_number(@cells[at]) and @is_unseen_in(at + 1, column) })
}

spec fn Row.is_unseen_in(self, first: Int, last: Int) -> Bool {
  every at, cell in @cells {
    if first <= at <= last { is_unseen(cell) }
  }
}

// There's a digit, of any script, somewhere in the text.
spec fn is_number(text: Str) -> Bool {
  any char in text.chars.remaining() { is_figure(char) }
}

spec fn is_figure(char: Char) -> Bool {
  '0' <= char <= '9' or unicode.category(char) is :decimal_number | :letter_number | :other_number
}
