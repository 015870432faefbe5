// Why a table can't be annotated, or a group's cells can't be listed.

part of tablenotes

// Rows, groups and notes are given by their positions in the caller's lists, counting from 0.
pub type Refusal =
  | uneven_row(Int)
  | bad_group(GroupName, GroupFault)
  | no_such_group(Axis, Int)
  | break_outside_table(Int)
  | blank_note(Int)
  | cell_outside_table(Int, Cell)
  // This note's letter isn't one of a to z.
  | bad_letter(Text, Text)
  // This note is listed with both of these letters.
  | two_letters(Text, Text, Text)
  // These two notes both have this letter.
  | shared_letter(Text, Text, Text)
  // There are no styles, and this note has no letter of its own.
  | no_styles(Text)
  // Numbers are the only style, and this note has to be marked at a place that follows a number.
  | would_be_exponent(Text, Place)
  // The table's own text has every symbol, and none of the other styles is safe for this note. If
  // there's a place, it's one of the note's that follows a number.
  | no_free_symbol(Text, Place?)

pub Refusal is Shown {
  fn text(self) -> Text {
    match self {
      :uneven_row(row) => "row {row} doesn't have one cell for each column"
      :bad_group(group, :blank_heading) => "{group} has a blank heading"
      :bad_group(group, :covers_nothing) => "{group} covers nothing"
      :bad_group(group, :outside_table) => "{group} reaches outside the table"
      :bad_group(group, :overlaps(other)) => "{group} overlaps {other}"
      :no_such_group(axis, position) => "the table has no {axis.noun} group {position}"
      :break_outside_table(row) => "the page break at row {row} is outside the table"
      :blank_note(note) => "note {note} has no text"
      :cell_outside_table(note, cell) => "note {note} is on {Place.cell(cell)}, outside the table"
      :bad_letter(note, letter) => "the note \"{note}\" has the letter \"{letter}\", which isn't one of the small letters a to z"
      :two_letters(note, first, second) =>
        "the note \"{note}\" has two letters, \"{first}\" and \"{second}\""
      :shared_letter(first, second, letter) =>
        "the notes \"{first}\" and \"{second}\" both have the letter \"{letter}\""
      :no_styles(note) =>
        "the note \"{note}\" needs a letter or a style, since no marker style is available"
      :would_be_exponent(note, place) => "the note \"{note}\" needs letters or symbols, since a numeric marker on {place} could be read as an exponent"
      :no_free_symbol(note, none) => "the note \"{note}\" needs numbers or letters, since every symbol is already in the table's own text"
      :no_free_symbol(note, some(place)) => "the note \"{note}\" needs letters, since every symbol is already in the table's own text, and a numeric marker on {place} could be read as an exponent"
    }
  }
}

pub type GroupFault = blank_heading | covers_nothing | outside_table | overlaps(GroupName)

// A heading alone wouldn't say which group is meant, since it may be blank or shared.
pub data GroupName { axis: Axis, position: Int, heading: Text }

fn GroupName.of(axis: Axis, groups: [Group], position: Int) -> GroupName {
  GroupName { axis, position, heading: groups[position].heading }
}

pub GroupName is Shown {
  fn text(self) -> Text {
    name = "{@axis.noun} group {@position}"
    if looks_blank(@heading) { name } else { "{name} (\"{@heading}\")" }
  }
}
