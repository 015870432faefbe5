// Why a table can't be annotated.

part of tablenotes

// A note is given by its position in the caller's list, counting from 0.
pub type Refusal =
  | blank_note(Int)
  | cell_outside_table(Int, Cell)
  | no_styles
  // Numbers are the only style, and this note has to be marked at a place that follows a number.
  | would_be_exponent(Text, Place)

pub Refusal is Shown {
  fn text(self) -> Text {
    match self {
      :blank_note(note) => "note {note} has no text"
      :cell_outside_table(note, cell) => "note {note} is on {Place.cell(cell)}, outside the table"
      :no_styles => "no marker style is available"
      :would_be_exponent(note, place) => "the note \"{note}\" needs letters or symbols, since a numeric marker on {place} could be read as an exponent"
    }
  }
}
