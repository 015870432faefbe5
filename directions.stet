// Keeps right-to-left text in its own column. A viewer lays out each line as a whole, so an Arabic
// name would draw the figures after it into its own run, and reverse their order.

part of tablenotes

// How texts are written. A page has one pen for all of its table.
type Pen = plain | isolating

fn Page.pen(self) -> Pen {
  if @has_right_to_left_text() { :isolating } else { :plain }
}

// Whether the page's table has such text. Its notes don't count, since they have no columns to mix
// up.
fn Page.has_right_to_left_text(self) -> Bool {
  has_right_to_left(@title.text)
    or has_right_to_left(@corner)
    or @column_groups.any(group => has_right_to_left(group.heading.text))
    or @row_groups.any(group => has_right_to_left(group.heading.text))
    or @headings.any(heading => has_right_to_left(heading.text))
    or @rows.any(
      row => has_right_to_left(row.heading.text)
        or row.cells.any(cell => has_right_to_left(cell.text))
    )
}

fn has_right_to_left(text: Str) -> Bool { text.chars.any(is_right_to_left) }

// Unicode keeps these ranges for right-to-left scripts, with their digits and signs.
table is_right_to_left(char: Char) -> Bool {
  '\u{61c}'                 => false  // This is a direction mark, which is never drawn.
  '\u{590}'..='\u{8ff}'     => true
  '\u{fb1d}'..='\u{fdcf}'   => true
  '\u{fdf0}'..='\u{fdff}'   => true
  '\u{fe70}'..='\u{fefe}'   => true
  '\u{10800}'..='\u{10fff}' => true
  '\u{1e800}'..='\u{1efff}' => true
  else                      => false
}

// An isolate (U+2068 to U+2069) is laid out by itself, and has no direction as seen from outside.
// So if all of a line's texts are in isolates, they follow one another in the direction of the
// caller's page.
fn Pen.write(self, take text: Text) -> Text {
  if self == :plain or text.is_empty() { return text }

  // By Unicode's rules the left-to-right mark changes nothing. Without it, FriBidi takes a figure's
  // direction from another cell, and may show "-3.2" as "3.2-".
  mark = if has_right_to_left(text) { "" } else { "\u{200e}" }
  "\u{2068}{mark}{text}\u{2069}"
}
