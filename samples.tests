// Tables for the other tests.
import ./tablenotes { Cell, Column, Note, Refusal, Row, Table, annotate }

pub fn at(row: Int, column: Int) -> Cell { Cell { row, column } }

pub fn note(text: Str, cells: [Cell]) -> Note { Note { text, cells } }

// A table with a title and headings, in which no text has a digit.
pub fn wordy_table(rows: Size, columns: Size) -> Table {
  Table {
    title: "Plans",
    columns: List.filled(columns, Column { heading: "Feature" }),
    rows: List.filled(rows, Row { heading: "Plan", cells: List.filled(columns, Text("yes")) }),
  }
}

pub fn refusal_of(table: Table, notes: [Note], page_breaks: [Int] = []) -> Refusal? {
  _ = annotate(table, notes, page_breaks) catch refusal { return refusal }
  none
}
