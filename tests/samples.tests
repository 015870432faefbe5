// The cells, notes and tables that several files of tests share.
import tablenotes { Cell, Column, Group, Note, Row, Table }

pub fn at(row: Int, column: Int) -> Cell { Cell { row, column } }

pub fn note(text: Str, cells: [Cell]) -> Note { Note { text, cells } }

// A table that has `text` in every cell, and a title and headings with no digit in them.
pub fn filled_table(rows: Size, columns: Size, text: Str = "yes") -> Table {
  Table {
    title: "Plans",
    columns: List.filled(columns, Column { heading: "Feature" }),
    rows: List.filled(rows, Row { heading: "Plan", cells: List.filled(columns, Text(text)) }),
  }
}

// A table with both kinds of group.
pub fn jobless() -> Table {
  Table {
    title: "Jobless",
    corner: "Country",
    columns: ["Men", "Women", "Men", "Women"].map(heading => Column { heading, align: :right }),
    rows: [
      Row { heading: "Denmark", cells: ["5.1", "5.3", "4.9", "5.0"] },
      Row { heading: "Norway", cells: ["4.2", "3.8", "4.1", "3.7"] },
      Row { heading: "Estonia", cells: ["7.9", "7.2", "7.5", "7.0"] },
      Row { heading: "Latvia", cells: ["8.0", "5.8", "7.7", "5.6"] },
      Row { heading: "All", cells: ["5.4", "5.0", "5.2", "4.8"] },
    ],
    column_groups: [
      Group { heading: "2024", first: 0, last: 1 },
      Group { heading: "2025", first: 2, last: 3 },
    ],
    row_groups: [
      Group { heading: "Nordic", first: 0, last: 1 },
      Group { heading: "Baltic", first: 2, last: 3 },
    ],
  }
}
