// A table with both kinds of group, for the tests in this folder.
import tablenotes { Column, Group, Row, Table }

pub fn jobless() -> Table {
  Table {
    title: "Jobless",
    corner: "Country",
    columns: ["Men", "Women", "Men", "Women"].map(heading => Column { heading, align: :right }),
    rows: [
      Row { heading: "Denmark", cells: ["5.1", "5.3", "4.9", "5.0"] },
      Row { heading: "Norway", cells: ["4.2", "3.8", "4.1", "3.7"] },
      Row { heading: "Estonia", cells: ["7.9", "7.2", "7.5", "7.0"] },
      Row { heading: "Latvia", cells: ["8.0", "5.8", "7.7", "5.6"] },
      Row { heading: "All", cells: ["5.4", "5.0", "5.2", "4.8"] },
    ],
    column_groups: [
      Group { heading: "2024", first: 0, last: 1 },
      Group { heading: "2025", first: 2, last: 3 },
    ],
    row_groups: [
      Group { heading: "Nordic", first: 0, last: 1 },
      Group { heading: "Baltic", first: 2, last: 3 },
    ],
  }
}
