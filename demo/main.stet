// Prints a harvest report on two pages, as text or, with --html, as a web page. The figures are
// made up.
import markup
import tablenotes { Cell, Column, Group, Note, Page, Row, Table }

fn harvest_report() -> List<Page> {
  harvest = Table {
    title: "Grain harvest by region",
    corner: "Region",
    columns: [
      Column { heading: "2025", align: :right },
      Column { heading: "2026", align: :right },
      Column { heading: "Outlook" },
    ],
    rows: [
      Row { heading: "North", cells: ["1,204", "1,310", "good"] },
      Row { heading: "Uplands", cells: ["95", "102", "fair"] },
      Row { heading: "Coast", cells: ["877", "640", "poor"] },
      Row { heading: "Delta", cells: ["2,450", "1,985", "fair"] },
      Row { heading: "Total", cells: ["4,626", "4,037", "fair"] },
    ],
    column_groups: [Group { heading: "Yield", first: 0, last: 1 }],
    row_groups: [
      Group { heading: "Inland", first: 0, last: 1 },
      Group { heading: "Lowlands", first: 2, last: 3 },
    ],
  }

  // Notes only name cells. The package finds those that belong on a heading or the title.
  notes = [
    Note {
      text: "After flooding.",
      cells: [Cell { row: 2, column: 1 }, Cell { row: 3, column: 1 }],
    },
    Note { text: "Provisional.", cells: harvest.column_cells(1) },
    Note { text: "In thousands of tonnes.", cells: harvest.column_group_cells(0) },
    Note { text: "From a sample of farms.", cells: harvest.row_cells(1) },
    Note { text: "Includes rice.", cells: harvest.row_group_cells(1) },
    Note { text: "Excludes grain grown for seed.", cells: harvest.all_cells() },
  ]

  tablenotes.annotate(harvest, notes, page_breaks: [3], styles: [:numbers, :letters])
}

fn web_page(pages: [Page]) -> Html {
  """
    <!doctype html>
    <meta charset="utf-8">
    <title>Grain harvest</title>
    <style>
      .tablenotes \{ margin: 2em; font-family: sans-serif; break-inside: avoid }
      .tablenotes table \{ border-collapse: collapse; border: none; border-bottom: 1px solid }
      .tablenotes caption \{ text-align: left; font-weight: bold; padding-bottom: 0.5em }
      .tablenotes thead \{ border-bottom: 1px solid }
      .tablenotes th, .tablenotes td \{ padding: 0.25em 2em 0.25em 0; vertical-align: baseline; border: none }
      .tablenotes [scope=colgroup] \{ border-bottom: 1px solid }
      .tablenotes tbody:has([scope=rowgroup]) [scope=row] \{ padding-left: 1em; font-weight: normal }
      .tablenotes [align=right] sup \{ display: inline-block; width: 0 }
      .tablenotes-notes p \{ margin: 0.3em 0; font-size: 0.85em }
    </style>
    {pages.map(page => page.to_html())}
    """
}

fn main() -> u8 {
  match Env.args() {
    [] => Console.print(harvest_report().map(page => page.to_text()).join("\n\n").trim_end())
    ["--html"] => Console.print(web_page(harvest_report()).text())
    else => {
      Log.line("usage: demo [--html]")
      return 2
    }
  }

  0
}
