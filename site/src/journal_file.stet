// The journal as a spreadsheet, for the committee's papers.
import csv
import ../../share/figures { Figure }
import ../../src/journal { Entry }

const headings: List<Text> = [
  "Recommendation", "Adviser", "Asset class", "Check date", "Measure", "Success means", "Target",
  "Actual", "Unit", "Approvals", "Raters", "Status",
]

pub fn contents(entries: [Entry]) -> Text {
  var sheet = csv.Writer.for_people(',')
  sheet.write_row(headings)
  for entry in entries { sheet.write_row(cells(entry)) }

  // Excel needs this mark to read names that aren't ASCII.
  "\u{feff}{sheet.take_text()}"
}

fn cells(entry: Entry) -> List<Text> {
  [
    entry.title,
    entry.author,
    entry.asset_class.label,
    "{entry.check_on}",
    entry.target.measure,
    entry.target.direction.label,
    number(entry.target.figure),
    entry.actual.map(number) else "",
    entry.target.unit.label,
    entry.tally.map(it => "{it.approvals}") else "",
    "{entry.rater_count}",
    entry.verdict?.label else entry.status.label,
  ]
}

fn number(figure: Figure) -> Text { "{figure}".replace(",", "") }
