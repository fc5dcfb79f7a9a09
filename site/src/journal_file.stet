// The journal as a spreadsheet, for the committee's papers.
import browser
import csv
import ../../share/figures { Figure }
import ../../src/journal { Entry }

const headings: List<Text> = [
  "Recommendation", "Adviser", "Asset class", "Check date", "Measure", "Success means", "Target",
  "Actual", "Unit", "Approvals", "Raters", "Status",
]

// It has the entries with those ids, in the order of the ids.
pub fn download(entries: [Entry], ids: [Text]) {
  entries_by_id = Map.of(entries, entry => (entry.id, entry))
  chosen = ids.filter_map(id => entries_by_id.get(id).map(it => copy it))
  Files.download(File([contents(chosen)], "journal.csv"))
}

fn contents(entries: [Entry]) -> Text {
  var sheet = csv.Writer.for_people(',')
  sheet.write_row(headings)
  for entry in entries { sheet.write_row(cells(entry)) }

  // Excel needs this mark to read names that aren't ASCII.
  "\u{feff}{sheet.take_text()}"
}

fn cells(entry: Entry) -> List<Text> {
  [
    entry.title,
    entry.author,
    entry.asset_class.label,
    "{entry.check_on}",
    entry.target.measure,
    entry.target.direction.label,
    number(entry.target.figure),
    entry.actual.map(number) else "",
    entry.target.unit.label,
    entry.tally.map(it => "{it.approvals}") else "",
    "{entry.rater_count}",
    entry.verdict?.label else entry.status.label,
  ]
}

fn number(figure: Figure) -> Text { "{figure}".replace(",", "") }
