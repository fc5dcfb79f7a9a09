// The rows and columns of the journal's table.
import fields
import time
import extra/data_table { Column }
import ../../share/figures
import ../../share/status { Status }
import ../../share/verdict { Verdict }
import ../../src/journal { Entry }

// The table searches, filters and sorts by these fields, so they hold the words that it shows.
pub data Row {
  id: Text,
  title: Text,
  adviser: Text,
  asset_class: Text,
  target: Text,
  measure: Text,
  actual: Text,
  check_on: time.Date,
  standing: Text,
  status: Status,
  verdict: Verdict?,

  // Those of the search's words that the server found in its reasoning or notes. This is never
  // shown. The table only searches its columns, so it's here to make the table's own search match.
  said: Text,
}

pub Row is fields.Fields

pub fn row_for(entry: Entry, said: Str) -> Row {
  Row {
    id: entry.id,
    title: entry.title,
    adviser: entry.author,
    asset_class: entry.asset_class.label,
    target: figures.goal(entry.target),
    measure: entry.target.measure,
    actual: entry.actual.map(actual => figures.text(actual, entry.target.unit)) else "",
    check_on: entry.check_on,
    standing: entry.verdict?.label else entry.status.label,
    status: entry.status,
    verdict: entry.verdict,
    said,
  }
}

// `also_shows` has the table search a field that has no column of its own.
pub fn columns_for(sees_everyone: Bool) -> List<Column> {
  [
    data_table.column("title", "Recommendation", cell_class: "wrap", also_shows: ["said"]),
    data_table.column("adviser", "Adviser", filter: sees_everyone, hidden: not sees_everyone),
    data_table.column("asset_class", "Asset class", filter: true),
    data_table.column("target", "Target", sortable: false, numeric: true, also_shows: ["measure"]),
    data_table.column("actual", "Actual", sortable: false, numeric: true),
    data_table.column("check_on", "Check date"),
    data_table.column("standing", "Status", filter: true),
  ]
}
