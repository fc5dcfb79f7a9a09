// The whole office's pattern, with its advisers side by side.
import fields
import extra/data_table
import ../../share/pattern
import ../../src/patterns { Record }
import ./adviser_screen { Pattern }
import ./charts { Mark }
import ./layout { Shell }

data Row { id: Text, name: Text, judged: Int, sound: Int?, successful: Int?, unjudged: Int }

Row is fields.Fields

const marks_shown = 8

fn row_for(record: Record) -> Row {
  Row {
    id: record.adviser_id,
    name: record.name,
    judged: record.decisions.size,
    sound: pattern.sound(record.decisions).percent(),
    successful: pattern.successful(record.decisions).percent(),
    unjudged: record.withdrawn + record.lapsed,
  }
}

view OfficeScreen() at "/patterns" in Shell {
  live records = await Server.patterns.everyone()

  <title>"Patterns"</title>
  <header>
    <hgroup>
      <h1>"The office's pattern"</h1>
      <p>"How the reasoning was rated, set against what happened."</p>
    </hgroup>
  </header>
  <Pattern decisions={@records.flat_map(it => it.decisions).sorted_by(it => it.check_on)}/>
  if not @records.is_empty() { <Advisers records={@records}/> }
}

view Advisers(records: List<Record>) {
  live columns = [
    data_table.column("name", "Adviser"),
    data_table.column("judged", "Judged"),
    data_table.column("sound", "Sound", numeric: true),
    data_table.column("successful", "Target met", numeric: true),
    data_table.column("unjudged", "Withdrawn or lapsed"),
    data_table.column("latest", "Latest, oldest first", has_data: false),
  ]
  live table = data_table.table(
    records.map(row_for),
    row => row.id,
    @columns,
    default_sort: "name",
    is_paged: false,
  )

  <h2>"Advisers"</h2>
  <data_table.Table table={@table} label="Advisers">
    view cell(row, field) {
      match field {
        "name" => <a href="/advisers/{row.id}">{row.name}</a>
        "sound" => "{row.sound.map(it => "{it}%") else "–"}"
        "successful" => "{row.successful.map(it => "{it}%") else "–"}"
        "latest" => if records.first_where(it => it.adviser_id == row.id) is some(record) {
          <LatestMarks record={record}/>
        }
        else => "{@table.cell_text(row, field)}"
      }
    }
  </data_table.Table>
}

view LatestMarks(record: Record) {
  <span class="marks">
    for decision in record.decisions[max(0, record.decisions.size - marks_shown)..] {
      <Mark decision={decision}/>
    }
  </span>
}
