// The passages that show why a search found a row, where its columns don't.
import calls
import locale
import text_search
import extra/data_table { Column }
import ../../share/words
import ../../src/search { Passage, Wanted }
import ./journal_rows { Row }

// It fetches those of the table's current page. `typed` has the search's words, folded.
pub helper quoting(table: data_table.table<Row>, columns: List<Column>, typed: List<Text>) {
  live wanted = table.page.filter_map(row => word_to_show(row.record))
  live passages = Server.search.passages(@wanted)
  live kept_passages = calls.keep_previous(@passages)
  pub live failure = if @wanted.is_empty() { none } else { @passages.failure }

  // The first word of the search that the row's columns lack.
  fn word_to_show(row: Row) -> Wanted? {
    // The table also searches a date as the reader's language writes it.
    texts = table.cell_texts(row, columns) + [row.measure, locale.date(row.check_on)]
    in_columns = text_search.fold(texts.join(" "))
    for word in typed {
      spellings = words.spellings(word)
      if not spellings.any(it => in_columns.contains(it)) {
        return Wanted { id: row.id, spellings }
      }
    }

    none
  }

  pub fn passage_for(row: Row) -> Passage? {
    asked = try @wanted.first_where(it => it.id == row.id)
    (try @kept_passages.value).first_where(it => it.wanted == asked)
  }
}

pub view Quoted(passage: Passage) {
  excerpt = passage.excerpt

  <p class="passage">
    <bdi class="source">
      match passage.source {
        :reasoning => "Reasoning"
        :note(rater) => "{rater}'s note"
      }
    </bdi>
    " "
    <bdi>
      if excerpt.is_cut_before { "…" }
      {excerpt.before}<mark>{excerpt.word}</mark>{excerpt.after}
      if excerpt.is_cut_after { "…" }
    </bdi>
  </p>
}
