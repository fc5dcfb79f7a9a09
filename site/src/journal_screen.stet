// Every recommendation that the reader may see, to search, filter and sort.
import browser
import calls
import fields
import icons { Icon }
import locale
import text_search
import time
import extra/data_table { Query }
import ../../share/dates
import ../../share/figures
import ../../share/status { Status }
import ../../share/verdict { Verdict }
import ../../share/words
import ../../src/account
import ../../src/journal { Entry }
import ../../src/search { Passage, Wanted }
import ./badges { StatusBadge }
import ./journal_file
import ./layout { NewButton, Shell }
import ./searching { searching }

// The table searches, filters and sorts by these fields, so they hold the words that it shows.
data Row {
  id: Text,
  title: Text,
  adviser: Text,
  asset_class: Text,
  target: Text,
  measure: Text,
  actual: Text,
  check_on: time.Date,
  standing: Text,
  status: Status,
  verdict: Verdict?,
  said: Text,  // Those of the search's words that are in its reasoning or notes.
}

Row is fields.Fields

fn row_for(entry: Entry, said: Str) -> Row {
  Row {
    id: entry.id,
    title: entry.title,
    adviser: entry.author,
    asset_class: entry.asset_class.label,
    target: figures.goal(entry.target),
    measure: entry.target.measure,
    actual: entry.actual.map(actual => figures.text(actual, entry.target.unit)) else "",
    check_on: entry.check_on,
    standing: entry.verdict?.label else entry.status.label,
    status: entry.status,
    verdict: entry.verdict,
    said,
  }
}

// Where the journal lists the decisions that got this verdict, for one adviser or for all. It goes
// by their id, since a name may be shared or changed.
pub fn address_for(verdict: Verdict, adviser_id: Text?) -> Href {
  var query = Query {}.with_filter_value("standing", verdict.label)
  if adviser_id is some(id) { query = query.with_filter_value("author", id) }
  "/journal?filter={query.filter}"
}

view JournalScreen(
  edit search: Text = "",
  edit filter: Text = "",
  edit sort: Text = "",
  edit page: Int = 1,
  edit page_size: Int = 25,
) at "/journal" in Shell {
  live me = await Server.account.me()
  live entries = await Server.journal.entries()
  live query = Query {
    search: @search,
    filter: @filter,
    sort: @sort,
    page: @page,
    page_size: @page_size,
  }

  live author_id = @query.filter_value("author")
  live listed = @entries.filter(it => @author_id.is_empty() or it.author_id == @author_id)
  live looking = searching(@listed, @query.search_words())
  live columns = [
    data_table.column("title", "Recommendation", cell_class: "wrap", also_shows: ["said"]),
    data_table.column(
      "adviser",
      "Adviser",
      filter: @me.sees_everyone,
      hidden: not @me.sees_everyone,
    ),
    data_table.column("asset_class", "Asset class", filter: true),
    data_table.column("target", "Target", sortable: false, numeric: true, also_shows: ["measure"]),
    data_table.column("actual", "Actual", sortable: false, numeric: true),
    data_table.column("check_on", "Check date"),
    data_table.column("standing", "Status", filter: true),
  ]

  // The page that's asked for may be still to be found. It stays in the address meanwhile, and the
  // last of those that have been found is shown.
  var pages_found = 1
  live page_to_show = if @looking.is_finished { @page } else { min(@page, @pages_found) }
  live table = data_table.table(
    @listed.map(entry => row_for(entry, @looking.found_in(entry))),
    row => row.id,
    @columns,
    @query.with_page(@page_to_show),
    default_sort: "-check_on",
    is_loading: not @looking.is_finished,
    own_filters: ["author"],
    on.query: (@search, @filter, @sort, @page, @page_size) = value.parts(),
  )

  live wanted = @table.page.filter_map(row => word_to_show(row.record))
  live passages = Server.search.passages(@wanted)
  live kept_passages = calls.keep_previous(@passages)

  // A live value can't do this, since the table depends on it.
  task count_pages {
    restart on @table.page_count

    @pages_found = @table.page_count
  }

  // The first word of the search that the row's columns lack.
  fn word_to_show(row: Row) -> Wanted? {
    // The table also searches a date as the reader's language writes it.
    texts = @table.cell_texts(row, @columns) + [row.measure, locale.date(row.check_on)]
    in_columns = text_search.fold(texts.join(" "))
    for word in @query.search_words() {
      spellings = words.spellings(word)
      if not spellings.any(it => in_columns.contains(it)) {
        return Wanted { id: row.id, spellings }
      }
    }

    none
  }

  fn passage_for(row: Row) -> Passage? {
    asked = try @wanted.first_where(it => it.id == row.id)
    (try @kept_passages.value).first_where(it => it.wanted == asked)
  }

  fn download() {
    entries_by_id = Map.of(@entries, entry => (entry.id, entry))
    shown = @table.matching_rows().filter_map(row => entries_by_id.get(row.id).map(it => copy it))
    Files.download(File([journal_file.contents(shown)], "journal.csv"))
  }

  <title>"Journal"</title>
  <header>
    <hgroup>
      <h1>"Journal"</h1>
      <p>
        if @me.sees_everyone {
          "Everything the office's advisers have recommended."
        } else {
          "Everything you've recommended."
        }
      </p>
    </hgroup>
    if @me.may_write { <NewButton/> }
  </header>
  <data_table.Toolbar table={@table}>
    view filters() {
      if not @author_id.is_empty() {
        name = @listed.first()?.author else "one adviser"
        <button
          class="only-adviser"
          aria-label="Only {name}. Show everyone"
          on.click={@table.show(@query.with_filter_value("author", ""))}
        >
          <span>"Only {name}"</span><Icon name={icons.x}/>
        </button>
      }
    }
    <button disabled={@table.total == 0 or not @looking.is_finished} on.click={download()}>
      <Icon name={icons.download}/>"Download"
    </button>
  </data_table.Toolbar>
  if @looking.has_failed {
    <div class="alert danger row" role="alert">
      "The search couldn't be finished, so some recommendations may be missing."
      <button class="small end" on.click={@looking.try_again()}>"Try again"</button>
    </div>
  } else if @passages.failure is some(failure) and not @wanted.is_empty() {
    <p class="alert danger" role="alert">"The passages couldn't be shown. {failure.message}"</p>
  }
  <p class="searching muted" role="status">
    if not @looking.is_finished and not @looking.has_failed { "Searching reasoning and notes…" }
  </p>

  // Until then, the table would say that nothing was found.
  if @looking.is_finished or @table.total != 0 {
    <data_table.Table
      table={@table}
      label="Recommendations"
      empty="Nothing has been recommended yet."
    >
      view cell(row, field) {
        match field {
          "title" => <div>
            <a class="row-link" href="/recommendations/{row.id}">{row.title}</a>
            if passage_for(row) is some(passage) { <Quoted passage={passage}/> }
          </div>
          "target" => <div class="target">
            {row.target}<small class="measure">{row.measure}</small>
          </div>
          "check_on" => "{dates.day(row.check_on)}"
          "standing" => <StatusBadge status={row.status} verdict={row.verdict}/>
          else => "{@table.cell_text(row, field)}"
        }
      }
    </data_table.Table>
    <data_table.Footer table={@table}/>
  }
}

view Quoted(passage: Passage) {
  excerpt = passage.excerpt

  <p class="passage">
    <bdi class="source">
      match passage.source {
        :reasoning => "Reasoning"
        :note(rater) => "{rater}'s note"
      }
    </bdi>
    " "
    <bdi>
      if excerpt.is_cut_before { "…" }
      {excerpt.before}<mark>{excerpt.word}</mark>{excerpt.after}
      if excerpt.is_cut_after { "…" }
    </bdi>
  </p>
}
