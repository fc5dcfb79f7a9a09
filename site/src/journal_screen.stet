// Every recommendation that the reader may see, to search, filter and sort.
import icons { Icon }
import extra/data_table { Query }
import ../../share/dates
import ../../share/verdict { Verdict }
import ../../src/account { Profile }
import ../../src/journal { Entry }
import ./badges { StatusBadge }
import ./journal_file
import ./journal_rows { Row }
import ./layout { NewButton, Shell }
import ./listing { listing }
import ./quoting { Quoted, quoting }
import ./searching { searching }

// Where the journal lists the decisions that got this verdict, for one adviser or for all. It goes
// by their id, since a name may be shared or changed.
pub fn address_for(verdict: Verdict, adviser_id: Text?) -> Href {
  var query = Query {}.with_filter_value("standing", verdict.label)
  if adviser_id is some(id) { query = query.with_filter_value("author", id) }
  "/journal?filter={query.filter}"
}

view JournalScreen(
  edit search: Text = "",
  edit filter: Text = "",
  edit sort: Text = "",
  edit page: Int = 1,
  edit page_size: Int = 25,
) at "/journal" in Shell {
  live me = await Server.account.me()
  live entries = await Server.journal.entries()
  live query = Query {
    search: @search,
    filter: @filter,
    sort: @sort,
    page: @page,
    page_size: @page_size,
  }

  live author_id = @query.filter_value("author")
  live listed = @entries.filter(it => @author_id.is_empty() or it.author_id == @author_id)
  live journal = listing(
    @listed,
    @query,
    @me.sees_everyone,
    on.query: (@search, @filter, @sort, @page, @page_size) = value.parts(),
  )

  <title>"Journal"</title>
  <Heading me={@me}/>
  <data_table.Toolbar table={@journal.table}>
    view filters() {
      if not @author_id.is_empty() {
        <OnlyAdviser
          name={@listed.first()?.author else "one adviser"}
          on.clear={@journal.table.show(@query.with_filter_value("author", ""))}
        />
      }
    }
    <button
      disabled={@journal.table.total == 0 or not @journal.looking.is_finished}
      on.click={journal_file.download(@entries, @journal.table.matching_rows().map(it => it.id))}
    >
      <Icon name={icons.download}/>"Download"
    </button>
  </data_table.Toolbar>
  <SearchStatus looking={@journal.looking} quotes={@journal.quotes}/>

  // Until then, the table would say that nothing was found.
  if @journal.looking.is_finished or @journal.table.total != 0 {
    <JournalTable table={@journal.table} quotes={@journal.quotes}/>
  }
}

view Heading(me: Profile) {
  <header>
    <hgroup>
      <h1>"Journal"</h1>
      <p>
        if me.sees_everyone {
          "Everything the office's advisers have recommended."
        } else {
          "Everything you've recommended."
        }
      </p>
    </hgroup>
    if me.may_write { <NewButton/> }
  </header>
}

view OnlyAdviser(name: Str, on.clear) {
  <button class="only-adviser" aria-label="Only {name}. Show everyone" on.click={on.clear()}>
    <span>"Only {name}"</span><Icon name={icons.x}/>
  </button>
}

view SearchStatus(looking: searching, quotes: quoting) {
  if looking.has_failed {
    <div class="alert danger row" role="alert">
      "The search couldn't be finished, so some recommendations may be missing."
      <button class="small end" on.click={looking.try_again()}>"Try again"</button>
    </div>
  } else if quotes.failure is some(failure) {
    <p class="alert danger" role="alert">"The passages couldn't be shown. {failure.message}"</p>
  }
  <p class="searching muted" role="status">
    if not looking.is_finished and not looking.has_failed { "Searching reasoning and notes…" }
  </p>
}

view JournalTable(table: data_table.table<Row>, quotes: quoting) {
  <data_table.Table table={table} label="Recommendations" empty="Nothing has been recommended yet.">
    view cell(row, field) {
      match field {
        "title" => <div>
          <a class="row-link" href="/recommendations/{row.id}">{row.title}</a>
          if quotes.passage_for(row) is some(passage) { <Quoted passage={passage}/> }
        </div>
        "target" => <div class="target">
          {row.target}<small class="measure">{row.measure}</small>
        </div>
        "check_on" => "{dates.day(row.check_on)}"
        "standing" => <StatusBadge status={row.status} verdict={row.verdict}/>
        else => "{table.cell_text(row, field)}"
      }
    }
  </data_table.Table>
  <data_table.Footer table={table}/>
}
