// Joins the journal's table to the search of reasoning and notes, which takes a while to finish.
import extra/data_table { Query }
import ../../src/journal { Entry }
import ./journal_rows { columns_for, row_for }
import ./quoting { quoting }
import ./searching { searching }

pub helper listing(entries: List<Entry>, query: Query, sees_everyone: Bool, on.query: Query) {
  pub live looking = searching(entries, query.search_words())
  live columns = columns_for(sees_everyone)

  // The page that's asked for may be still to be found. It stays in the address meanwhile, and the
  // last of those that have been found is shown.
  var pages_found = 1
  live page_to_show = if @looking.is_finished { query.page } else { min(query.page, @pages_found) }

  pub live table = data_table.table(
    entries.map(entry => row_for(entry, @looking.found_in(entry))),
    row => row.id,
    @columns,
    query.with_page(@page_to_show),
    default_sort: "-check_on",
    is_loading: not @looking.is_finished,
    own_filters: ["author"],
    on.query: on.query(value),
  )

  pub live quotes = quoting(@table, @columns, query.search_words())

  // A live value can't do this, since the table depends on it.
  task count_pages {
    restart on @table.page_count

    @pages_found = @table.page_count
  }
}
