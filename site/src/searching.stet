// Looks for a search's words in what was written about each of the journal's entries.
import ../../share/words
import ../../src/journal { Entry }
import ../../src/search

// The server reads this many of the largest recommendations in about a tenth of a second.
const batch_size = 500

// One entry's result. `said` has the spellings that were found, while it had that stamp.
data Searched { stamp: Text, said: Text = "" }

// `typed` has the words, folded.
pub helper searching(entries: List<Entry>, typed: List<Text>) {
  // By id. An earlier search's results stay until this one has finished.
  var results = Map<Text, Searched>()
  var searched_for = List<Text>()
  pub var has_failed = false

  live spellings = typed.flat_map(words.spellings)
  live waiting = entries.filter(it => is_waiting(it)).map(it => (it.id, it.stamp))
  pub live is_finished = @waiting.is_empty()

  fn is_waiting(entry: Entry) -> Bool {
    not @spellings.is_empty()
      and (@searched_for != @spellings or @results.get(entry.id)?.stamp != entry.stamp)
  }

  // Whichever search found them, these are in the entry's writings until its stamp changes.
  pub fn found_in(entry: Entry) -> Text {
    result = @results.get(entry.id) else return ""
    if result.stamp == entry.stamp { result.said } else { "" }
  }

  pub fn try_again() { @has_failed = false }

  task keep_up {
    restart on @spellings

    @has_failed = false
    loop {
      await until not @is_finished and not @has_failed
      await search_in(@waiting, @spellings) catch _ { @has_failed = true }
    }
  }

  fn search_in(stamped: List<(Text, Text)>, sought: List<Text>) {
    var hits = List<search.Hit>()
    for batch in stamped.chunks(batch_size) {
      hits.extend(await Server.search.hits(batch.map(it => it.0), sought))
    }

    // The table goes through all its rows again whenever one changes, so it's told just once.
    if @searched_for != sought { (@searched_for, @results) = (sought, Map()) }
    for (id, stamp) in stamped { @results[id] = Searched { stamp } }
    for hit in hits { @results[hit.id].said = hit.spellings.join(" ") }
  }
}
