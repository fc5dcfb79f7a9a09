// Looks for a search's words in what was written about each of the journal's entries.
import ../../share/words
import ../../src/journal { Entry }
import ../../src/search

// The server reads this many of the largest recommendations in about a tenth of a second.
const batch_size = 500

// `typed` has the words, folded.
pub helper searching(entries: List<Entry>, typed: List<Text>) {
  // By id, the spellings that were found. An earlier search's stay until this one has finished.
  var found = Map<Text, Text>()
  pub var has_failed = false
  var searched_for = List<Text>()
  var searched = Map<Text, Text>()  // By id, the stamp that the entry then had.

  live spellings = typed.flat_map(words.spellings)
  live waiting = entries.filter(it => is_waiting(it)).map(it => (it.id, it.stamp))
  pub live is_finished = @waiting.is_empty()

  fn is_waiting(entry: Entry) -> Bool {
    not @spellings.is_empty()
      and (@searched_for != @spellings or @searched.get(entry.id) != entry.stamp)
  }

  // Whichever search found them, these are in the entry's writings until its stamp changes.
  pub fn found_in(entry: Entry) -> Text {
    if @searched.get(entry.id) != entry.stamp { return "" }
    @found.get(entry.id) else ""
  }

  pub fn try_again() { @has_failed = false }

  task keep_up {
    restart on @spellings

    @has_failed = false
    loop {
      await until not @is_finished and not @has_failed
      await search_in(@waiting, @spellings) catch _ { @has_failed = true }
    }
  }

  fn search_in(stamped: List<(Text, Text)>, sought: List<Text>) {
    var hits = List<search.Hit>()
    for batch in stamped.chunks(batch_size) {
      hits.extend(await Server.search.hits(batch.map(it => it.0), sought))
    }

    // The table goes through all its rows again whenever one changes, so it's told just once.
    if @searched_for != sought { (@searched_for, @searched, @found) = (sought, Map(), Map()) }

    for (id, stamp) in stamped {
      @searched[id] = stamp
      _ = @found.swap_remove(id)
    }

    for hit in hits { @found[hit.id] = hit.spellings.join(" ") }
  }
}
