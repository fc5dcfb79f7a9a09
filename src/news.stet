// What has become of someone's own recommendations, that they have yet to be told.
import server/rules
import ../share/verdict { judge }
import ./access { Caller, Found }
import ./standing
import ./state { database, Fact, State }

// This only saves anything at the first start.
pub fn begin() {
  if database.state().mail_began_at is not none { return }
  database.change(rules.no_caller(), (db, tx) => {
    tx.allow_when_full()
    db.mail_began_at = tx.now
  })
}

// `last_told` is what they were last told of it, if anything.
pub fn of(db: State, author: Caller, found: Found, last_told: Fact?) -> Fact? {
  claim if result is some(fact) { last_told != fact }
  claim if result is some(:judged(given)) { standing.verdict_on(db, author, found) == given }

  began_at = db.mail_began_at else panic("main saves that before it serves")
  current = try current_fact(db, author, found)
  known = if last_told is none { fact_at(db, author, found, began_at) } else { last_told }
  if known == current { none } else { current }
}

// Returns none unless it has been locked, or has lapsed.
fn current_fact(db: State, author: Caller, found: Found) -> Fact? {
  match standing.status(db, found, author.now) {
    :open | :closed | :withdrawn => none
    :lapsed => :lapsed
    :locked | :due => :locked
    :judged => :judged(try standing.verdict_on(db, author, found))
  }
}

// How it stood at `then`.
fn fact_at(db: State, author: Caller, found: Found, then: Moment) -> Fact? {
  if standing.status(db, found, then) == :lapsed { return :lapsed }
  :locked(lock) = found.saved.stage else return none
  if lock.at >= then { return none }
  figures = access.results(db, found)
  counted = figures.last_where(it => it.at < then) else return :locked
  target = found.saved.wording.proposal.target
  :judged(judge(try standing.tally(db, author, found), target, counted.actual))
}
