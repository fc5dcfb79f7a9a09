// Recommendations in brief, for the screens that list several.
import crc
import time
import server/backend { Now, User }
import ../share/figures { Figure }
import ../share/proposal { AssetClass, Target }
import ../share/status { Status }
import ../share/verdict { Tally, Verdict }
import ./access { Caller, Found }
import ./account
import ./standing
import ./state { State }

pub data Entry {
  key id: Text,
  title: Text,
  author_id: Text,
  author: Text,
  asset_class: AssetClass,
  target: Target,
  check_on: time.Date,
  rate_by: time.Date,  // The last day for ratings.
  status: Status,
  rater_count: Int,
  tally: Tally?,
  actual: Figure?,
  verdict: Verdict?,
  stamp: Text,  // Changes with the reasoning and notes that the reader may read.
}

// Everything that the caller may see, oldest first.
export query entries(user: User, db: State, now: Now) -> List<Entry> {
  visible_entries(db, access.asking(user, now))
}

// This opens one recommendation at a time, since all their reasoning may not fit in a request's
// memory.
pub fn visible_entries(db: State, caller: Caller) -> List<Entry> {
  claim result.map(it => it.id)
    == db.recommendations.keys_in(:all).filter(id => access.may_see(db, caller, id))
  claim result.all_distinct(it => it.id)
  claim every listed in result { db.recommendations.row(listed.id)?.owner == listed.author_id }
  claim if db.is_valid() {
    every listed in result { (listed.verdict is not none) == (listed.status == :judged) }
  }

  claim every author_id: Text {
    result.count(it => it.author_id == author_id)
      == if caller.sees_work_of(author_id) { access.number_written(db, author_id) } else { 0 }
  }

  claim every listed in result { listed.verdict == verdict_of(db, caller, listed.id) }
  claim every author_id: Text, status: Status {
    count_at(result, author_id, status) == number_at(db, caller, author_id, status)
  }

  ids = db.recommendations.keys_in(:all)
  var seen = List<Entry>()
  for done, id in ids {
    invariant seen.map(it => it.id) == ids[..done].filter(it => access.may_see(db, caller, it))
    invariant every listed in seen { db.recommendations.row(listed.id)?.owner == listed.author_id }
    invariant if db.is_valid() {
      every listed in seen { (listed.verdict is not none) == (listed.status == :judged) }
    }

    invariant every author_id: Text {
      seen.count(it => it.author_id == author_id)
        == if caller.sees_work_of(author_id) {
          ids[..done].count(it => db.recommendations.row(it)?.owner == author_id)
        } else {
          0
        }
    }

    invariant every listed in seen { listed.verdict == verdict_of(db, caller, listed.id) }
    invariant every author_id: Text, status: Status {
      count_at(seen, author_id, status)
        == ids[..done].count(it => is_at(db, caller, it, author_id, status))
    }

    if access.visible(db, caller, id) is some(found) { seen.push(entry(db, caller, found)) }
  }

  seen
}

// The recommendation behind one of the caller's `visible_entries`.
pub fn opened(db: State, caller: Caller, listed: Entry) -> Found {
  access.visible(db, caller, listed.id) else panic("only what the caller may see is listed")
}

pub spec fn count_at(entries: [Entry], author_id: Str, status: Status) -> Int {
  entries.count(it => it.author_id == author_id and it.status == status)
}

pub spec fn verdict_of(db: State, caller: Caller, id: Text) -> Verdict? {
  standing.verdict_on(db, caller, try access.visible(db, caller, id))
}

// How many of an author's recommendations have this status, among those that the caller may see.
pub spec fn number_at(db: State, caller: Caller, author_id: Str, status: Status) -> Int {
  db.recommendations.keys_in(:all).count(id => is_at(db, caller, id, author_id, status))
}

spec fn is_at(db: State, caller: Caller, id: Text, author_id: Str, status: Status) -> Bool {
  access.visible(db, caller, id) is some(found)
    and found.author_id == author_id
    and standing.status(db, found, caller.now) == status
}

pub fn entry(db: State, caller: Caller, found: Found) -> Entry {
  claim result.id == found.id and result.author_id == found.author_id
  claim result.check_on == found.saved.wording.proposal.check_on
  claim result.status == standing.status(db, found, caller.now)
  claim if db.is_valid() and found.is_in(db) {
    (result.verdict is not none) == (result.status == :judged)
  }

  claim result.verdict == standing.verdict_on(db, caller, found)
  claim result.tally == standing.tally(db, caller, found)
  claim result.actual == access.latest_result(db, found)?.actual

  proposal = found.saved.wording.proposal
  Entry {
    id: found.id,
    title: proposal.title,
    author_id: found.author_id,
    author: account.name_of(db, found.author_id),
    asset_class: proposal.asset_class,
    target: proposal.target,
    check_on: proposal.check_on,
    rate_by: standing.last_days_of(db, found).ratings,
    status: standing.status(db, found, caller.now),
    rater_count: access.rater_ids(db, found).size,
    tally: standing.tally(db, caller, found),
    actual: access.latest_result(db, found)?.actual,
    verdict: standing.verdict_on(db, caller, found),
    stamp: stamp(db, caller, found),
  }
}

// It tells an open search which entries to look at again. Nobody else's note may go into it.
fn stamp(db: State, caller: Caller, found: Found) -> Text {
  if found.saved.stage is :locked(_) { return "locked" }
  version = found.saved.wording.version
  mine = access.rating(db, caller, found, version, caller.id) else return "{version}"
  "{version} {crc.crc32(0, mine.note)}"
}
