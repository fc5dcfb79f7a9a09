// Each adviser's record, from which the page draws their pattern.
import server/backend { Now, User }
import ../share/pattern { Decision }
import ./access { Caller }
import ./account
import ./journal { Entry }
import ./state { State }

// `decisions` are in order of check date. The three counts are of what has no verdict.
pub data Record {
  key adviser_id: Text,
  name: Text,
  decisions: List<Decision>,
  in_progress: Int,
  withdrawn: Int,
  lapsed: Int,
}

export query adviser(user: User, db: State, now: Now, id: Text) -> Record {
  caller = access.asking(user, now)
  access.check_sees_record(db, caller, id)
  record(db, id, journal.visible_entries(db, caller))
}

// The record of everyone who has ever recommended anything.
export query everyone(user: User, db: State, now: Now) -> List<Record> {
  caller = access.asking(user, now)
  access.check_sees_everyone(caller)
  entries = journal.visible_entries(db, caller)
  var records = List<Record>()
  for id in Set.of(entries.map(it => it.author_id)) { records.push(record(db, id, entries)) }
  records
}

fn record(db: State, adviser_id: Str, entries: [Entry]) -> Record {
  theirs = entries.filter(it => it.author_id == adviser_id)
  Record {
    adviser_id,
    name: account.name_of(db, adviser_id),
    decisions: theirs.filter_map(decision).sorted_by(it => it.check_on),
    in_progress: theirs.count(it => it.status.is_in_progress),
    withdrawn: theirs.count(it => it.status == :withdrawn),
    lapsed: theirs.count(it => it.status == :lapsed),
  }
}

fn decision(entry: Entry) -> Decision? {
  Decision {
    id: entry.id,
    title: entry.title,
    check_on: entry.check_on,
    verdict: try entry.verdict,
  }
}
