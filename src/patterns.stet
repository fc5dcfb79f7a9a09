// Each adviser's record, from which the page draws their pattern.
import server/backend { Now, User }
import ../share/pattern { Decision }
import ./access { Caller }
import ./account
import ./journal { Entry }
import ./state { State }

// `decisions` are in order of check date. The three counts are of what has no verdict.
pub data Record {
  key adviser_id: Text,
  name: Text,
  decisions: List<Decision>,
  in_progress: Int,
  withdrawn: Int,
  lapsed: Int,
}

// What must never happen: that a bad call drops out of a record, or a good one is counted twice or
// for someone else.
spec fn Record.accounts_for_all(self, db: State) -> Bool {
  @decisions.size + @in_progress + @withdrawn + @lapsed == access.number_written(db, @adviser_id)
    and @decisions.all_distinct(it => it.id)
    and every judged in @decisions { db.recommendations.row(judged.id)?.owner == @adviser_id }
}

// Nor that a decision is put in the wrong box, or a withdrawal under another heading.
spec fn Record.is_sorted_rightly(self, db: State, caller: Caller) -> Bool {
  @withdrawn == journal.number_at(db, caller, @adviser_id, :withdrawn)
    and @lapsed == journal.number_at(db, caller, @adviser_id, :lapsed)
    and @decisions.size == journal.number_at(db, caller, @adviser_id, :judged)
    and every judged in @decisions { journal.verdict_of(db, caller, judged.id) == judged.verdict }
}

export query adviser(user: User, db: State, now: Now, id: Text) -> Record {
  claim if succeeds and db.is_valid() { result.adviser_id == id and result.accounts_for_all(db) }
  claim if succeeds and db.is_valid() { result.is_sorted_rightly(db, access.asking(user, now)) }

  caller = access.asking(user, now)
  access.check_sees_record(db, caller, id)
  record(db, id, journal.visible_entries(db, caller))
}

// The record of everyone who has ever recommended anything.
export query everyone(user: User, db: State, now: Now) -> List<Record> {
  claim if succeeds and db.is_valid() {
    every listed in result { listed.accounts_for_all(db) }
  }

  claim if succeeds and db.is_valid() {
    every listed in result { listed.is_sorted_rightly(db, access.asking(user, now)) }
  }

  claim if succeeds { result.all_distinct(it => it.adviser_id) }
  claim every id: Text {
    if succeeds and access.number_written(db, id) > 0 { result.any(it => it.adviser_id == id) }
  }

  caller = access.asking(user, now)
  access.check_sees_everyone(caller)
  entries = journal.visible_entries(db, caller)
  prove every id: Text {
    if access.number_written(db, id) > 0 { entries.any(it => it.author_id == id) }
  }

  var records = List<Record>()
  for id in Set.of(entries.map(it => it.author_id)) { records.push(record(db, id, entries)) }
  prove every listed in entries { records.any(it => it.adviser_id == listed.author_id) }
  records
}

fn record(db: State, adviser_id: Str, entries: [Entry]) -> Record {
  spec own = entries.filter(it => it.author_id == adviser_id)
  claim result.adviser_id == adviser_id
  claim result.decisions.size == own.count(it => it.verdict is not none)
  claim result.withdrawn == journal.count_at(entries, adviser_id, :withdrawn)
  claim result.lapsed == journal.count_at(entries, adviser_id, :lapsed)
  claim if entries.all(it => (it.verdict is not none) == (it.status == :judged)) {
    result.decisions.size + result.in_progress + result.withdrawn + result.lapsed == own.size
      and result.decisions.size == journal.count_at(entries, adviser_id, :judged)
  }

  claim every judged in result.decisions {
    any entry in entries {
      entry.author_id == adviser_id
        and entry.id == judged.id
        and entry.verdict == judged.verdict
        and entry.check_on == judged.check_on
    }
  }

  claim if entries.all_distinct(it => it.id) { result.decisions.all_distinct(it => it.id) }
  claim every i in 1..result.decisions.size {
    result.decisions[i - 1].check_on <= result.decisions[i].check_on
  }

  theirs = entries.filter(it => it.author_id == adviser_id)
  proof each_is_counted_once(theirs)
  proof headings_count_just_theirs(entries, adviser_id)
  prove if entries.all_distinct(it => it.id) { theirs.all_distinct(it => it.id) }
  decisions = decisions_among(theirs)
  Record {
    adviser_id,
    name: account.name_of(db, adviser_id),
    decisions: decisions.sorted_by(it => it.check_on),
    in_progress: theirs.count(it => it.status.is_in_progress),
    withdrawn: theirs.count(it => it.status == :withdrawn),
    lapsed: theirs.count(it => it.status == :lapsed),
  }
}

proof fn each_is_counted_once(entries: [Entry]) {
  claim if entries.all(it => (it.verdict is not none) == (it.status == :judged)) {
    entries.count(it => it.verdict is not none)
        + entries.count(it => it.status.is_in_progress)
        + entries.count(it => it.status == :withdrawn)
        + entries.count(it => it.status == :lapsed)
      == entries.size
  }

  if entries.size > 0 { each_is_counted_once(entries[..entries.size - 1]) }
}

proof fn headings_count_just_theirs(entries: [Entry], adviser_id: Str) {
  spec own = entries.filter(it => it.author_id == adviser_id)
  claim own.count(it => it.status == :withdrawn)
    == journal.count_at(entries, adviser_id, :withdrawn)
  claim own.count(it => it.status == :lapsed) == journal.count_at(entries, adviser_id, :lapsed)
  claim if entries.all(it => (it.verdict is not none) == (it.status == :judged)) {
    own.count(it => it.verdict is not none) == journal.count_at(entries, adviser_id, :judged)
  }

  if entries.size > 0 {
    headings_count_just_theirs(entries[..entries.size - 1], adviser_id)
  }
}

fn decisions_among(entries: [Entry]) -> List<Decision> {
  claim result.size == entries.count(it => it.verdict is not none)
  claim every judged in result {
    any entry in entries { decision(entry) == judged }
  }

  claim if entries.all_distinct(it => it.id) { result.all_distinct(it => it.id) }

  var decisions = List<Decision>()
  for done, entry in entries {
    invariant decisions.size == entries[..done].count(it => it.verdict is not none)
    invariant every judged in decisions {
      any i in 0..done { decision(entries[i]) == judged }
    }

    invariant if entries.all_distinct(it => it.id) {
      every judged in decisions {
        every i in done..entries.size { entries[i].id != judged.id }
      }
    }

    invariant if entries.all_distinct(it => it.id) { decisions.all_distinct(it => it.id) }

    if decision(entry) is some(judged) { decisions.push(judged) }
  }

  decisions
}

fn decision(entry: Entry) -> Decision? {
  Decision {
    id: entry.id,
    title: entry.title,
    check_on: entry.check_on,
    verdict: try entry.verdict,
  }
}
