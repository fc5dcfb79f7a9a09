// How a recommendation stands: its last days, its status, its tally and its verdict. None of those
// is saved. They're worked out from the rows that access.stet gives.
import time
import ../share/last_days { LastDays }
import ../share/singapore
import ../share/status { Status }
import ../share/verdict { Tally, Verdict, judge }
import ./access { Caller, Found, saved_in }
import ./state { State }

// ## Last days

// The day in Singapore on which version 1 was written.
pub fn first_day(db: State, found: Found) -> time.Date {
  claim if found.saved.wording.version == 1 {
    result == singapore.date(found.saved.wording.written_at)
  } else {
    saved_in(db.earlier_wordings.row((found.id, 1))) is some(first)
      and result == singapore.date(first.written_at)
  }

  // The lists ask this of every recommendation, and `access.wording` would copy its reasoning.
  if found.saved.wording.version == 1 { return singapore.date(found.saved.wording.written_at) }
  singapore.date(access.wording(db, found, 1).written_at)
}

pub fn last_days_of(db: State, found: Found) -> LastDays {
  last_days.of(first_day(db, found), found.saved.wording.proposal.check_on)
}

// The check date only comes first if it was chosen while the server's clock was set back.
pub fn has_closed(found: Found, last_day: time.Date, now: Moment) -> Bool {
  singapore.has_ended(last_day, now)
    or singapore.has_arrived(found.saved.wording.proposal.check_on, now)
}

// ## Status

pub fn status(db: State, found: Found, now: Moment) -> Status {
  spec stage = found.saved.stage
  claim (result == :withdrawn) == (stage is :withdrawn(_))
  claim (result == :judged) == (stage is :locked(_) and access.has_result(db, found))
  spec ratings_have_closed = singapore.has_ended(last_days_of(db, found).ratings, now)
    or singapore.has_arrived(found.saved.wording.proposal.check_on, now)
  claim (result == :closed) == (stage is :open and ratings_have_closed and is_rated(db, found))
  claim (result == :lapsed) == (stage is :open and ratings_have_closed and not is_rated(db, found))

  is_due = singapore.has_arrived(found.saved.wording.proposal.check_on, now)
  match found.saved.stage {
    :open if not has_closed(found, last_days_of(db, found).ratings, now) => :open
    :open => if is_rated(db, found) { :closed } else { :lapsed }
    :withdrawn(_) => :withdrawn
    :locked(_) if access.has_result(db, found) => :judged
    :locked(_) => if is_due { :due } else { :locked }
  }
}

fn is_rated(db: State, found: Found) -> Bool {
  claim result == (access.rater_ids(db, found).size > 0)
  claim result == (db.ratings.count_under((found.id, found.saved.wording.version)) > 0)

  rating_count(db, found) > 0
}

// Of the current wording.
pub fn rating_count(db: State, found: Found) -> Int {
  db.ratings.count_under((found.id, found.saved.wording.version))
}

// ## Verdicts

// How many raters of the current wording approved it, or else didn't, whoever is asking.
pub spec fn votes(db: State, found: Found, approves: Bool) -> Int {
  access.rater_ids(db, found).count(id => voted(db, found, id, approves))
}

spec fn voted(db: State, found: Found, rater_id: Text, approves: Bool) -> Bool {
  saved_in(db.ratings.row((found.id, found.saved.wording.version, rater_id))) is some(given)
    and given.approves == approves
}

// Returns none until the recommendation is locked.
pub fn tally(db: State, caller: Caller, found: Found) -> Tally? {
  claim (result is not none) == (found.saved.stage is :locked(_))
  claim if db.is_valid() and result is some(counted) {
    counted.approvals == votes(db, found, true) and counted.objections == votes(db, found, false)
  }

  if found.saved.stage is not :locked(_) { return none }
  version = found.saved.wording.version
  raters = access.rater_ids(db, found)
  var given = List<Bool>()
  for done, id in raters {
    invariant if db.is_valid() {
      given.count(approves => approves) == raters[..done].count(it => voted(db, found, it, true))
        and given.size
          == raters[..done].count(it => voted(db, found, it, true))
            + raters[..done].count(it => voted(db, found, it, false))
    }

    if access.rating(db, caller, found, version, id) is some(theirs) { given.push(theirs.approves) }
  }

  verdict.tally(given)
}

// Returns none until the chair has entered a figure.
pub fn verdict_on(db: State, caller: Caller, found: Found) -> Verdict? {
  claim if db.is_valid() and found.is_in(db) {
    (result is not none) == access.has_result(db, found)
  }

  claim if db.is_valid() and result is some(given) {
    given.is_sound == (votes(db, found, true) > votes(db, found, false))
      and access.latest_result(db, found) is some(newest)
      and given.is_success == verdict.meets(found.saved.wording.proposal.target, newest.actual)
  }

  latest = try access.latest_result(db, found)
  judge(try tally(db, caller, found), found.saved.wording.proposal.target, latest.actual)
}

// Who is asking, and when, has no say in a verdict.
pub proof fn every_reader_gets_the_same_verdict(db: State, one: Caller, other: Caller, id: Str) {
  claim if db.is_valid()
      and access.visible(db, one, id) is some(first)
      and access.visible(db, other, id) is some(second) {
    tally(db, one, first) == tally(db, other, second)
      and verdict_on(db, one, first) == verdict_on(db, other, second)
  }
}
