// Who may see and do what. Queries and mutations get their rows from these functions, and don't
// test the user themselves.
part actions

import calls
import time
import server/backend { Tx, User }
import server/members { Member }
import server/private_rows { Private }
import ../share/dates
import ../share/last_days { LastDays }
import ../share/roles { Role }
import ../share/singapore
import ../share/status { Status }
import ../share/verdict { Tally, Verdict, judge }
import ./state { Fact, Rating, Recommendation, Result, State, Wording }

pub type Duty = write | see_everyone | rate | manage_people

// A higher role doesn't include a lower one, since the chair doesn't write.
pub table may(role: Role, duty: Duty) -> Bool {
  :adviser or :committee | :write                 => true
  :committee or :chair   | :see_everyone or :rate => true
  :chair                 | :manage_people         => true
  _                      | _                      => false
}

// Who is asking, and when. Only this module can make one, so an export can't ask as someone else.
pub check Caller { pub readonly id: Text, pub readonly role: Role, pub readonly now: Moment }

pub fn asking(user: User, now: Moment) -> Caller {
  claim result.id == user.id and result.role == roles.with_rank(user.role) and result.now == now

  Caller { id: user.id, role: roles.with_rank(user.role), now }
}

// A mutation's caller comes from its transaction, since that's who `State.rules` judges.
pub fn acting(tx: Tx) -> Caller {
  claim result.id == tx.user_id and result.role == roles.with_rank(tx.role) and result.now == tx.now

  Caller { id: tx.user_id, role: roles.with_rank(tx.role), now: tx.now }
}

// A mail is written as its reader would be answered. package.stet keeps this from the exports.
pub fn mailed(reader: Member, now: Moment) -> Caller {
  claim result.id == reader.id and result.role == roles.with_rank(reader.role) and result.now == now

  Caller { id: reader.id, role: roles.with_rank(reader.role), now }
}

pub fn check_may_write(caller: Caller) {
  if not may(caller.role, :write) {
    fail calls.forbidden("The chair locks and scores recommendations, and so can't write one.")
  }
}

pub fn Caller.sees_work_of(self, author_id: Str) -> Bool {
  claim result == (@id == author_id or @role != :adviser)

  @id == author_id or may(@role, :see_everyone)
}

pub fn check_sees_everyone(caller: Caller) {
  if not may(caller.role, :see_everyone) {
    fail calls.forbidden("Only the committee can see the whole office's pattern.")
  }
}

pub fn check_sees_record(db: State, caller: Caller, adviser_id: Str) {
  if not (caller.sees_work_of(adviser_id) and db.names.has(adviser_id)) {
    fail calls.not_found("There's no such adviser.")
  }
}

// ## Recommendations

// A recommendation that the caller may see.
pub check Found {
  pub readonly id: Text,
  pub readonly author_id: Text,
  pub readonly saved: Recommendation,
}

pub spec fn Found.is_in(self, db: State) -> Bool {
  db.recommendations.row(@id)?.owner == @author_id
    and saved_in(db.recommendations.row(@id)) == @saved
}

// What a private row holds. Only a claim can call this.
pub spec fn saved_in<T: Copy>(stored: Private<T>?) -> T? {
  row = try stored
  try row.read(private_rows.read_as(row.owner))
}

pub fn visible(db: State, caller: Caller, id: Str) -> Found? {
  claim (result is not none)
    == (db.recommendations.row(id) is some(stored)
      and (stored.owner == caller.id or caller.role != :adviser))
  claim if result is some(found) { found.id == id and found.is_in(db) }

  row = try db.recommendations.get(id)
  if not caller.sees_work_of(row.owner) { return none }
  Found { id, author_id: row.owner, saved: try row.read(private_rows.read_as(row.owner)) }
}

// Another adviser's recommendation gets the same refusal as one that doesn't exist.
pub fn find(db: State, caller: Caller, id: Str) -> Found {
  visible(db, caller, id) else fail calls.not_found("There's no such recommendation.")
}

// `version` may be the current one, or any before it.
pub fn wording(db: State, found: Found, version: Int) -> Wording {
  if version == found.saved.wording.version { return found.saved.wording }
  row = db.earlier_wordings.get((found.id, version)) else panic("no wording is lost")
  row.read(private_rows.read_as(found.author_id)) else panic("a wording belongs to its author")
}

// The day in Singapore on which version 1 was written.
pub fn first_day(db: State, found: Found) -> time.Date {
  claim if found.saved.wording.version == 1 {
    result == singapore.date(found.saved.wording.written_at)
  } else {
    saved_in(db.earlier_wordings.row((found.id, 1))) is some(first)
      and result == singapore.date(first.written_at)
  }

  // The lists ask this of every recommendation, and `wording` would copy its reasoning.
  if found.saved.wording.version == 1 { return singapore.date(found.saved.wording.written_at) }
  singapore.date(wording(db, found, 1).written_at)
}

pub fn last_days_of(db: State, found: Found) -> LastDays {
  last_days.of(first_day(db, found), found.saved.wording.proposal.check_on)
}

// The check date only comes first if it was chosen while the server's clock was set back.
fn has_closed(found: Found, last_day: time.Date, now: Moment) -> Bool {
  singapore.has_ended(last_day, now)
    or singapore.has_arrived(found.saved.wording.proposal.check_on, now)
}

pub spec fn number_written(db: State, author_id: Str) -> Int {
  db.recommendations.keys_in(:all).count(id => db.recommendations.row(id)?.owner == author_id)
}

pub spec fn may_see(db: State, caller: Caller, id: Text) -> Bool {
  db.recommendations.row(id) is some(stored)
    and (stored.owner == caller.id or caller.role != :adviser)
}

pub fn status(db: State, found: Found, now: Moment) -> Status {
  spec stage = found.saved.stage
  claim (result == :withdrawn) == (stage is :withdrawn(_))
  claim (result == :judged) == (stage is :locked(_) and has_result(db, found))
  spec ratings_have_closed = singapore.has_ended(last_days_of(db, found).ratings, now)
    or singapore.has_arrived(found.saved.wording.proposal.check_on, now)
  claim (result == :closed) == (stage is :open and ratings_have_closed and is_rated(db, found))
  claim (result == :lapsed) == (stage is :open and ratings_have_closed and not is_rated(db, found))

  is_due = singapore.has_arrived(found.saved.wording.proposal.check_on, now)
  match found.saved.stage {
    :open if not has_closed(found, last_days_of(db, found).ratings, now) => :open
    :open => if is_rated(db, found) { :closed } else { :lapsed }
    :withdrawn(_) => :withdrawn
    :locked(_) if has_result(db, found) => :judged
    :locked(_) => if is_due { :due } else { :locked }
  }
}

// ## Ratings

fn is_rated(db: State, found: Found) -> Bool {
  claim result == (rater_ids(db, found).size > 0)
  claim result == (db.ratings.count_under((found.id, found.saved.wording.version)) > 0)

  rating_count(db, found) > 0
}

// Of the current wording.
fn rating_count(db: State, found: Found) -> Int {
  db.ratings.count_under((found.id, found.saved.wording.version))
}

// Who has rated the current wording isn't a secret.
pub fn rater_ids(db: State, found: Found) -> List<Text> {
  claim every id: Text {
    result.has(id) == db.ratings.has((found.id, found.saved.wording.version, id))
  }

  claim result.all_distinct(id => id)

  db.ratings.keys_in(:under((found.id, found.saved.wording.version))).map(key => key.2)
}

// The latest wording before the current one that the caller rated.
pub fn earlier_rated_version(db: State, caller: Caller, found: Found) -> Int? {
  spec current = found.saved.wording.version
  claim if result is some(version) {
    version < current and db.ratings.has((found.id, version, caller.id))
  }

  claim every other: Int {
    if other < current and db.ratings.has((found.id, other, caller.id)) {
      result is some(version) and other <= version
    }
  }

  keys = db.ratings.keys_in(:under(found.id))
  keys.last_where(key => key.1 < found.saved.wording.version and key.2 == caller.id)?.1
}

// Returns none if that person hasn't rated that version, or if their rating is sealed.
pub fn rating(db: State, caller: Caller, found: Found, version: Int, rater_id: Str) -> Rating? {
  claim if result is not none and rater_id != caller.id {
    found.saved.stage is :locked(_) and version == found.saved.wording.version
  }

  // No rating is dropped or altered, for its rater or once it's locked.
  claim if db.is_valid()
      and (rater_id == caller.id
        or (found.saved.stage is :locked(_) and version == found.saved.wording.version)) {
    result == saved_in(db.ratings.row((found.id, version, rater_id)))
  }

  is_unsealed = found.saved.stage is :locked(_) and version == found.saved.wording.version
  if rater_id != caller.id and not is_unsealed { return none }
  row = try db.ratings.get((found.id, version, rater_id))
  try row.read(private_rows.read_as(rater_id))
}

// How many raters of the current wording approved it, or else didn't, whoever is asking.
pub spec fn votes(db: State, found: Found, approves: Bool) -> Int {
  rater_ids(db, found).count(id => voted(db, found, id, approves))
}

spec fn voted(db: State, found: Found, rater_id: Text, approves: Bool) -> Bool {
  saved_in(db.ratings.row((found.id, found.saved.wording.version, rater_id))) is some(given)
    and given.approves == approves
}

// Returns none until the recommendation is locked.
pub fn tally(db: State, caller: Caller, found: Found) -> Tally? {
  claim (result is not none) == (found.saved.stage is :locked(_))
  claim if db.is_valid() and result is some(counted) {
    counted.approvals == votes(db, found, true) and counted.objections == votes(db, found, false)
  }

  if found.saved.stage is not :locked(_) { return none }
  version = found.saved.wording.version
  raters = rater_ids(db, found)
  var given = List<Bool>()
  for done, id in raters {
    invariant if db.is_valid() {
      given.count(approves => approves) == raters[..done].count(it => voted(db, found, it, true))
        and given.size
          == raters[..done].count(it => voted(db, found, it, true))
            + raters[..done].count(it => voted(db, found, it, false))
    }

    if rating(db, caller, found, version, id) is some(theirs) { given.push(theirs.approves) }
  }

  verdict.tally(given)
}

// ## Results

fn has_result(db: State, found: Found) -> Bool {
  claim result == any number: Int { db.results.has((found.id, number)) }

  db.results.count_under(found.id) > 0
}

// Oldest first.
pub fn results(db: State, found: Found) -> List<Result> {
  reader = private_rows.read_as(found.author_id)
  db.results.all().under(found.id).values().filter_map(row => row.read(reader).map(it => copy it))
}

// The figure that counts.
pub fn latest_result(db: State, found: Found) -> Result? {
  claim if db.is_valid() and found.is_in(db) { (result is not none) == has_result(db, found) }
  claim every number: Int {
    if db.is_valid() and found.is_in(db) and is_newest(db, found.id, number) {
      result == saved_in(db.results.row((found.id, number)))
    }
  }

  row = try db.results.get(try db.results.keys_in(:under(found.id)).last())
  try row.read(private_rows.read_as(found.author_id))
}

spec fn is_newest(db: State, id: Text, number: Int) -> Bool {
  db.results.has((id, number)) and every other: Int {
    if db.results.has((id, other)) { other <= number }
  }
}

// Returns none until the chair has entered a figure.
pub fn verdict_on(db: State, caller: Caller, found: Found) -> Verdict? {
  claim if db.is_valid() and found.is_in(db) { (result is not none) == has_result(db, found) }
  claim if db.is_valid() and result is some(given) {
    given.is_sound == (votes(db, found, true) > votes(db, found, false))
      and latest_result(db, found) is some(newest)
      and given.is_success == verdict.meets(found.saved.wording.proposal.target, newest.actual)
  }

  latest = try latest_result(db, found)
  judge(try tally(db, caller, found), found.saved.wording.proposal.target, latest.actual)
}

// Who is asking, and when, has no say in a verdict.
pub proof fn every_reader_gets_the_same_verdict(db: State, one: Caller, other: Caller, id: Str) {
  claim if db.is_valid()
      and visible(db, one, id) is some(first)
      and visible(db, other, id) is some(second) {
    tally(db, one, first) == tally(db, other, second)
      and verdict_on(db, one, first) == verdict_on(db, other, second)
  }
}

// ## Mail

// What the caller's morning mail last said of a recommendation, under that heading.
pub fn told(db: State, caller: Caller, id: Str, heading: Str) -> Fact? {
  row = try db.told.get((caller.id, id, heading))
  row.read(private_rows.read_as(caller.id))?.fact
}
