// Who may see and do what. Queries and mutations get their rows from these functions, and don't
// test the user themselves.
part actions

import calls
import server/backend { Tx, User }
import server/members { Member }
import server/private_rows { Private }
import ../share/dates
import ../share/roles { Role }
import ../share/singapore
import ../share/status { Status }
import ./account
import ./standing
import ./state { Fact, Rating, Recommendation, Result, State, Wording }

// actions.stet says who may do what to a recommendation.
pub type Duty = write | see_everyone | manage_people

// A higher role doesn't include a lower one, since the chair doesn't write.
pub table may(role: Role, duty: Duty) -> Bool {
  :adviser or :committee | :write         => true
  :committee or :chair   | :see_everyone  => true
  :chair                 | :manage_people => true
  _                      | _              => false
}

// Who is asking, and when. Only this module can make one, so an export can't ask as someone else.
pub check Caller { pub readonly id: Text, pub readonly role: Role, pub readonly now: Moment }

pub fn asking(user: User, now: Moment) -> Caller {
  claim result.id == user.id and result.role == roles.with_rank(user.role) and result.now == now

  Caller { id: user.id, role: roles.with_rank(user.role), now }
}

// A mutation's caller comes from its transaction, since that's who `State.rules` judges.
pub fn acting(tx: Tx) -> Caller {
  claim result.id == tx.user_id and result.role == roles.with_rank(tx.role) and result.now == tx.now

  Caller { id: tx.user_id, role: roles.with_rank(tx.role), now: tx.now }
}

// A mail is written as its reader would be answered. package.stet keeps this from the exports.
pub fn mailed(reader: Member, now: Moment) -> Caller {
  claim result.id == reader.id and result.role == roles.with_rank(reader.role) and result.now == now

  Caller { id: reader.id, role: roles.with_rank(reader.role), now }
}

pub fn check_may_write(caller: Caller) {
  if not may(caller.role, :write) {
    fail calls.forbidden("The chair locks and scores recommendations, and so can't write one.")
  }
}

pub fn Caller.sees_work_of(self, author_id: Str) -> Bool {
  claim result == (@id == author_id or @role != :adviser)

  @id == author_id or may(@role, :see_everyone)
}

pub fn check_sees_everyone(caller: Caller) {
  if not may(caller.role, :see_everyone) {
    fail calls.forbidden("Only the committee can see the whole office's pattern.")
  }
}

pub fn check_sees_record(db: State, caller: Caller, adviser_id: Str) {
  if not (caller.sees_work_of(adviser_id) and db.names.has(adviser_id)) {
    fail calls.not_found("There's no such adviser.")
  }
}

// ## Recommendations

// A recommendation that the caller may see.
pub check Found {
  pub readonly id: Text,
  pub readonly author_id: Text,
  pub readonly saved: Recommendation,
}

pub spec fn Found.is_in(self, db: State) -> Bool {
  db.recommendations.row(@id)?.owner == @author_id
    and saved_in(db.recommendations.row(@id)) == @saved
}

// What a private row holds. Only a claim can call this.
pub spec fn saved_in<T: Copy>(stored: Private<T>?) -> T? {
  row = try stored
  try row.read(private_rows.read_as(row.owner))
}

pub fn visible(db: State, caller: Caller, id: Str) -> Found? {
  claim (result is not none)
    == (db.recommendations.row(id) is some(stored)
      and (stored.owner == caller.id or caller.role != :adviser))
  claim if result is some(found) { found.id == id and found.is_in(db) }

  row = try db.recommendations.get(id)
  if not caller.sees_work_of(row.owner) { return none }
  Found { id, author_id: row.owner, saved: try row.read(private_rows.read_as(row.owner)) }
}

// Another adviser's recommendation gets the same refusal as one that doesn't exist.
pub fn find(db: State, caller: Caller, id: Str) -> Found {
  visible(db, caller, id) else fail calls.not_found("There's no such recommendation.")
}

// `version` may be the current one, or any before it.
pub fn wording(db: State, found: Found, version: Int) -> Wording {
  if version == found.saved.wording.version { return found.saved.wording }
  row = db.earlier_wordings.get((found.id, version)) else panic("no wording is lost")
  row.read(private_rows.read_as(found.author_id)) else panic("a wording belongs to its author")
}

pub spec fn number_written(db: State, author_id: Str) -> Int {
  db.recommendations.keys_in(:all).count(id => db.recommendations.row(id)?.owner == author_id)
}

pub spec fn may_see(db: State, caller: Caller, id: Text) -> Bool {
  db.recommendations.row(id) is some(stored)
    and (stored.owner == caller.id or caller.role != :adviser)
}

// ## Ratings

// Who has rated the current wording isn't a secret.
pub fn rater_ids(db: State, found: Found) -> List<Text> {
  claim every id: Text {
    result.has(id) == db.ratings.has((found.id, found.saved.wording.version, id))
  }

  claim result.all_distinct(id => id)

  db.ratings.keys_in(:under((found.id, found.saved.wording.version))).map(key => key.2)
}

// The latest wording before the current one that the caller rated.
pub fn earlier_rated_version(db: State, caller: Caller, found: Found) -> Int? {
  spec current = found.saved.wording.version
  claim if result is some(version) {
    version < current and db.ratings.has((found.id, version, caller.id))
  }

  claim every other: Int {
    if other < current and db.ratings.has((found.id, other, caller.id)) {
      result is some(version) and other <= version
    }
  }

  keys = db.ratings.keys_in(:under(found.id))
  keys.last_where(key => key.1 < found.saved.wording.version and key.2 == caller.id)?.1
}

// Returns none if that person hasn't rated that version, or if their rating is sealed.
pub fn rating(db: State, caller: Caller, found: Found, version: Int, rater_id: Str) -> Rating? {
  claim if result is not none and rater_id != caller.id {
    found.saved.stage is :locked(_) and version == found.saved.wording.version
  }

  // No rating is dropped or altered, for its rater or once it's locked.
  claim if db.is_valid()
      and (rater_id == caller.id
        or (found.saved.stage is :locked(_) and version == found.saved.wording.version)) {
    result == saved_in(db.ratings.row((found.id, version, rater_id)))
  }

  is_unsealed = found.saved.stage is :locked(_) and version == found.saved.wording.version
  if rater_id != caller.id and not is_unsealed { return none }
  row = try db.ratings.get((found.id, version, rater_id))
  try row.read(private_rows.read_as(rater_id))
}

// ## Results

pub fn has_result(db: State, found: Found) -> Bool {
  claim result == any number: Int { db.results.has((found.id, number)) }

  db.results.count_under(found.id) > 0
}

// Oldest first.
pub fn results(db: State, found: Found) -> List<Result> {
  reader = private_rows.read_as(found.author_id)
  db.results.all().under(found.id).values().filter_map(row => row.read(reader).map(it => copy it))
}

// The figure that counts.
pub fn latest_result(db: State, found: Found) -> Result? {
  claim if db.is_valid() and found.is_in(db) { (result is not none) == has_result(db, found) }
  claim every number: Int {
    if db.is_valid() and found.is_in(db) and is_newest(db, found.id, number) {
      result == saved_in(db.results.row((found.id, number)))
    }
  }

  row = try db.results.get(try db.results.keys_in(:under(found.id)).last())
  try row.read(private_rows.read_as(found.author_id))
}

spec fn is_newest(db: State, id: Text, number: Int) -> Bool {
  db.results.has((id, number)) and every other: Int {
    if db.results.has((id, other)) { other <= number }
  }
}

// ## Mail

// What the caller's morning mail last said of a recommendation, under that heading.
pub fn told(db: State, caller: Caller, id: Str, heading: Str) -> Fact? {
  row = try db.told.get((caller.id, id, heading))
  row.read(private_rows.read_as(caller.id))?.fact
}
