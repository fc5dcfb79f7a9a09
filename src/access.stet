// Who may see and do what. Queries and mutations get their rows from these functions, and don't
// test the user themselves.
part actions

import calls
import server/backend { Tx, User }
import server/private_rows
import ../share/roles { Role }
import ../share/singapore
import ../share/status { Status }
import ../share/verdict { Tally, Verdict, judge }
import ./state { Rating, Recommendation, Result, State, Wording }

pub type Duty = write | see_everyone | rate | manage_people

// A higher role doesn't include a lower one, since the chair doesn't write.
pub table may(role: Role, duty: Duty) -> Bool {
  :adviser or :committee | :write                 => true
  :committee or :chair   | :see_everyone or :rate => true
  :chair                 | :manage_people         => true
  _                      | _                      => false
}

// Who is asking, and when. Only this module can make one, so an export can't ask as someone else.
pub check Caller { pub readonly id: Text, pub readonly role: Role, pub readonly now: Moment }

pub fn asking(user: User, now: Moment) -> Caller {
  claim result.id == user.id and result.role == roles.with_rank(user.role) and result.now == now

  Caller { id: user.id, role: roles.with_rank(user.role), now }
}

// A mutation's caller comes from its transaction, since that's who `State.rules` judges.
pub fn acting(tx: Tx) -> Caller {
  Caller { id: tx.user_id, role: roles.with_rank(tx.role), now: tx.now }
}

pub fn check_may_write(caller: Caller) {
  if not may(caller.role, :write) {
    fail calls.forbidden("The chair locks and scores recommendations, and so can't write one.")
  }
}

pub fn Caller.sees_work_of(self, author_id: Str) -> Bool {
  claim result == (@id == author_id or @role != :adviser)

  @id == author_id or may(@role, :see_everyone)
}

pub fn check_sees_everyone(caller: Caller) {
  if not may(caller.role, :see_everyone) {
    fail calls.forbidden("Only the committee can see the whole office's pattern.")
  }
}

pub fn check_sees_record(db: State, caller: Caller, adviser_id: Str) {
  if not (caller.sees_work_of(adviser_id) and db.names.has(adviser_id)) {
    fail calls.not_found("There's no such adviser.")
  }
}

// ## Recommendations

// A recommendation that the caller may see.
pub check Found {
  pub readonly id: Text,
  pub readonly author_id: Text,
  pub readonly saved: Recommendation,
}

pub fn visible(db: State, caller: Caller, id: Str) -> Found? {
  claim (result is not none)
    == (db.recommendations.row(id) is some(stored)
      and (stored.owner == caller.id or caller.role != :adviser))

  row = try db.recommendations.get(id)
  if not caller.sees_work_of(row.owner) { return none }
  Found { id, author_id: row.owner, saved: try row.read(private_rows.read_as(row.owner)) }
}

// Another adviser's recommendation gets the same refusal as one that doesn't exist.
pub fn find(db: State, caller: Caller, id: Str) -> Found {
  visible(db, caller, id) else fail calls.not_found("There's no such recommendation.")
}

// Newest first.
pub fn earlier_wordings(db: State, found: Found) -> List<Wording> {
  reader = private_rows.read_as(found.author_id)
  db.earlier_wordings.all()
    .under(found.id)
    .reversed()
    .values()
    .filter_map(row => row.read(reader).map(it => copy it))
}

// Oldest first.
pub fn all_visible(db: State, caller: Caller) -> List<Found> {
  db.recommendations.all().keys().filter_map(id => visible(db, caller, id))
}

pub fn status(db: State, found: Found, now: Moment) -> Status {
  is_due = singapore.has_arrived(found.saved.wording.proposal.check_on, now)
  match found.saved.stage {
    :open if not is_due => :open
    :open => if is_rated(db, found) { :closed } else { :lapsed }
    :withdrawn(_) => :withdrawn
    :locked(_) if has_result(db, found) => :judged
    :locked(_) => if is_due { :due } else { :locked }
  }
}

// ## Ratings

fn is_rated(db: State, found: Found) -> Bool {
  db.ratings.count_under((found.id, found.saved.wording.version)) > 0
}

// Who has rated the current wording isn't a secret.
pub fn rater_ids(db: State, found: Found) -> List<Text> {
  db.ratings.all().under((found.id, found.saved.wording.version)).values().map(row => row.owner)
}

// Returns none if that person hasn't rated that version, or if their rating is sealed.
pub fn rating(db: State, caller: Caller, found: Found, version: Int, rater_id: Str) -> Rating? {
  claim if result is not none and rater_id != caller.id {
    found.saved.stage is :locked(_) and version == found.saved.wording.version
  }

  is_unsealed = found.saved.stage is :locked(_) and version == found.saved.wording.version
  if rater_id != caller.id and not is_unsealed { return none }
  row = try db.ratings.get((found.id, version, rater_id))
  try row.read(private_rows.read_as(rater_id))
}

// Returns none until the recommendation is locked.
pub fn tally(db: State, caller: Caller, found: Found) -> Tally? {
  if found.saved.stage is not :locked(_) { return none }
  given = rater_ids(db, found)
    .filter_map(id => rating(db, caller, found, found.saved.wording.version, id))
  verdict.tally(given.map(it => it.approves))
}

// ## Results

fn has_result(db: State, found: Found) -> Bool { db.results.count_under(found.id) > 0 }

// Oldest first, so the last one counts.
pub fn results(db: State, found: Found) -> List<Result> {
  reader = private_rows.read_as(found.author_id)
  db.results.all().under(found.id).values().filter_map(row => row.read(reader).map(it => copy it))
}

// Returns none until the chair has entered a figure.
pub fn verdict_on(db: State, caller: Caller, found: Found) -> Verdict? {
  latest = try results(db, found).last()
  judge(try tally(db, caller, found), found.saved.wording.proposal.target, latest.actual)
}
