// Who may do what to a recommendation, and when. Each refusal says why.
part of access

pub type Action = revise | withdraw | rate | lock | enter_result | correct_result | chase

// Returns the recommendation if the caller may do `action` to it now, and otherwise says why not.
pub fn permit(db: State, caller: Caller, id: Str, action: Action) -> Found {
  found = find(db, caller, id)
  if refusal(db, caller, found, action) is some(reason) { fail calls.forbidden(reason) }
  found
}

// `permit`, for the claims that say when a mutation goes through.
pub spec fn permitted(db: State, tx: Tx, id: Str, action: Action) -> Found? {
  found = try visible(db, acting(tx), id)
  if refusal(db, acting(tx), found, action) is none { found } else { none }
}

// Whether a recommendation has moved to `stage`, and nothing else has changed.
pub spec fn has_moved(before: State, after: State, id: Text, stage: state.Stage) -> Bool {
  identical(after, State { ..before, recommendations: after.recommendations })
    and after.recommendations.differs_only_at(before.recommendations, id)
    and before.recommendations.row(id) is some(old_row)
    and after.recommendations.row(id) is some(new_row)
    and new_row.owner == old_row.owner
    and saved_in(some(old_row)) is some(was)
    and saved_in(some(new_row)) == Recommendation { wording: was.wording, stage }
}

// The page offers only these, so its buttons follow the server's rules.
pub fn allowed(db: State, caller: Caller, found: Found) -> List<Action> {
  Action.all.filter(action => refusal(db, caller, found, action) is none)
}

// Only a chair is told, and only while a lock is still to come.
pub fn why_not_lock(db: State, caller: Caller, found: Found) -> Text? {
  if caller.role != :chair or standing.status(db, found, caller.now) is not :open | :closed {
    return none
  }

  refusal(db, caller, found, :lock)
}

// Only a chair is told.
pub fn last_chased_at(db: State, caller: Caller, found: Found) -> Moment? {
  if caller.role == :chair { db.chases.get(found.id) } else { none }
}

// Whether the caller could still rate it, and hasn't.
pub fn awaits_rating(db: State, caller: Caller, found: Found) -> Bool {
  spec has_rated = db.ratings.has((found.id, found.saved.wording.version, caller.id))
  claim result == (refusal(db, caller, found, :rate) is none and not has_rated)

  // A desk asks this of everyone for each line, and `refusal` would put every reason into words.
  wrong_person(:rate, caller.role, caller.id == found.author_id) is none
    and not db.ratings.has((found.id, found.saved.wording.version, caller.id))
    and standing.status(db, found, caller.now) == :open
}

// The same for anyone who has an account.
pub fn awaits_rating_from(db: State, member: Member, found: Found, now: Moment) -> Bool {
  account.is_active(member) and awaits_rating(db, mailed(member, now), found)
}

pub fn refusal(db: State, caller: Caller, found: Found, action: Action) -> Text? {
  // `State.rules` would hold even if everything were refused, so these say when a step is allowed.
  spec is_mine = caller.id == found.author_id
  spec is_open = found.saved.stage is :open
  spec is_due = singapore.has_arrived(found.saved.wording.proposal.check_on, caller.now)
  spec takes_changes = is_open
    and not is_due
    and not singapore.has_ended(standing.last_days_of(db, found).changes, caller.now)
  spec takes_ratings = is_open
    and not is_due
    and not singapore.has_ended(standing.last_days_of(db, found).ratings, caller.now)
  claim if action is :revise | :withdraw {
    (result is none) == (is_mine and caller.role != :chair and takes_changes)
  }

  claim if action == :rate {
    (result is none) == (not is_mine and caller.role != :adviser and takes_ratings)
  }

  claim if action == :lock {
    (result is none)
      == (not is_mine
        and caller.role == :chair
        and is_open
        and db.ratings.count_under((found.id, found.saved.wording.version))
          >= if takes_ratings { 2 } else { 1 })
  }

  claim if action is :enter_result | :correct_result {
    (result is none)
      == (not is_mine
        and caller.role == :chair
        and found.saved.stage is :locked(_)
        and is_due
        and has_result(db, found) == (action == :correct_result))
  }

  claim if action == :chase {
    (result is none)
      == (not is_mine
        and caller.role == :chair
        and takes_ratings
        and not (db.chases.row(found.id) is some(at)
          and singapore.date(at) == singapore.date(caller.now)))
  }

  // If several reasons apply, the person comes first, then the status, and then the action's own.
  is_author = caller.id == found.author_id
  if wrong_person(action, caller.role, is_author) is some(reason) { return reason }
  status = standing.status(db, found, caller.now)
  if wrong_status(action, status) is some(reason) { return reason }
  match action {
    :revise | :withdraw => too_late_to_change(db, found, caller.now)
    :rate => too_late_to_rate(db, found, status)
    :chase => too_late_to_rate(db, found, status) else already_chased(db, found, caller.now)
    :lock => too_few_ratings(db, found, status)
    :enter_result | :correct_result => too_early_for_a_figure(found, caller.now)
  }
}

// In these tables, the first row that matches wins.
table wrong_person(action: Action, role: Role, is_author: Bool) -> Str? {
  :revise or :withdraw | _                                | false                  => "Only its author can revise or withdraw a recommendation."
  :revise or :withdraw | :chair                           | _                      => "As chair, you can no longer change what you recommended."
  :rate                | _                                | true                   => "You can't rate your own recommendation."
  :rate                | :adviser                         | _                      => "Only the committee rates recommendations."
  :lock or :enter_result or :correct_result or :chase | :adviser or :committee | _ => "Only the chair can do that."
  :lock or :enter_result or :correct_result or :chase | _ | true                   => "You wrote this, so another chair has to do that."
  _                    | _                                | _                      => none
}

table wrong_status(action: Action, status: Status) -> Str? {
  _               | :withdrawn                  => "This recommendation has been withdrawn."
  :enter_result   | :locked or :due             => none
  :enter_result   | :judged                     => "The actual figure has already been entered."
  :enter_result   | _                           => "Only a locked recommendation can be given a result."
  :correct_result | :judged                     => none
  :correct_result | _                           => "There's no figure to correct yet."
  _               | :open or :closed or :lapsed => none
  _               | :locked or :due or :judged  => "This has been locked, so its reasoning, target and ratings are final."
}

// ## Each action's own reasons

fn too_late_to_change(db: State, found: Found, now: Moment) -> Text? {
  last_day = standing.last_days_of(db, found).changes
  if not standing.has_closed(found, last_day, now) { return none }
  "The last day for changes was {dates.day(last_day)}, so it's too late for that."
}

fn too_late_to_rate(db: State, found: Found, status: Status) -> Text? {
  if status == :open { return none }
  "The last day for ratings was {last_day_to_rate(db, found)}, so it's too late for that."
}

fn already_chased(db: State, found: Found, now: Moment) -> Text? {
  if db.chases.get(found.id).map(singapore.date) != singapore.date(now) { return none }
  "This has already been chased today."
}

// What's `:closed` has a rating, and by then one is enough.
fn too_few_ratings(db: State, found: Found, status: Status) -> Text? {
  if status == :lapsed {
    return "Nobody rated this wording by {last_day_to_rate(db, found)}, so it's too late to lock it."
  }

  count = standing.rating_count(db, found)
  if status == :closed or count >= 2 { return none }
  so_far = if count == 0 {
    "Nobody has rated this yet."
  } else {
    "This wording has only one rating."
  }

  "{so_far} A lock needs two ratings, or one after {last_day_to_rate(db, found)}."
}

// A correction is only too early if the server's clock is set back, as after it has run fast.
fn too_early_for_a_figure(found: Found, now: Moment) -> Text? {
  if singapore.has_arrived(found.saved.wording.proposal.check_on, now) { return none }
  "The check date hasn't arrived in Singapore yet."
}

fn last_day_to_rate(db: State, found: Found) -> Text {
  dates.day(standing.last_days_of(db, found).ratings)
}
