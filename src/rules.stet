// The tests behind `State.rules`. They're written apart from access.stet on purpose, so that a slip
// in one is caught by the other.
part of state

fn inside<T>(row: Private<T>) -> read T {
  from row

  row.read(private_rows.read_as(row.owner)) else panic("a row's owner can read it")
}

fn is_chair(tx: saved_state.Tx) -> Bool { tx.role >= Role.chair.rank }

fn is_due(recommendation: Recommendation, now: Moment) -> Bool {
  singapore.has_arrived(recommendation.wording.proposal.check_on, now)
}

// ## Recommendations

fn only_open_ones_change(before: State, after: State) -> Bool {
  after.recommendations.all_old_rows(before.recommendations, row => inside(row).stage is :open)
}

fn steps_are_allowed(before: State, after: State, tx: saved_state.Tx) -> Bool {
  after.recommendations.all_changes(before.recommendations, (id, old_row, new_row) => {
    row = new_row else return false
    is_author = row.owner == tx.user_id and not is_chair(tx)
    next = inside(row)
    previous_row =
      old_row else return is_author and next.stage is :open and not is_due(next, tx.now)
    previous = inside(previous_row)
    is_in_time = not is_due(previous, tx.now) and not is_due(next, tx.now)
    row.owner == previous_row.owner and match next.stage {
      :open => is_author and is_in_time and next.wording.version > previous.wording.version
      :withdrawn(_) => is_author and is_in_time and next.wording == previous.wording
      :locked(lock) => is_chair(tx)
        and row.owner != tx.user_id
        and lock == Lock { chair_id: tx.user_id, at: tx.now }
        and next.wording == previous.wording
        and after.ratings.count_under((id, next.wording.version)) > 0
    }
  })
}

fn wordings_are_kept(before: State, after: State) -> Bool {
  after.earlier_wordings.all_old_rows(before.earlier_wordings, _ => false)
    and after.recommendations.all_changes(before.recommendations, (id, old_row, new_row) => {
      previous_row = old_row else return true
      wording = inside(previous_row).wording
      (new_row is some(row) and inside(row).wording == wording)
        or (after.earlier_wordings.get((id, wording.version)) is some(kept)
          and inside(kept) == wording)
    })
}

// A wording only joins the history in the revision that replaces it.
fn wordings_are_genuine(before: State, after: State) -> Bool {
  after.earlier_wordings.all_changes(before.earlier_wordings, (key, _, new_row) => {
    (id, version) = key
    row = new_row else return true
    previous = before.recommendations.get(id) else return false
    next = after.recommendations.get(id) else return false
    inside(row) == inside(previous).wording
      and version == inside(row).version
      and version < inside(next).wording.version
  })
}

// ## Ratings

fn raters_are_allowed(before: State, after: State, tx: saved_state.Tx) -> Bool {
  after.ratings.all_changes(before.ratings, (key, _, new_row) => {
    (id, _, rater_id) = key
    rater_id == tx.user_id
      and tx.role >= Role.committee.rank
      and new_row is some(row)
      and row.owner == rater_id
      and after.recommendations.get(id) is some(rated)
      and rated.owner != rater_id
  })
}

fn ratings_are_in_time(before: State, after: State, now: Moment) -> Bool {
  after.ratings.all_changes(before.ratings, (key, _, _) => {
    (id, version, _) = key
    row = before.recommendations.get(id) else return false
    rated = inside(row)
    rated.stage is :open and rated.wording.version == version and not is_due(rated, now)
  })
}

// ## Last days

// The last days of the recommendation that's saved as `id`, if it had this wording.
fn last_days_with(state: State, id: Text, wording: Wording) -> LastDays? {
  current = try state.recommendations.get(id)
  first_written_at = if inside(current).wording.version == 1 {
    inside(current).wording.written_at
  } else {
    inside(try state.earlier_wordings.get((id, 1))).written_at
  }

  last_days.of(singapore.date(first_written_at), wording.proposal.check_on)
}

// Version 1 is never lost or altered, so nothing can restart the count after this.
fn counts_start_today(before: State, after: State, now: Moment) -> Bool {
  after.recommendations.all_changes(before.recommendations, (_, old_row, new_row) => {
    row = new_row else return true
    old_row is not none
      or (inside(row).wording.version == 1 and inside(row).wording.written_at == now)
  })
}

// A revision has to be in time by the old check date, and by the new one.
fn changes_are_by_their_last_day(before: State, after: State, now: Moment) -> Bool {
  after.recommendations.all_changes(before.recommendations, (id, old_row, new_row) => {
    previous = old_row else return true
    next = new_row else return false
    inside(next).stage is :locked(_)
      or (may_change(before, id, inside(previous).wording, now)
        and may_change(before, id, inside(next).wording, now))
  })
}

fn may_change(state: State, id: Text, wording: Wording, now: Moment) -> Bool {
  last_days_with(state, id, wording) is some(last) and not singapore.has_ended(last.changes, now)
}

fn ratings_are_by_their_last_day(before: State, after: State, now: Moment) -> Bool {
  after.ratings.all_changes(before.ratings, (key, _, _) => {
    row = before.recommendations.get(key.0) else return false
    last_days_with(before, key.0, inside(row).wording) is some(last)
      and not singapore.has_ended(last.ratings, now)
  })
}

// `steps_are_allowed` asks for one rating even after they've closed.
fn locks_have_a_quorum(before: State, after: State, now: Moment) -> Bool {
  after.recommendations.all_changes(before.recommendations, (id, _, new_row) => {
    row = new_row else return true
    next = inside(row)
    next.stage is not :locked(_)
      or after.ratings.count_under((id, next.wording.version)) >= 2
      or is_due(next, now)
      or (last_days_with(before, id, next.wording) is some(last)
        and singapore.has_ended(last.ratings, now))
  })
}

// ## Results

fn results_are_allowed(before: State, after: State, tx: saved_state.Tx) -> Bool {
  after.results.all_changes(before.results, (key, _, new_row) => {
    (id, number) = key
    row = new_row else return true
    judged = before.recommendations.get(id) else return false
    is_chair(tx)
      and judged.owner != tx.user_id
      and inside(row).chair_id == tx.user_id
      and inside(judged).stage is :locked(_)
      and is_due(inside(judged), tx.now)
      and row.owner == judged.owner
      and number == before.results.count_under(id)
  })
}

// ## Mail

fn chases_are_allowed(before: State, after: State, tx: saved_state.Tx) -> Bool {
  after.chases.all_changes(before.chases, (id, old_row, new_row) => {
    row = before.recommendations.get(id) else return false
    is_chair(tx)
      and row.owner != tx.user_id
      and new_row == tx.now
      and not (old_row is some(at) and singapore.date(at) == singapore.date(tx.now))
      and inside(row).stage is :open
      and last_days_with(before, id, inside(row).wording) is some(last)
      and not singapore.has_ended(last.ratings, tx.now)
  })
}

fn mail_goes_once(before: State, after: State, now: Moment) -> Bool {
  after.handovers.all_changes(before.handovers, (key, old_row, new_row) => match old_row {
    none => new_row == :unconfirmed and key.2 == singapore.date(now)
    some(:unconfirmed) => true
    some(:taken) => false
  })
}

fn tellings_were_taken(before: State, after: State) -> Bool {
  after.told.all_changes(before.told, (key, _, new_row) => {
    row = new_row else return false
    mail = (key.0, Text(morning_topic), inside(row).on)
    row.owner == key.0
      and before.handovers.get(mail) == :unconfirmed
      and after.handovers.get(mail) == :taken
  })
}
