// What an adviser does: writing a recommendation, and revising or withdrawing it while it's open.
import calls { Edit, Seen }
import time
import server/backend { Now, Tx, User }
import server/private_rows { Private }
import ../share/dates
import ../share/last_days
import ../share/proposal { Proposal }
import ../share/roles { Role }
import ../share/singapore
import ./access { saved_in }
import ./standing
import ./state { Recommendation, State, Withdrawal, Wording }

pub type Reason = state.Reason

// The form counts the last days from this, since a device's own clock may be wrong.
export query today(_user: User, now: Now) -> time.Date { singapore.date(now) }

// Returns the new recommendation's id.
export mutation write(edit db: State, edit tx: Tx, proposal: Proposal) -> Text {
  claim succeeds
    == (old tx.role < Role.chair.rank and not singapore.has_arrived(proposal.check_on, old tx.now))
  claim if succeeds {
    db.recommendations.row(result)?.owner == old tx.user_id
      and saved_in(db.recommendations.row(result)) == Recommendation {
        wording: Wording { version: 1, proposal, written_at: old tx.now },
        stage: :open,
      }
  }

  access.check_may_write(access.acting(tx))
  check_date_is_ahead(proposal, tx.now)
  id = tx.new_id()
  wording = Wording { version: 1, proposal, written_at: tx.now }
  db.recommendations.insert(id, Private(tx.user_id, Recommendation { wording }))
  id
}

// Ratings belong to a version, so a revision leaves them behind without having to touch them.
export mutation revise(edit db: State, edit tx: Tx, id: Text, change: Edit<Proposal>) -> Proposal {
  claim succeeds
    == (access.permitted(old db, old tx, id, :revise) is some(asked)
      and change.over(asked.saved.wording.proposal) returns typed
      and not singapore.has_arrived(typed.check_on, old tx.now)
      and not singapore.has_ended(
        last_days.of(standing.first_day(old db, asked), typed.check_on).changes,
        old tx.now,
      ))
  claim if succeeds {
    saved_in((old db).recommendations.row(id)) is some(was)
      and change.over(was.wording.proposal) == result
      and if result == was.wording.proposal {
        identical(db, old db)
      } else {
        is_reworded(old db, db, tx, id, was.wording, result)
      }
  }

  found = access.permit(db, access.acting(tx), id, :revise)
  earlier = found.saved.wording
  proposal = change.over(earlier.proposal)
  if proposal == earlier.proposal { return proposal }

  check_date_is_ahead(proposal, tx.now)
  check_changes_stay_open(standing.first_day(db, found), proposal, tx.now)
  wording = Wording { version: earlier.version + 1, proposal, written_at: tx.now }
  db.earlier_wordings.insert((id, earlier.version), Private(found.author_id, earlier))
  db.recommendations.put(id, Private(found.author_id, Recommendation { wording }))
  prove found.author_id == tx.user_id
  prove saved_in(db.earlier_wordings.row((id, earlier.version))) == earlier
  prove is_reworded(old db, db, tx, id, earlier, proposal)
  prove saved_in((old db).recommendations.row(id)) is some(saved) and saved.wording == earlier
  proposal
}

spec fn is_reworded(
  before: State,
  after: State,
  tx: Tx,
  id: Text,
  earlier: Wording,
  proposal: Proposal,
) -> Bool {
  after.earlier_wordings.differs_only_at(before.earlier_wordings, (id, earlier.version))
    and saved_in(after.earlier_wordings.row((id, earlier.version))) == earlier
    and after.recommendations.differs_only_at(before.recommendations, id)
    and after.recommendations.row(id)?.owner == tx.user_id
    and saved_in(after.recommendations.row(id)) is some(next)
    and next.stage is :open
    and next.wording.proposal == proposal
    and next.wording.version == earlier.version + 1
    and next.wording.written_at == tx.now
}

export mutation withdraw(
  edit db: State,
  edit tx: Tx,
  id: Text,
  version: Seen<Int>,
  reason: Reason,
) {
  claim succeeds
    == (access.permitted(old db, old tx, id, :withdraw)?.saved.wording.version == version.value)
  claim if succeeds {
    access.has_moved(old db, db, id, :withdrawn(Withdrawal { reason, at: tx.now }))
  }

  found = access.permit(db, access.acting(tx), id, :withdraw)
  version.check_unchanged(found.saved.wording.version)
  prove found.id == id and found.is_in(db)
  withdrawn = Recommendation { ..found.saved, stage: :withdrawn(Withdrawal { reason, at: tx.now }) }
  db.recommendations.put(id, Private(found.author_id, withdrawn))
}

fn check_date_is_ahead(proposal: Proposal, now: Moment) {
  if singapore.has_arrived(proposal.check_on, now) {
    fail calls.invalid("Choose a check date after today.", field: "check_on")
  }
}

fn check_changes_stay_open(first_day: time.Date, proposal: Proposal, now: Moment) {
  last_day = last_days.of(first_day, proposal.check_on).changes
  if singapore.has_ended(last_day, now) {
    fail calls.invalid(
      "With that check date, the last day for changes would have been {dates.day(last_day)}. Choose a later one.",
      field: "check_on",
    )
  }
}
