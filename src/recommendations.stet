// What an adviser does: writing a recommendation, and revising or withdrawing it while it's open.
import calls { Edit, Seen }
import server/backend { Tx }
import server/private_rows { Private }
import ../share/proposal { Proposal }
import ../share/singapore
import ./access
import ./state { Recommendation, State, Withdrawal, Wording }

pub type Reason = state.Reason

// Returns the new recommendation's id.
export mutation write(edit db: State, edit tx: Tx, proposal: Proposal) -> Text {
  access.check_may_write(access.acting(tx))
  check_date_is_ahead(proposal, tx.now)
  id = tx.new_id()
  wording = Wording { version: 1, proposal, written_at: tx.now }
  db.recommendations.insert(id, Private(tx.user_id, Recommendation { wording }))
  id
}

// Ratings belong to a version, so a revision leaves them behind without having to touch them.
export mutation revise(edit db: State, edit tx: Tx, id: Text, change: Edit<Proposal>) -> Proposal {
  found = access.permit(db, access.acting(tx), id, :revise)
  earlier = found.saved.wording
  proposal = change.over(earlier.proposal)
  if proposal == earlier.proposal { return proposal }

  check_date_is_ahead(proposal, tx.now)
  wording = Wording { version: earlier.version + 1, proposal, written_at: tx.now }
  db.earlier_wordings.insert((id, earlier.version), Private(found.author_id, earlier))
  db.recommendations.put(id, Private(found.author_id, Recommendation { wording }))
  proposal
}

export mutation withdraw(
  edit db: State,
  edit tx: Tx,
  id: Text,
  version: Seen<Int>,
  reason: Reason,
) {
  found = access.permit(db, access.acting(tx), id, :withdraw)
  version.check_unchanged(found.saved.wording.version)
  withdrawn = Recommendation { ..found.saved, stage: :withdrawn(Withdrawal { reason, at: tx.now }) }
  db.recommendations.put(id, Private(found.author_id, withdrawn))
}

fn check_date_is_ahead(proposal: Proposal, now: Moment) {
  if singapore.has_arrived(proposal.check_on, now) {
    fail calls.invalid("Choose a check date after today.", field: "check_on")
  }
}
