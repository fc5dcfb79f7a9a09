// What an adviser does: writing a recommendation.
import calls
import server/backend { Now, Tx, User }
import server/private_rows { Private }
import ../share/proposal { Proposal }
import ../share/singapore
import ./access
import ./state { Recommendation, State }

// Returns the new recommendation's id.
export mutation write(edit db: State, edit tx: Tx, proposal: Proposal) -> Text {
  access.check_may_write(access.writer(tx))
  check_date_is_ahead(proposal, tx.now)
  id = tx.new_id()
  db.recommendations.insert(id, Private(tx.user_id, Recommendation {
    proposal,
    written_at: tx.now,
  }))

  id
}

export query titles(user: User, db: State, now: Now) -> List<Text> {
  access.all_visible(db, access.reader(user, now)).map(found => Text(found.saved.proposal.title))
}

fn check_date_is_ahead(proposal: Proposal, now: Moment) {
  if singapore.has_arrived(proposal.check_on, now) {
    fail calls.invalid("Choose a check date after today.", field: "check_on")
  }
}
