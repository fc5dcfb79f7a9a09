// One recommendation, as its screen shows it.
import server/backend { Now, User }
import ../share/proposal { Proposal }
import ./access
import ./account
import ./state { State }

pub data Details { id: Text, author_id: Text, author: Text, proposal: Proposal, written_at: Moment }

export query details(user: User, db: State, now: Now, id: Text) -> Details {
  caller = access.reader(user, now)
  found = access.find(db, caller, id)
  Details {
    id,
    author_id: found.author_id,
    author: account.name_of(db, found.author_id),
    proposal: found.saved.proposal,
    written_at: found.saved.written_at,
  }
}
