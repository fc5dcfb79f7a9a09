// The first screen: what's waiting for this person, and what has lately been judged.
import server/backend { Now, User }
import ./access
import ./account
import ./journal { Entry }
import ./state { database }
import ./waiting { Waiting }

// The first three lists are as in `Waiting`. `in_progress` has whatever else has yet to be judged,
// with the soonest check date first, and the verdicts are latest first.
pub data Desk {
  results_due: List<Entry> = [],
  to_rate: List<Entry> = [],
  to_lock: List<Entry> = [],
  ratings_to_come: Map<Text, Int> = Map(),  // For each id in `to_lock`.
  in_progress: List<Entry> = [],
  latest_verdicts: List<Entry> = [],
}

const verdicts_shown = 6

// A query that takes the State can't read the accounts.
export query mine(user: User, now: Now) -> Desk {
  Waiting { results_due, to_rate, to_lock, others } =
    waiting.of(database.state(), account.active(database.members()), access.asking(user, now))
  judged = others.filter(it => it.status == :judged)
  Desk {
    results_due,
    to_rate,
    to_lock: to_lock.map(it => it.entry),
    ratings_to_come: Map.of(to_lock, it => (it.entry.id, it.to_come)),
    in_progress: others.filter(it => it.status.is_in_progress),
    latest_verdicts: judged[max(0, judged.size - verdicts_shown)..].reversed(),
  }
}
