// The first screen: what's waiting for this person, and what has lately been judged.
import server/backend { Now, User }
import ./access
import ./account
import ./journal { Entry }
import ./state { database }
import ./waiting { ToLock, Waiting }

// The first three lists are as in `Waiting`. `in_progress` has whatever else has yet to be judged,
// with the soonest check date first, and the verdicts are latest first.
pub data Desk {
  results_due: List<Entry> = [],
  to_rate: List<Entry> = [],
  to_lock: List<Entry> = [],
  ratings_to_come: Map<Text, Int> = Map(),  // For each id in `to_lock`.
  in_progress: List<Entry> = [],
  latest_verdicts: List<Entry> = [],
}

const verdicts_shown = 6

// A query that takes the State can't read the accounts.
export query mine(user: User, now: Now) -> Desk {
  theirs =
    waiting.of(database.state(), account.active(database.members()), access.asking(user, now))

  // The entries are moved, since a request has no room for another copy of a large journal's.
  Waiting { results_due, to_rate, to_lock, others } = take theirs
  var desk = Desk { results_due, to_rate }
  for ready in take to_lock {
    ToLock { entry, to_come } = take ready
    desk.ratings_to_come[entry.id] = to_come
    desk.to_lock.push(entry)
  }

  for entry in take others {
    if entry.status == :judged {
      desk.latest_verdicts.push(entry)
    } else if entry.status.is_in_progress {
      desk.in_progress.push(entry)
    }
  }

  desk.latest_verdicts.reverse()
  if desk.latest_verdicts.size > verdicts_shown { desk.latest_verdicts.truncate(verdicts_shown) }
  desk
}
