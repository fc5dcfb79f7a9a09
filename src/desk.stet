// The first screen: what's waiting for this person, and what has lately been judged.
import server/backend { Now, User }
import server/members { Member }
import ./access { Caller }
import ./account
import ./journal { Entry }
import ./state { database, State }

// `in_progress` has whatever else has yet to be judged. The verdicts are latest first, and
// `to_rate` has the soonest last day first. The other lists have the soonest check date first.
pub data Desk {
  results_due: List<Entry> = [],
  to_rate: List<Entry> = [],
  to_lock: List<Entry> = [],
  ratings_to_come: Map<Text, Int> = Map(),  // For each id in `to_lock`.
  in_progress: List<Entry> = [],
  latest_verdicts: List<Entry> = [],
}

// Whether the caller can open everything that's waiting.
pub spec fn Desk.waits_for(self, db: State, caller: Caller) -> Bool {
  (every entry in @results_due { access.may_see(db, caller, entry.id) })
    and (every entry in @to_rate { access.may_see(db, caller, entry.id) })
    and (every entry in @to_lock { access.may_see(db, caller, entry.id) })
}

const verdicts_shown = 6

// A query that takes the State can't read the accounts.
export query mine(user: User, now: Now) -> Desk {
  of(database.state(), account.active(database.members()), access.asking(user, now))
}

pub fn of(db: State, people: [Member], caller: Caller) -> Desk {
  claim result.waits_for(db, caller)

  var desk = Desk {}
  for entry in journal.visible_entries(db, caller).sorted_by(it => it.check_on) {
    invariant desk.waits_for(db, caller)

    found = journal.opened(db, caller, entry)
    actions = access.allowed(db, caller, found)
    needs_rating = access.awaits_rating(db, caller, found)

    // A chair may lock without rating, so a recommendation can be in both of those lists.
    if needs_rating { desk.to_rate.push(entry) }
    if actions.has(:lock) {
      desk.to_lock.push(entry)
      desk.ratings_to_come[entry.id] =
        people.count(it => access.awaits_rating_from(db, it, found, caller.now))
    } else if actions.has(:enter_result) {
      desk.results_due.push(entry)
    } else if entry.status == :judged {
      desk.latest_verdicts.push(entry)
    } else if entry.status.is_in_progress and not needs_rating {
      desk.in_progress.push(entry)
    }
  }

  desk.to_rate.sort_by(it => it.rate_by)
  desk.latest_verdicts = desk.latest_verdicts.reversed()
  if desk.latest_verdicts.size > verdicts_shown { desk.latest_verdicts.truncate(verdicts_shown) }
  desk
}
