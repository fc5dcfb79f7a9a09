// What's waiting for someone. Their desk and their morning mail both show this.
import server/members { Member }
import ./access { Caller }
import ./journal { Entry }
import ./state { State }

// `to_come` is how many could still rate it, including the caller.
pub data ToLock { entry: Entry, to_come: Int }

// `to_rate` has the soonest last day first, and the other lists the soonest check date. A chair may
// lock without rating, so a recommendation can be in both `to_rate` and `to_lock`.
pub data Waiting {
  results_due: List<Entry> = [],
  to_rate: List<Entry> = [],
  to_lock: List<ToLock> = [],
  others: List<Entry> = [],  // Whatever else they may see.
}

// Whether the caller can open everything that's waiting.
pub spec fn Waiting.is_for(self, db: State, caller: Caller) -> Bool {
  (every entry in @results_due { access.may_see(db, caller, entry.id) })
    and (every entry in @to_rate { access.may_see(db, caller, entry.id) })
    and (every ready in @to_lock { access.may_see(db, caller, ready.entry.id) })
}

pub fn of(db: State, people: [Member], caller: Caller) -> Waiting {
  claim result.is_for(db, caller)

  entries = journal.visible_entries(db, caller).sorted_by(it => it.check_on)
  var waiting = Waiting {}
  for entry in take entries {
    invariant waiting.is_for(db, caller)

    found = journal.opened(db, caller, entry)
    needs_rating = access.awaits_rating(db, caller, found)
    if needs_rating { waiting.to_rate.push(entry) }
    if access.refusal(db, caller, found, :lock) is none {
      to_come = people.count(it => access.awaits_rating_from(db, it, found, caller.now))
      waiting.to_lock.push(ToLock { entry, to_come })
    } else if access.refusal(db, caller, found, :enter_result) is none {
      waiting.results_due.push(entry)
    } else if not needs_rating {
      waiting.others.push(entry)
    }
  }

  waiting.to_rate.sort_by(it => it.rate_by)
  waiting
}
