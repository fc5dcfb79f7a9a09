// What the chair does to a recommendation: chasing its ratings, locking it, and later entering what
// happened.
import calls { Seen }
import server/backend { After, Tx, User }
import server/private_rows { Private }
import ../share/figures { Figure }
import ./access { Found, saved_in }
import ./account
import ./mail_settings
import ./mailing
import ./state { Lock, Recommendation, Result, State }

pub type Note = state.Note
pub type Reason = state.Reason

// Checking the mail settings needs a port, which a transaction can't use.
export mutation chase(_: User, id: Text) -> After<Chase, ()> {
  mail_settings.check_can_send()
  After(Chase { id })
}

data Chase { id: Text }

Chase is backend.Change {
  fn save(self, _: User, edit db: State, edit tx: Tx) {
    found = access.permit(db, access.acting(tx), @id, :chase)
    awaited = account.active(tx.members)
      .filter(it => it.id != tx.user_id and access.awaits_rating_from(db, it, found, tx.now))
    if awaited.is_empty() { fail calls.forbidden("Nobody else has yet to rate this.") }
    db.chases.put(@id, tx.now)
    mailing.send_today(edit tx, awaited, :chase(@id))
  }
}

export mutation lock(edit db: State, edit tx: Tx, id: Text, version: Seen<Int>) {
  claim succeeds
    == (access.permitted(old db, old tx, id, :lock)?.saved.wording.version == version.value)
  claim if succeeds {
    access.has_moved(old db, db, id, :locked(Lock { chair_id: tx.user_id, at: tx.now }))
  }

  found = access.permit(db, access.acting(tx), id, :lock)
  version.check_unchanged(
    found.saved.wording.version,
    message: "This was revised after you opened it. Read it again before you lock it.",
  )
  prove found.id == id and found.is_in(db)
  locked = Recommendation {
    ..found.saved,
    stage: :locked(Lock { chair_id: tx.user_id, at: tx.now }),
  }

  spec as_locked = locked
  db.recommendations.put(id, Private(found.author_id, locked))
  prove saved_in(db.recommendations.row(id)) == as_locked
}

export mutation enter_result(edit db: State, edit tx: Tx, id: Text, actual: Figure, note: Note) {
  claim succeeds == (access.permitted(old db, old tx, id, :enter_result) is not none)
  claim if succeeds {
    saved_in(db.results.row((id, 0))) == Result { actual, note, chair_id: tx.user_id, at: tx.now }
  }

  found = access.permit(db, access.acting(tx), id, :enter_result)
  add_result(edit db, tx, found, actual, note)
}

// `entries` is how many figures the chair could see, so that they can't overrule one unread.
export mutation correct_result(
  edit db: State,
  edit tx: Tx,
  id: Text,
  entries: Seen<Int>,
  actual: Figure,
  reason: Reason,
) {
  spec count = (old db).results.count_under(id)
  claim succeeds
    == (access.permitted(old db, old tx, id, :correct_result) is some(asked)
      and entries.value == count
      and access.latest_result(old db, asked)?.actual != actual)
  claim if succeeds {
    saved_in(db.results.row((id, count)))
      == Result { actual, note: reason, chair_id: tx.user_id, at: tx.now }
  }

  found = access.permit(db, access.acting(tx), id, :correct_result)
  entries.check_unchanged(db.results.count_under(id))
  if access.latest_result(db, found)?.actual == actual {
    fail calls.invalid("That's the figure that's already there.", field: "actual")
  }

  prove found.id == id and db.results.count_under(found.id) == count
  add_result(edit db, tx, found, actual, reason)
  prove db.results.row((id, count))
    == Private(found.author_id, Result { actual, note: reason, chair_id: tx.user_id, at: tx.now })
}

fn add_result(edit db: State, tx: Tx, found: Found, actual: Figure, note: Note) {
  result = Result { actual, note, chair_id: tx.user_id, at: tx.now }
  db.results.insert((found.id, db.results.count_under(found.id)), Private(found.author_id, result))
}
