// What the chair does to a recommendation.
import calls { Seen }
import server/backend { Tx }
import server/private_rows { Private }
import ./access
import ./state { Lock, Recommendation, State }

export mutation lock(edit db: State, edit tx: Tx, id: Text, version: Seen<Int>) {
  found = access.permit(db, access.acting(tx), id, :lock)
  version.check_unchanged(
    found.saved.wording.version,
    message: "This was revised after you opened it. Read it again before you lock it.",
  )
  locked = Recommendation {
    ..found.saved,
    stage: :locked(Lock { chair_id: tx.user_id, at: tx.now }),
  }

  db.recommendations.put(id, Private(found.author_id, locked))
}
