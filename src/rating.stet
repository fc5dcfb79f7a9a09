// What the committee does: rating the reasoning behind a recommendation.
import calls { Seen }
import server/backend { Now, Tx, User }
import server/private_rows { Private }
import ../share/verdict { Tally }
import ./access { Caller, Found, saved_in }
import ./account
import ./standing
import ./state { database, State }

pub type Note = state.Note
pub type Opinion = sound | weak

// Rating again replaces the rater's earlier rating.
export mutation rate(
  edit db: State,
  edit tx: Tx,
  id: Text,
  version: Seen<Int>,
  opinion: Opinion,
  note: Note,
) {
  claim succeeds
    == (access.permitted(old db, old tx, id, :rate)?.saved.wording.version == version.value)
  claim if succeeds {
    saved_in(db.ratings.row((id, version.value, tx.user_id)))
      == state.Rating { approves: opinion == :sound, note }
  }

  found = access.permit(db, access.acting(tx), id, :rate)
  current = found.saved.wording.version
  version.check_unchanged(
    current,
    message: "This was revised after you opened it. Read it again before you rate it.",
  )
  db.ratings.put((id, current, tx.user_id), Private(tx.user_id, state.Rating {
    approves: opinion == :sound,
    note,
  }))
}

// ## What a recommendation's screen shows

pub data Rating { opinion: Opinion, note: Note }

// `rating` is none while it's sealed.
pub data Rater { key id: Text, name: Text, rating: Rating? }

pub data Ratings {
  raters: List<Rater>,
  mine: Rating?,
  mine_before_revision: Rating?,  // The reader's latest rating of any earlier wording.
  tally: Tally?,
}

spec fn is_latest_earlier(db: State, found: Found, rater_id: Text, version: Int) -> Bool {
  version < found.saved.wording.version
    and db.ratings.has((found.id, version, rater_id))
    and every later in version + 1..found.saved.wording.version {
      not db.ratings.has((found.id, later, rater_id))
    }
}

pub fn shown(db: State, caller: Caller, found: Found) -> Ratings {
  claim if found.saved.stage is not :locked(_) {
    result.tally is none
      and every rater in result.raters { rater.id == caller.id or rater.rating is none }
  }

  // The reminder is the reader's own latest earlier rating, and there's none if they gave none.
  claim every earlier: Int {
    if db.is_valid() and is_latest_earlier(db, found, caller.id, earlier) {
      saved_in(db.ratings.row((found.id, earlier, caller.id))) is some(given)
        and result.mine_before_revision
          == Rating { opinion: if given.approves { :sound } else { :weak }, note: given.note }
    }
  }

  claim if result.mine_before_revision is not none {
    any earlier: Int {
      earlier < found.saved.wording.version and db.ratings.has((found.id, earlier, caller.id))
    }
  }

  version = found.saved.wording.version
  raters = access.rater_ids(db, found).map(id => Rater {
    id,
    name: account.name_of(db, id),
    rating: shown_rating(db, caller, found, version, id),
  })

  Ratings {
    raters: raters.sorted_by(rater => rater.name),
    mine: shown_rating(db, caller, found, version, caller.id),
    mine_before_revision: latest_earlier_rating(db, caller, found),
    tally: standing.tally(db, caller, found),
  }
}

fn latest_earlier_rating(db: State, caller: Caller, found: Found) -> Rating? {
  shown_rating(db, caller, found, try access.earlier_rated_version(db, caller, found), caller.id)
}

fn shown_rating(db: State, caller: Caller, found: Found, version: Int, rater_id: Str) -> Rating? {
  saved = try access.rating(db, caller, found, version, rater_id)
  Rating { opinion: if saved.approves { :sound } else { :weak }, note: saved.note }
}

// The names of those who could still rate it, and haven't. It's a query of its own because one that
// takes the State can't read the accounts.
export query yet_to_rate(user: User, now: Now, id: Text) -> List<Text> {
  db = database.state()
  found = access.find(db, access.asking(user, now), id)
  account.everyone()
    .filter(((it, _)) => access.awaits_rating_from(db, it, found, now))
    .map(((_, name)) => Text(name))
    .sorted()
}
