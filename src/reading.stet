// One recommendation, as its screen shows it.
import server/backend { Now, User }
import ../share/figures { Figure }
import ../share/last_days { LastDays }
import ../share/proposal { Proposal }
import ../share/status { Status }
import ../share/verdict { Verdict }
import ./access { Action, Found }
import ./account
import ./rating
import ./standing
import ./state { State }

pub data Wording { version: Int, proposal: Proposal, written_at: Moment }
pub data Withdrawal { reason: Text, at: Moment }
pub data Lock { chair: Text, at: Moment }
pub data Result { actual: Figure, note: Text, chair: Text, at: Moment }

pub data Details {
  id: Text,
  author_id: Text,
  author: Text,
  status: Status,
  actions: List<Action>,
  why_not_revise: Text?,
  why_not_lock: Text?,
  last_chased_at: Moment?,
  wording: Wording,
  first_written_at: Moment,
  last_days: LastDays,
  withdrawal: Withdrawal?,
  lock: Lock?,
  ratings: rating.Ratings,
  results: List<Result>,  // The last one counts.
  verdict: Verdict?,
}

export query details(user: User, db: State, now: Now, id: Text) -> Details {
  spec reader = access.asking(user, now)
  claim succeeds == (access.visible(db, reader, id) is not none)
  claim if succeeds and access.visible(db, reader, id) is some(asked) {
    result.verdict == standing.verdict_on(db, reader, asked)
      and result.ratings.tally == standing.tally(db, reader, asked)
      and result.wording.proposal == asked.saved.wording.proposal
  }

  claim if succeeds
      and access.visible(db, reader, id) is some(asked)
      and asked.saved.stage is not :locked(_) {
    result.ratings.tally is none
      and result.verdict is none
      and every rater in result.ratings.raters { rater.id == user.id or rater.rating is none }
  }

  caller = access.asking(user, now)
  found = access.find(db, caller, id)
  Details {
    id,
    author_id: found.author_id,
    author: account.name_of(db, found.author_id),
    status: standing.status(db, found, now),
    actions: access.allowed(db, caller, found),
    why_not_revise: access.refusal(db, caller, found, :revise),
    why_not_lock: access.why_not_lock(db, caller, found),
    last_chased_at: access.last_chased_at(db, caller, found),
    wording: shown_wording(found.saved.wording),
    first_written_at: access.wording(db, found, 1).written_at,
    last_days: standing.last_days_of(db, found),
    ratings: rating.shown(db, caller, found),
    results: access.results(db, found).map(it => Result {
      actual: it.actual,
      note: it.note,
      chair: account.name_of(db, it.chair_id),
      at: it.at,
    }),
    verdict: standing.verdict_on(db, caller, found),
    lock: if found.saved.stage is :locked(it) {
      Lock { chair: account.name_of(db, it.chair_id), at: it.at }
    } else {
      none
    },
    withdrawal: if found.saved.stage is :withdrawn(it) {
      Withdrawal { reason: it.reason, at: it.at }
    } else {
      none
    },
  }
}

// The change that made `version`.
pub data Revision { key version: Int, before: Proposal, after: Proposal, at: Moment }

// An author may revise without limit, so a reply can't have them all.
const revisions_at_once = 10

// Newest first, from the one that made the version `through`, or else from the latest.
export query revisions(user: User, db: State, now: Now, id: Text, through: Int?) -> List<Revision> {
  found = access.find(db, access.asking(user, now), id)
  current = found.saved.wording.version
  newest = min(through else current, current)
  if newest < 2 { return [] }
  List.filled_by(min(newest - 1, revisions_at_once), i => revision(db, found, newest - i))
}

fn revision(db: State, found: Found, version: Int) -> Revision {
  (before, after) = (access.wording(db, found, version - 1), access.wording(db, found, version))
  Revision { version, before: before.proposal, after: after.proposal, at: after.written_at }
}

fn shown_wording(saved: state.Wording) -> Wording {
  Wording { version: saved.version, proposal: saved.proposal, written_at: saved.written_at }
}
