// Searching reasoning and notes. The journal's table searches its own columns, and asks here for
// the rest, since a page can't hold all that was written.
import text_search
import extra/text_order
import server/backend { Now, User }
import ./access { Caller, Found }
import ./account
import ./excerpts { Excerpt }
import ./state { State }

pub type Source = reasoning | note(rater: Text)

data Writing { source: Source, text: Text }

// What the caller may read of the current wording, in the order in which passages are chosen.
fn writings(db: State, caller: Caller, found: Found) -> List<Writing> {
  var raters = access.rater_ids(db, found)
  text_order.sort_by(edit raters, id => account.name_of(db, id))
  var readable: List<Writing> = [
    Writing { source: :reasoning, text: found.saved.wording.proposal.reasoning },
  ]
  for id in raters {
    given = access.rating(db, caller, found, found.saved.wording.version, id) else continue
    readable.push(Writing { source: :note(account.name_of(db, id)), text: given.note })
  }

  readable
}

pub data Hit { id: Text, spellings: List<Text> }

// Which of these folded spellings each recommendation has. One that has none is left out, and so is
// one that the caller may not see. A large journal takes longer than a request is given, so the
// page asks about a batch at a time.
export query hits(
  user: User,
  db: State,
  now: Now,
  ids: List<Text>,
  spellings: List<Text>,
) -> List<Hit> {
  caller = access.asking(user, now)
  ids.filter_map(id => hit(db, caller, id, spellings))
}

fn hit(db: State, caller: Caller, id: Str, spellings: [Text]) -> Hit? {
  folded =
    writings(db, caller, try access.visible(db, caller, id)).map(it => text_search.fold(it.text))
  present = spellings.filter(spelling => folded.any(text => text.contains(spelling)))
  if present.is_empty() { none } else { Hit { id, spellings: present } }
}

// One word to show in one recommendation.
pub data Wanted { id: Text, spellings: List<Text> }

pub data Passage { wanted: Wanted, source: Source, excerpt: Excerpt }

// The page asks for these separately, for just the rows that it shows.
export query passages(user: User, db: State, now: Now, wanted: List<Wanted>) -> List<Passage> {
  caller = access.asking(user, now)
  wanted.filter_map(it => passage(db, caller, it))
}

fn passage(db: State, caller: Caller, wanted: Wanted) -> Passage? {
  for writing in writings(db, caller, try access.visible(db, caller, wanted.id)) {
    excerpt = excerpts.around(writing.text, wanted.spellings) else continue
    return Passage { wanted, source: writing.source, excerpt }
  }

  none
}
