// Searching reasoning and notes. The journal's table searches its own columns, and asks here for
// the rest, since a page can't hold all that was written.
import text_search
import extra/text_order
import server/backend { Now, User }
import ./access { Caller, Found, saved_in }
import ./account
import ./excerpts { Excerpt }
import ./state { State }

pub type Source = reasoning | note(rater: Text)

data Writing { source: Source, text: Text }

// Whether it's the current reasoning, or else the note on that by someone of that name, which is
// the caller's own unless it's locked.
spec fn is_readable(db: State, caller: Caller, found: Found, writing: Writing) -> Bool {
  wording = found.saved.wording
  match writing.source {
    :reasoning => writing.text == wording.proposal.reasoning
    :note(name) => any rater_id: Text {
      (rater_id == caller.id or found.saved.stage is :locked(_))
        and db.names.row(rater_id) == name
        and saved_in(db.ratings.row((found.id, wording.version, rater_id)))?.note == writing.text
    }
  }
}

spec fn may_find(db: State, caller: Caller, id: Text, spelling: Text) -> Bool {
  access.visible(db, caller, id) is some(found) and any writing: Writing {
    is_readable(db, caller, found, writing) and text_search.fold(writing.text).contains(spelling)
  }
}

spec fn is_genuine(db: State, caller: Caller, passage: Passage) -> Bool {
  access.visible(db, caller, passage.wanted.id) is some(found) and any writing: Writing {
    is_readable(db, caller, found, writing)
      and passage.source == writing.source
      and passage.excerpt.is_from(writing.text)
  }
}

// What the caller may read of the current wording, in the order in which passages are chosen.
fn writings(db: State, caller: Caller, found: Found) -> List<Writing> {
  claim if db.is_valid() {
    every writing in result { is_readable(db, caller, found, writing) }
  }

  claim every writing: Writing {
    if db.is_valid() and is_readable(db, caller, found, writing) { result.has(writing) }
  }

  var raters = access.rater_ids(db, found)
  text_order.sort_by(edit raters, id => account.name_of(db, id))
  prove every it: Text {
    raters.has(it) == db.ratings.has((found.id, found.saved.wording.version, it))
  }

  var readable: List<Writing> = [
    Writing { source: :reasoning, text: found.saved.wording.proposal.reasoning },
  ]
  for done, id in raters {
    invariant readable.has(Writing {
      source: :reasoning,
      text: found.saved.wording.proposal.reasoning,
    })

    invariant every it in raters[..done] {
      if access.rating(db, caller, found, found.saved.wording.version, it) is some(theirs) {
        readable.has(Writing { source: :note(account.name_of(db, it)), text: theirs.note })
      }
    }

    given = access.rating(db, caller, found, found.saved.wording.version, id) else continue
    readable.push(Writing { source: :note(account.name_of(db, id)), text: given.note })
  }

  prove every it: Text {
    if db.is_valid()
        and (it == caller.id or found.saved.stage is :locked(_))
        and saved_in(db.ratings.row((found.id, found.saved.wording.version, it))) is some(theirs) {
      readable.has(Writing { source: :note(account.name_of(db, it)), text: theirs.note })
    }
  }

  readable
}

pub data Hit { id: Text, spellings: List<Text> }

// Which of these folded spellings each recommendation has. One that has none is left out, and so is
// one that the caller may not see. A large journal takes longer than a request is given, so the
// page asks about a batch at a time.
export query hits(
  user: User,
  db: State,
  now: Now,
  ids: List<Text>,
  spellings: List<Text>,
) -> List<Hit> {
  spec reader = access.asking(user, now)
  claim succeeds
  claim if succeeds and db.is_valid() {
    every listed in result {
      every spelling in listed.spellings { may_find(db, reader, listed.id, spelling) }
    }
  }

  claim every id in ids {
    every spelling in spellings {
      if succeeds and db.is_valid() and may_find(db, reader, id, spelling) {
        result.any(it => it.id == id and it.spellings.has(spelling))
      }
    }
  }

  caller = access.asking(user, now)
  ids.filter_map(id => hit(db, caller, id, spellings))
}

fn hit(db: State, caller: Caller, id: Str, spellings: [Text]) -> Hit? {
  claim if result is some(listed) { listed.id == id }
  claim every spelling: Text {
    if db.is_valid() {
      (result is some(listed) and listed.spellings.has(spelling))
        == (spellings.has(spelling) and may_find(db, caller, id, spelling))
    }
  }

  folded =
    writings(db, caller, try access.visible(db, caller, id)).map(it => text_search.fold(it.text))
  present = spellings.filter(spelling => folded.any(text => text.contains(spelling)))
  if present.is_empty() { none } else { Hit { id, spellings: present } }
}

// One word to show in one recommendation.
pub data Wanted { id: Text, spellings: List<Text> }

pub data Passage { wanted: Wanted, source: Source, excerpt: Excerpt }

// The page asks for these separately, for just the rows that it shows.
export query passages(user: User, db: State, now: Now, wanted: List<Wanted>) -> List<Passage> {
  claim if succeeds and db.is_valid() {
    every shown in result { is_genuine(db, access.asking(user, now), shown) }
  }

  caller = access.asking(user, now)
  wanted.filter_map(it => passage(db, caller, it))
}

fn passage(db: State, caller: Caller, wanted: Wanted) -> Passage? {
  claim if db.is_valid() and result is some(shown) { is_genuine(db, caller, shown) }

  for writing in writings(db, caller, try access.visible(db, caller, wanted.id)) {
    excerpt = excerpts.around(writing.text, wanted.spellings) else continue
    return Passage { wanted, source: writing.source, excerpt }
  }

  none
}
