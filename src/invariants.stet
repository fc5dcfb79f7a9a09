// How the tables agree with one another. A private row that had the wrong owner would be passed
// over in silence, and a verdict would then lack a vote or use an old figure.
part of state

// The claims about verdicts and patterns start from this. `State.invariants` proves that it's
// always true, and a release doesn't start on rows that break it.
pub spec fn State.is_valid(self) -> Bool {
  @ratings_are_valid() and @results_are_valid() and @wordings_are_valid()
}

pub proof fn a_new_office_is_valid() { claim State {}.is_valid() }

// ## Ratings

spec fn State.ratings_are_valid(self) -> Bool {
  every key: (Text, Int, Text) {
    if @ratings.row(key) is some(row) { row.owner == key.2 }
  }
}

fn ratings_are_their_raters(before: State, after: State) -> Bool {
  after.ratings.all_changes(before.ratings, (key, _, new_row) => {
    row = new_row else return true
    row.owner == key.2
  })
}

// ## Results

spec fn State.results_are_valid(self) -> Bool {
  every key: (Text, Int) {
    if @results.row(key) is some(row) { @is_work_of(key.0, row.owner) and @is_locked(key.0) }
  }
}

fn results_are_of_locked_work(before: State, after: State) -> Bool {
  after.results.all_changes(before.results, (key, _, new_row) => {
    row = new_row else return true
    after.is_work_of(key.0, row.owner) and after.is_locked(key.0)
  })
}

// This avoids `inside`, since a proof can't use a guard that might panic.
fn State.is_locked(self, id: Text) -> Bool {
  @recommendations.get(id) is some(row)
    and row.read(private_rows.read_as(row.owner)) is some(saved)
    and saved.stage is :locked(_)
}

fn State.is_work_of(self, id: Text, author_id: Str) -> Bool {
  @recommendations.get(id) is some(row) and row.owner == author_id
}

// ## Recommendations

spec fn State.wordings_are_valid(self) -> Bool {
  every key: (Text, Int) {
    if @earlier_wordings.row(key) is some(row) { @is_work_of(key.0, row.owner) }
  }
}

fn wordings_are_their_authors(before: State, after: State) -> Bool {
  after.earlier_wordings.all_changes(before.earlier_wordings, (key, _, new_row) => {
    row = new_row else return true
    after.is_work_of(key.0, row.owner)
  })
}

fn authors_and_locks_stay(before: State, after: State) -> Bool {
  after.recommendations.all_changes(before.recommendations, (_, old_row, new_row) => {
    previous = old_row else return true
    row = new_row else return false
    row.owner == previous.owner
      and (inside(previous).stage is not :locked(_) or inside(row).stage is :locked(_))
  })
}
