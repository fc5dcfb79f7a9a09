// These tests break each rule in `State.rules` on purpose. The mutations never do, so nothing else
// would notice if a rule were weakened or removed.
import ./office { date, proposal }

data Actor { id: Text, role: Role, day: Text = "2027-03-01" }

const ann = Actor { id: "ann", role: :adviser }
const cy = Actor { id: "cy", role: :committee }
const chair = Actor { id: "chair", role: :chair }

fn on_day(actor: Actor, day: Str) -> Actor { Actor { ..actor, day } }

fn on_check_date(actor: Actor) -> Actor { on_day(actor, "2027-03-03") }

fn wording(version: Int, check_on: Str = "2027-03-03", written_on: Str = "2027-03-01") -> Wording {
  written_at = date(written_on).start_of_day()
  Wording { version, proposal: proposal("Version {version}", check_on), written_at }
}

fn anns(stage: Stage, version: Int = 1, check_on: Str = "2027-03-03") -> Private<Recommendation> {
  Private("ann", Recommendation { wording: wording(version, check_on), stage })
}

fn withdrawn() -> Stage {
  :withdrawn(Withdrawal { reason: "Too late.", at: Moment.epoch() })
}

fn locked_by(actor: Actor) -> Stage {
  :locked(Lock { chair_id: actor.id, at: date(actor.day).start_of_day() })
}

fn rating_by(rater_id: Str, approves: Bool) -> Private<Rating> {
  Private(rater_id, Rating { approves, note: "" })
}

fn result_from(chair_id: Str, actual: Figure = Figure(9), owner: Str = "ann") -> Private<Result> {
  Private(owner, Result { actual, note: "", chair_id, at: Moment.epoch() })
}

// Its last days are 8 and 31 March, since version 1 was written on 1 March.
fn second_wording() -> Wording { wording(2, "2027-12-01", written_on: "2027-03-03") }

fn morning_mail(reader_id: Text, day: Str = "2027-03-01") -> (Text, Text, time.Date) {
  (reader_id, morning_topic, date(day))
}

// Ann has a recommendation at each stage, and its id says which.
fn starting_state() -> State {
  var state = State {}
  state.names.insert("ann", "Ann")
  state.recommendations.insert("open", anns(:open))
  state.recommendations.insert("withdrawn", anns(withdrawn()))
  state.earlier_wordings.insert(("open", 0), Private("ann", wording(0)))
  state.recommendations.insert("unrated", anns(:open))
  state.recommendations.insert("locked", anns(locked_by(chair)))
  state.earlier_wordings.insert(("revised", 1), Private("ann", wording(1, "2027-03-11")))
  state.recommendations.insert("revised", Private("ann", Recommendation {
    wording: second_wording(),
  }))

  for id in ["open", "locked", "revised"] {
    for rater in ["cy", "di"] { state.ratings.insert((id, 1, rater), rating_by(rater, true)) }
  }

  state.ratings.insert(("revised", 2, "di"), rating_by("di", true))
  state.results.insert(("locked", 0), result_from("chair"))
  state.chases.insert("revised", date("2027-03-05").start_of_day() - 8h)
  state.handovers.insert(morning_mail("cy"), :unconfirmed)
  state.handovers.insert(morning_mail("di"), :taken)
  state
}

fn broken_rule(actor: Actor, make_edit: fn(edit State)) -> Text? {
  before = starting_state()
  var after = copy before
  var tx = saved_state.fake_tx(actor.id, date(actor.day).start_of_day(), actor.role.rank)
  make_edit(edit after)
  saved_state.run_rules(before, after, edit tx)
  tx.broken_rule.map(error => "{error.text()}")
}

fn is_allowed(actor: Actor, make_edit: fn(edit State)) -> Bool {
  broken_rule(actor, make_edit) is none
}

fn reword(edit state: State, id: Str, version: Int = 2, check_on: Str = "2027-04-01") {
  state.earlier_wordings.put((id, 1), Private("ann", wording(1)))
  state.recommendations.put(id, anns(:open, version, check_on))
}

test "only the chair changes a name, even someone's own" {
  expect is_allowed(chair, it => it.names.put("ann", "Cy"))
  expect not is_allowed(each(ann, cy), it => it.names.put("ann", "Cy"))
  expect not is_allowed(ann, it => it.names.remove("ann"))
  expect not is_allowed(ann, it => it.names.put("cy", "Cy"))
  expect is_allowed(cy, it => it.names.put("cy", "Cy"))
}

test "a recommendation starts open, in its author's name, before its check date" {
  expect is_allowed(ann, it => it.recommendations.put("new", anns(:open)))
  expect not is_allowed(ann, it => it.recommendations.put("new", anns(withdrawn())))
  wrong = each(cy, on_check_date(ann), Actor { ..ann, role: :chair })
  expect not is_allowed(wrong, it => it.recommendations.put("new", anns(:open)))
}

test "only its author revises or withdraws a recommendation, and only in time" {
  expect is_allowed(ann, it => reword(edit it, "open"))
  expect is_allowed(ann, it => it.recommendations.put("open", anns(withdrawn())))
  wrong = each(cy, chair, on_check_date(ann))
  expect not is_allowed(wrong, it => reword(edit it, "open"))
  expect not is_allowed(wrong, it => it.recommendations.put("open", anns(withdrawn())))
}

test "a revision needs a new version and a date that's ahead" {
  expect not is_allowed(ann, it => reword(edit it, "open", version: 1))
  expect not is_allowed(ann, it => reword(edit it, "open", check_on: "2027-03-01"))
}

test "a new recommendation is version 1, and is dated today" {
  misdated =
    each(wording(2), wording(1, written_on: "2027-03-02"), wording(1, written_on: "2027-02-28"))
  expect broken_rule(ann, it => it.recommendations.put("new", Private("ann", Recommendation {
    wording: misdated,
  }))) == "the count of days starts when a recommendation is first written"
}

fn reword_again(edit state: State, check_on: Str) {
  state.earlier_wordings.put(("revised", 2), Private("ann", second_wording()))
  state.recommendations.put("revised", anns(:open, 3, check_on))
}

test "nothing is revised or withdrawn after its last day for changes" {
  rule = "nothing is revised or withdrawn after its last day for changes"
  (in_time, late) = (on_day(ann, "2027-03-08"), on_day(ann, "2027-03-09"))
  given_up = Private("ann", Recommendation { wording: second_wording(), stage: withdrawn() })
  expect is_allowed(in_time, it => it.recommendations.put("revised", given_up))
  expect broken_rule(late, it => it.recommendations.put("revised", given_up)) == rule
  expect is_allowed(in_time, it => reword_again(edit it, "2027-03-29"))
  expect broken_rule(late, it => reword_again(edit it, "2028-03-29")) == rule

  // Neither a nearer check date nor a further one gets around it.
  expect broken_rule(in_time, it => reword_again(edit it, "2027-03-28")) == rule
  expect broken_rule(on_day(ann, "2027-03-02"), it => reword(edit it, "open")) == rule
}

test "nothing is rated after its last day for ratings" {
  key = (Text("revised"), 2, Text("cy"))
  weak = rating_by("cy", false)
  expect is_allowed(on_day(cy, "2027-03-31"), it => it.ratings.put(key, weak))
  expect broken_rule(on_day(cy, "2027-04-01"), it => it.ratings.put(key, weak))
    == "nothing is rated after its last day for ratings"
}

test "a recommendation is never deleted, reopened or taken over" {
  expect not is_allowed(each(ann, chair), it => it.recommendations.remove("open"))
  expect broken_rule(ann, it => reword(edit it, "withdrawn"))
    == "only an open recommendation changes"
  taken = Private("cy", Recommendation { wording: wording(1), stage: withdrawn() })
  expect not is_allowed(cy, it => it.recommendations.put("open", taken))
}

test "no wording is lost" {
  expect broken_rule(ann, it => it.recommendations.put("open", anns(:open, 2)))
    == "no wording is lost"
  expect broken_rule(ann, it => it.earlier_wordings.remove(("open", 0))) == "no wording is lost"
}

test "no earlier wording is made up, before the lock or after it" {
  made_up = Private("ann", wording(each(-1, 1)))
  key = (Text(each("open", "locked", "missing")), inside(made_up).version)
  expect broken_rule(ann, it => it.earlier_wordings.put(key, made_up))
    == "no earlier wording is made up"
}

test "only the committee rates, each in their own name, and never their own work" {
  expect is_allowed(cy, it => it.ratings.put(("open", 1, "cy"), rating_by("cy", false)))
  expect is_allowed(chair, it => it.ratings.put(("open", 1, "chair"), rating_by("chair", true)))
  expect not is_allowed(
    chair,
    it => it.ratings.put(("open", 1, "cy"), rating_by(each("cy", "chair"), false)),
  )
  expect not is_allowed(cy, it => it.ratings.remove(("open", 1, "cy")))
  wrong = each(Actor { ..ann, role: :committee }, Actor { id: "bo", role: :adviser })
  expect not is_allowed(
    wrong,
    it => it.ratings.put(("open", 1, wrong.id), rating_by(wrong.id, true)),
  )
}

test "only the current wording is rated, while it's open" {
  weak = rating_by("cy", false)
  expect not is_allowed(on_check_date(cy), it => it.ratings.put(("open", 1, "cy"), weak))
  expect not is_allowed(cy, it => it.ratings.put(("open", each(0, 2), "cy"), weak))
  expect not is_allowed(cy, it => it.ratings.put((each("withdrawn", "missing"), 1, "cy"), weak))
}

test "only the chair locks, never their own, and only what was rated as it stands" {
  expect is_allowed(chair, it => it.recommendations.put("open", anns(locked_by(chair))))
  expect not is_allowed(chair, it => it.recommendations.put("unrated", anns(locked_by(chair))))
  expect not is_allowed(chair, it => it.recommendations.put("open", anns(locked_by(cy))))
  expect not is_allowed(chair, it => {
    it.earlier_wordings.put(("open", 1), Private("ann", wording(1)))
    it.recommendations.put("open", anns(locked_by(chair), check_on: "2027-04-01"))
  })

  wrong = each(cy, Actor { ..ann, role: :chair })
  expect not is_allowed(wrong, it => it.recommendations.put("open", anns(locked_by(wrong))))
}

fn lock_revised(edit state: State, actor: Actor) {
  state.recommendations.put("revised", Private("ann", Recommendation {
    wording: second_wording(),
    stage: locked_by(actor),
  }))
}

test "a lock needs two ratings of its wording while they're open, and then one" {
  (too_soon, afterwards) = (on_day(chair, "2027-03-31"), on_day(chair, "2027-04-01"))
  expect broken_rule(too_soon, it => lock_revised(edit it, too_soon))
    == "nothing is locked on fewer than two ratings while ratings are open"
  expect is_allowed(too_soon, it => {
    it.ratings.put(("revised", 2, "chair"), rating_by("chair", true))
    lock_revised(edit it, too_soon)
  })

  expect is_allowed(afterwards, it => lock_revised(edit it, afterwards))
  expect not is_allowed(
    afterwards,
    it => it.recommendations.put("unrated", anns(locked_by(afterwards))),
  )
}

test "nobody changes a locked recommendation or its ratings" {
  anyone = each(ann, cy, chair)
  expect not is_allowed(anyone, it => reword(edit it, "locked"))
  expect not is_allowed(
    anyone,
    it => it.recommendations.put("locked", anns(each(Stage.open, withdrawn()))),
  )
  expect not is_allowed(anyone, it => it.recommendations.remove("locked"))
  expect not is_allowed(
    anyone,
    it => it.ratings.put(("locked", 1, anyone.id), rating_by(anyone.id, false)),
  )
  expect not is_allowed(anyone, it => it.ratings.remove(("locked", 1, "cy")))
}

test "only the chair enters a result, never their own, and only once it's locked and due" {
  in_time = on_check_date(chair)
  expect is_allowed(in_time, it => it.results.put(("locked", 1), result_from("chair")))
  expect not is_allowed(
    in_time,
    it => it.results.put((each("open", "withdrawn", "missing"), 0), result_from("chair")),
  )
  wrong = each(chair, on_check_date(cy), on_check_date(Actor { ..ann, role: :chair }))
  expect not is_allowed(wrong, it => it.results.put(("locked", 1), result_from(wrong.id)))
}

test "a result is signed by its chair, belongs to the author, and comes after the others" {
  in_time = on_check_date(chair)
  expect not is_allowed(in_time, it => it.results.put(("locked", 1), result_from("cy")))
  expect not is_allowed(
    in_time,
    it => it.results.put(("locked", 1), result_from("chair", owner: "bo")),
  )
  expect not is_allowed(
    in_time,
    it => it.results.put(("locked", each(-1, 2)), result_from("chair")),
  )
}

test "a figure is never changed or erased" {
  in_time = on_check_date(chair)
  expect not is_allowed(
    in_time,
    it => it.results.put(("locked", 0), result_from("chair", Figure(1))),
  )
  expect broken_rule(in_time, it => it.results.remove(("locked", 0)))
    == "a figure is never changed or erased"
}

// ## Mail

fn may_chase(actor: Actor, id: Str) -> Bool {
  is_allowed(actor, it => it.chases.put(id, date(actor.day).start_of_day()))
}

test "a chair chases someone else's, once a day, while ratings are open" {
  expect may_chase(chair, "open") and may_chase(on_day(chair, "2027-03-31"), "revised")
  expect not may_chase(each(cy, Actor { ..ann, role: :chair }), "open")
  expect not may_chase(chair, each("locked", "withdrawn", "missing"))
  expect not may_chase(on_day(chair, each("2027-03-05", "2027-04-01")), "revised")
  expect not is_allowed(chair, it => it.chases.put("open", Moment.epoch()))
  expect not is_allowed(chair, it => it.chases.remove("revised"))
}

test "nobody switches someone else's morning mail, not even a chair" {
  expect is_allowed(ann, it => it.morning_mail_is_on.put("ann", false))
  expect broken_rule(each(cy, chair), it => it.morning_mail_is_on.put("ann", false))
    == "nobody switches someone else's morning mail"
}

test "a mail is handed over on its own day, and never again once it's taken" {
  expect is_allowed(ann, it => it.handovers.put(morning_mail("ann"), :unconfirmed))
  expect is_allowed(ann, it => it.handovers.remove(morning_mail("cy")))
  expect not is_allowed(ann, it => it.handovers.put(morning_mail("ann"), :taken))
  expect not is_allowed(
    ann,
    it => it.handovers.put(morning_mail("ann", "2027-02-28"), :unconfirmed),
  )
  expect not is_allowed(ann, it => it.handovers.put(morning_mail("di"), :unconfirmed))
  expect not is_allowed(ann, it => it.handovers.remove(morning_mail("di")))
}

fn tell(edit state: State, reader_id: Text, as_mail_is_taken_for: Text) {
  told = Told { fact: :waiting(1), on: date("2027-03-01") }
  state.told.put((reader_id, "open", "to_rate"), Private(reader_id, told))
  state.handovers.put(morning_mail(as_mail_is_taken_for), :taken)
}

test "nothing counts as told unless the relay has just taken that person's mail" {
  rule = "nothing counts as told unless the relay took the mail"
  expect is_allowed(ann, it => tell(edit it, "cy", "cy"))
  for (reader_id, other_id) in [("cy", "di"), ("di", "di"), ("ann", "cy")] {
    expect broken_rule(ann, it => tell(edit it, reader_id, other_id)) == rule
  }
}

// ## Invariants

// A start tests all the rows like this, if another release may have saved them.
fn would_start(make_edit: fn(edit State)) -> Bool {
  var state = starting_state()
  make_edit(edit state)
  ratings_are_their_raters(State {}, state)
    and results_are_of_locked_work(State {}, state)
    and wordings_are_their_authors(State {}, state)
}

test "a release doesn't start on a row that its readers would pass over" {
  expect would_start(_ => {})
  expect not would_start(it => it.ratings.put(("locked", 1, "di"), rating_by("cy", true)))
  expect not would_start(it => it.results.put(("locked", 1), result_from("chair", owner: "bo")))
  expect not would_start(it => it.earlier_wordings.put(("open", 0), Private("bo", wording(0))))
  expect not would_start(it => it.results.put((each("open", "missing"), 0), result_from("chair")))
}
