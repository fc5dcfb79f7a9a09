// A screen follows other people's changes, but the person at it may not have noticed them. So
// whatever they decide next is stopped once.
import test_tabs { BrowserTab, becomes_true, css }
import server/scenarios { TestClient, kill, start, wait }
import ../share/figures { Amount, Figure }
import ../share/status { Status }
import ./access { Action }
import ./main { play }
import ./office {
  Office, approve, correct_result, details, end_sessions, enter_result, go_to, invited, open_office,
  proposal, rate_and_lock, revise, sign_in_by_form, write,
}
import ./rating { Rating }

// The other two aren't here, since a revision asks what to keep, and a second figure is refused.
const decisions: List<Action> = [:withdraw, :rate, :lock, :correct_result]

type Timing = never_changed | before_they_begin | once_they_have_begun

test "a decision is stopped once if its subject changed on the screen, and otherwise isn't"
    with scenarios, test_tabs {
  set_time_limit(3m)
  (action, timing) = (decisions[each(0..decisions.size)], each(Timing.all))
  play(() => {
    team = open_office()
    id = ready_for(team, action)
    person = decider(team, action)
    tab = person.open_tab("/recommendations/{id}")
    if timing == :before_they_begin { change(team, id, action) }
    begin(tab, action)
    if timing == :once_they_have_begun { change(team, id, action) }

    undecided = details(person, id)
    if timing != :never_changed {
      finish(tab, action)
      expect details(person, id) == undecided
        and tab.has_text(css("body"), "has changed since you opened it")
      wait(1s)
    }

    finish(tab, action)
    expect details(person, id) != undecided
  })
}

fn ready_for(team: Office, action: Action) -> Text {
  id = write(team.ann)
  if action == :correct_result {
    rate_and_lock(team, id, [:sound, :sound])
    go_to("2027-03-03")
    enter_result(team.chair, id, 1)
  } else {
    approve(team, id)
  }

  id
}

fn decider(team: Office, action: Action) -> TestClient {
  if action == :withdraw { team.ann } else { team.chair }
}

// The screen has time to show each step.
fn change(team: Office, id: Str, action: Action) {
  if action == :correct_result {
    correct_result(team.chair, id, 2)
  } else {
    revise(team.ann, id, proposal("Buy twice as much"))
    wait(5s)
    approve(team, id, version: 2)
  }

  wait(5s)
}

// Does all but the last press.
fn begin(tab: BrowserTab, action: Action) {
  match action {
    :withdraw => {
      tab.click("Withdraw")
      tab.type("Why are you withdrawing it?", "The price ran away.")
    }
    :rate => tab.click(css("input[value=weak]"))
    :lock => tab.click("Lock and open the ratings")
    else => {
      tab.click("Correct the figure")
      tab.type("Actual figure", "3")
      tab.type("Why is it being corrected?", "Mistyped.")
    }
  }
}

fn finish(tab: BrowserTab, action: Action) {
  match action {
    :withdraw => tab.click("Withdraw it")
    :rate => tab.click(css(".rating-form button"))
    :lock => {
      if not tab.is_visible("Lock it") { begin(tab, action) }  // Its question doesn't stay open.
      tab.click("Lock it")
    }
    else => tab.click("Save correction")
  }
}

test "a rating is stopped once if the wording changes on the screen" with scenarios, test_tabs {
  play(() => {
    team = open_office()
    id = write(team.ann)
    tab = team.cy.open_tab("/recommendations/{id}")
    tab.click(css("input[value=sound]"))
    revise(team.ann, id, proposal("Buy twice as much"))
    wait(5s)
    tab.click("Save rating")
    expect details(team.cy, id).ratings.mine is none and tab.has_text(css("main"), "changed")
    tab.click("Save rating")
    expect details(team.cy, id).ratings.mine?.opinion == :sound
  })
}

test "a revision that comes while the chair is confirming isn't locked" with scenarios, test_tabs {
  play(() => {
    team = open_office()
    id = write(team.ann)
    approve(team, id)
    tab = team.chair.open_tab("/recommendations/{id}")
    tab.click("Lock and open the ratings")
    revise(team.ann, id, proposal("Buy twice as much"))
    approve(team, id, version: 2)
    wait(5s)
    tab.click("Lock it")
    expect details(team.ann, id).status == :open
  })
}

test "the chair is stopped once if it was revised and rated afresh as they read"
    with scenarios, test_tabs {
  play(() => {
    team = open_office()
    id = write(team.ann)
    if each(true, false) { approve(team, id) }
    tab = team.chair.open_tab("/recommendations/{id}")
    revise(team.ann, id, proposal("Buy twice as much"))
    wait(5s)
    approve(team, id, version: 2)
    wait(5s)
    for status in [Status.open, Status.locked] {
      tab.click("Lock and open the ratings")
      tab.click("Lock it")
      expect details(team.ann, id).status == status
    }
  })
}

// ## Changes that come with the answer to something else

fn lower_target(author: TestClient, id: Str) {
  var lower = details(author, id).wording.proposal
  lower.target.figure = Figure(1)
  revise(author, id, lower)
}

// Ends their session, and signs them in on the form that then covers the screen. `meanwhile` is
// given their other device, and so is the caller.
fn sign_in_again(tab: BrowserTab, name: Str, meanwhile: fn(TestClient)) -> TestClient {
  device = end_sessions(name)
  wait(5s)
  expect tab.is_visible("Your session has ended.")
  meanwhile(device)
  sign_in_by_form(tab, name, "a-password")
  wait(1s)
  device
}

// Whether they're told of a change, at a press that isn't the second half of a double click.
fn is_stopped(tab: BrowserTab, action: Action) -> Bool {
  wait(1s)
  finish(tab, action)
  tab.has_text(css("body"), "has changed since you opened it")
}

test "a rating is stopped once by a revision from before its rater signed in again"
    with scenarios, test_tabs {
  is_revised = each(true, false)
  play(() => {
    team = open_office()
    id = write(team.ann, "Gold", "2027-12-01")
    tab = team.cy.open_tab("/recommendations/{id}")
    tab.click(css("input[value=sound]"))
    tab.type("Note (optional)", "Eight is a fair bar.")
    cy = sign_in_again(tab, "cy", _ => if is_revised { lower_target(team.ann, id) })
    if is_revised {
      expect is_stopped(tab, :rate) and details(cy, id).ratings.raters.is_empty()
      expect tab.is_checked(css("input[value=sound]"))
        and tab.value("Note (optional)") == "Eight is a fair bar."
    }

    expect not is_stopped(tab, :rate)
    expect details(cy, id).ratings.mine == Rating { opinion: :sound, note: "Eight is a fair bar." }
  })
}

test "a lock is stopped once by a revision from before the chair signed in again"
    with scenarios, test_tabs {
  play(() => {
    team = open_office()
    id = write(team.ann, "Gold", "2027-12-01")
    approve(team, id)
    tab = team.chair.open_tab("/recommendations/{id}")
    tab.type("Note (optional)", "Eight is a fair bar.")
    _ = sign_in_again(tab, "chair", _ => {
      lower_target(team.ann, id)
      approve(team, id, version: 2)
    })

    expect is_stopped(tab, :lock) and details(team.ann, id).status == :open
    expect not is_stopped(tab, :lock) and details(team.ann, id).status == :locked
  })
}

test "a withdrawal is stopped once by its author's revision on another device"
    with scenarios, test_tabs {
  play(() => {
    team = open_office()
    id = write(team.ann, "Gold", "2027-12-01")
    tab = team.ann.open_tab("/recommendations/{id}")
    begin(tab, :withdraw)
    ann = sign_in_again(tab, "ann", device => lower_target(device, id))
    expect is_stopped(tab, :withdraw) and details(ann, id).status == :open
    expect not is_stopped(tab, :withdraw)
    expect details(ann, id).withdrawal?.reason == "The price ran away."
  })
}

test "a correction is stopped once by another chair's, and never by the chair's own"
    with scenarios, test_tabs {
  play(() => {
    (team, (ed, _)) = (open_office(), invited("ed", :chair))
    id = write(team.ann, "Gold")
    rate_and_lock(team, id, [:sound, :sound])
    go_to("2027-03-03")
    tab = team.chair.open_tab("/recommendations/{id}")
    tab.type("Actual figure", "1")
    tab.click("Enter the result")
    wait(1s)
    begin(tab, :correct_result)
    _ = sign_in_again(tab, "chair", _ => correct_result(ed, id, 9))

    nickname = css(".verdict-card h2")
    expect is_stopped(tab, :correct_result) and tab.texts(nickname) == ["Good call"]
    expect not is_stopped(tab, :correct_result) and tab.texts(nickname) == ["Bad luck"]
    wait(1s)
    begin(tab, :correct_result)
    tab.type("Actual figure", "4")
    expect not is_stopped(tab, :correct_result)
    expect details(ed, id).results.map(it => "{it.actual}") == ["1", "9", "3", "4"]
  })
}

test "a rating is stopped once by a revision that a chase has brought" with scenarios, test_tabs {
  is_revised = each(true, false)
  play(() => {
    team = open_office()
    id = write(team.ann, "Gold", "2027-12-01")
    tab = team.chair.open_tab("/recommendations/{id}")
    tab.click(css("input[value=sound]"))
    kill()
    wait(40s)
    start([])
    if is_revised { lower_target(team.ann, id) }
    expect tab.is_visible("at least 8%")
    tab.click("Chase ratings")
    if is_revised {
      expect tab.is_visible("at least 1%")
      expect is_stopped(tab, :rate) and details(team.chair, id).ratings.mine is none
    }

    expect not is_stopped(tab, :rate) and details(team.chair, id).ratings.mine?.opinion == :sound
  })
}

// ## Any run of steps

// What may happen around an open screen. The Bools say whether there's a change meanwhile.
type Step =
  | change
  | outage(Bool)
  | sign_in_again(Bool)
  | leave_and_go_back(Bool)
  | chase
  | rate
  | decide

type Decision = Action where decisions.has(it)
type Steps = List<Step> where it.size <= 8

// Someone at a recommendation's screen. All that the test knows of the rule is `is_untold`.
type Sitting {
  team: Office,
  id: Text,
  action: Action,
  tab: BrowserTab,
  device: TestClient,  // Their other one, on which the changes are made that they may make.
  is_untold: Bool = false,
  figure: Int = 0,  // A new one is used each time.
}

test "a decision is stopped exactly when there's been a change elsewhere since they were last told" (
  action: Decision,
  steps: Steps,
) with scenarios, test_tabs {
  set_time_limit(10m)
  play(() => {
    team = open_office()
    id = write(team.ann)
    approve(team, id)
    if action == :correct_result {
      office.lock(team.chair, id)
      go_to("2027-03-03")
    }

    device = decider(team, action)
    tab = device.open_tab("/recommendations/{id}")
    var sitting = Sitting { team, id, action, tab, device }
    for step in steps + [Step.decide, Step.decide] {
      if details(sitting.device, id).status is :locked | :withdrawn { break }
      sitting.take_step(step)
      if step is not :outage(_) { wait(3s) }  // That one leaves the screen out of date.
    }
  })
}

fn Sitting.take_step(edit self, step: Step) {
  match step {
    :change => @change()
    :outage(is_changed) => {
      kill()
      wait(40s)
      start([])
      if is_changed { @change() }
    }
    :sign_in_again(is_changed) => {
      name = if @action == :withdraw { "ann" } else { "chair" }
      @tab.click(css("h1"))  // In a real browser, a page that nobody has touched would just close.
      @device = end_sessions(name)
      expect becomes_true(1m, () => @tab.is_visible("Your session has ended."))
      if is_changed { @change() }
      sign_in_by_form(@tab, name, "a-password")
    }
    :leave_and_go_back(is_changed) => {
      @tab.click("Desk")
      if is_changed { @change() }
      @tab.back()
    }
    :chase => if @tab.is_visible("Chase ratings") { @tab.click("Chase ratings") }
    :rate => if @action is :rate | :lock { @decide(:rate) }
    :decide => @decide(@action)
  }
}

fn Sitting.change(edit self) {
  @figure += 1
  was = details(@device, @id)
  if @action != :correct_result {
    revise(if @action == :withdraw { @device } else { @team.ann }, @id, proposal("Buy {@figure}"))
    approve(@team, @id, version: was.wording.version + 1)
  } else if was.results.is_empty() {
    enter_result(@device, @id, Amount(@figure))
  } else {
    correct_result(@device, @id, Amount(@figure), entries: was.results.size)
  }

  @is_untold = true
}

fn Sitting.decide(edit self, action: Action) {
  @figure += 2
  if @tab.is_visible("Enter the result") {
    @tab.type("Actual figure", "{@figure - 1}")
    @tab.click("Enter the result")
    wait(1s)
  }

  undecided = details(@device, @id)
  begin(@tab, action)
  if action == :rate { @tab.type("Note (optional)", "Note {@figure}") }
  if action == :correct_result { @tab.type("Actual figure", "{@figure}") }
  wait(1s)
  finish(@tab, action)
  expect (details(@device, @id) == undecided) == @is_untold
  if @is_untold {
    expect @tab.has_text(css("body"), "has changed since you opened it")
  }

  @is_untold = false
  wait(1s)
  for closing in ["Keep it", "Cancel"] {
    if @tab.is_visible(closing) { @tab.click(closing) }
  }
}

// ## What those steps leave out

test "a double click doesn't get past the stop" with scenarios, test_tabs {
  action = each(Action.withdraw, Action.rate, Action.correct_result)
  play(() => {
    team = open_office()
    id = ready_for(team, action)
    tab = decider(team, action).open_tab("/recommendations/{id}")
    begin(tab, action)
    change(team, id, action)
    undecided = details(team.chair, id)
    tab.double_click(css("form footer > button:last-child"))
    expect details(team.chair, id) == undecided
      and tab.has_text(css("body"), "has changed since you opened it")
  })
}

test "a change that comes with the answer to their own save stops the next"
    with scenarios, test_tabs {
  action = each(Action.rate, Action.correct_result)
  play(() => {
    team = open_office()
    id = ready_for(team, action)
    tab = team.chair.open_tab("/recommendations/{id}")
    begin(tab, action)
    tab.set_network(:late_reply(1500ms))
    finish(tab, action)
    if action == :rate {
      lower_target(team.ann, id)
    } else {
      correct_result(team.chair, id, 9, entries: 2)
    }

    wait(5s)
    begin(tab, action)
    expect is_stopped(tab, action) and not is_stopped(tab, action)
  })
}

test "their own figure doesn't stop them even if no answer came, unless it wasn't the one saved"
    with scenarios, test_tabs {
  is_saved = each(true, false)
  play(() => {
    team = open_office()
    id = write(team.ann)
    rate_and_lock(team, id, [:sound, :sound])
    go_to("2027-03-03")
    tab = team.chair.open_tab("/recommendations/{id}")
    tab.type("Actual figure", "1")
    tab.set_network(
      if is_saved { :lost_reply(1_000) } else { :lost_request(1_000) },
      only: "enter_result",
    )
    tab.click("Enter the result")
    device = end_sessions("chair")
    wait(1m)
    tab.set_network(:ok)
    if not is_saved { enter_result(device, id, 2) }
    sign_in_by_form(tab, "chair", "a-password")
    wait(5s)
    begin(tab, :correct_result)
    expect is_stopped(tab, :correct_result) == not is_saved
    if not is_saved { finish(tab, :correct_result) }
    expect details(team.ann, id).results.last()?.actual == Figure(3)
  })
}

test "entering the figure doesn't make up for a revision that they weren't told of"
    with scenarios, test_tabs {
  play(() => {
    team = open_office()
    id = write(team.ann)
    tab = team.chair.open_tab("/recommendations/{id}")
    lower_target(team.ann, id)
    approve(team, id, version: 2)
    office.lock(team.chair, id, version: 2)
    go_to("2027-03-03")
    wait(1m)
    tab.type("Actual figure", "1")
    tab.click("Enter the result")
    wait(1s)
    begin(tab, :correct_result)
    expect is_stopped(tab, :correct_result) and not is_stopped(tab, :correct_result)
  })
}

test "a screen that's opened afresh isn't stopped by what came before" with scenarios, test_tabs {
  play(() => {
    team = open_office()
    id = write(team.ann, "Gold", "2027-12-01")
    (cys, anns) =
      (team.cy.open_tab("/recommendations/{id}"), team.ann.open_tab("/recommendations/{id}"))
    cys.click("Desk")
    anns.click("Revise")
    anns.type("Target figure", "1")
    anns.click("Save revision")
    wait(5s)
    cys.click("Gold")
    for (tab, action) in [(cys, Action.rate), (anns, Action.withdraw)] {
      begin(tab, action)
      expect not is_stopped(tab, action)
    }

    expect details(team.cy, id).ratings.mine is not none
      and details(team.cy, id).status == :withdrawn
  })
}

test "if Back brings a revision, what was typed is quoted, and the rating is stopped once"
    with scenarios, test_tabs {
  play(() => {
    team = open_office()
    id = write(team.ann, "Gold", "2027-12-01")
    tab = team.cy.open_tab("/recommendations/{id}")
    tab.click(css("input[value=sound]"))
    tab.type("Note (optional)", "Eight is a fair bar.")
    tab.click("Desk")
    lower_target(team.ann, id)
    tab.back()
    wait(3s)
    expect tab.is_visible("at least 1%") and tab.value("Note (optional)") == ""
    expect tab.has_text(css("[role=alert]"), "Eight is a fair bar.")

    tab.click(css("input[value=sound]"))
    tab.click("Save rating")
    expect tab.is_visible(
      "That wasn't saved, because this has changed since you opened it. Please check it and try again."
    )
    expect details(team.cy, id).ratings.mine is none
    expect not is_stopped(tab, :rate)
    expect details(team.cy, id).ratings.mine == Rating { opinion: :sound, note: "" }
  })
}
