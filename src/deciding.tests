// A screen follows other people's changes, but the person at it may not have noticed them. So
// whatever they decide next is stopped once.
import test_tabs { BrowserTab, css }
import server/scenarios { TestClient, wait }
import ./access { Action }
import ./main { play }
import ./office {
  Office, approve, correct_result, details, enter_result, go_to, open_office, proposal,
  rate_and_lock, revise, write,
}

// The other two aren't here, since a revision asks what to keep, and a second figure is refused.
const decisions: List<Action> = [:withdraw, :rate, :lock, :correct_result]

type Timing = never_changed | before_they_begin | once_they_have_begun

test "a decision is stopped once if its subject changed on the screen, and otherwise isn't"
    with scenarios, test_tabs {
  set_time_limit(3m)
  (action, timing) = (decisions[each(0..decisions.size)], each(Timing.all))
  play(() => {
    team = open_office()
    id = ready_for(team, action)
    person = decider(team, action)
    tab = person.open_tab("/recommendations/{id}")
    if timing == :before_they_begin { change(team, id, action) }
    begin(tab, action)
    if timing == :once_they_have_begun { change(team, id, action) }

    undecided = details(person, id)
    if timing != :never_changed {
      finish(tab, action)
      expect details(person, id) == undecided
        and tab.has_text(css("body"), "has changed since you opened it")
      wait(1s)
    }

    finish(tab, action)
    expect details(person, id) != undecided
  })
}

fn ready_for(team: Office, action: Action) -> Text {
  id = write(team.ann)
  if action == :correct_result {
    rate_and_lock(team, id, [:sound, :sound])
    go_to("2027-03-03")
    enter_result(team.chair, id, 1)
  } else {
    approve(team, id)
  }

  id
}

fn decider(team: Office, action: Action) -> TestClient {
  if action == :withdraw { team.ann } else { team.chair }
}

// The screen has time to show each step.
fn change(team: Office, id: Str, action: Action) {
  if action == :correct_result {
    correct_result(team.chair, id, 2)
  } else {
    revise(team.ann, id, proposal("Buy twice as much"))
    wait(5s)
    approve(team, id, version: 2)
  }

  wait(5s)
}

// Does all but the last press.
fn begin(tab: BrowserTab, action: Action) {
  match action {
    :withdraw => {
      tab.click("Withdraw")
      tab.type("Why are you withdrawing it?", "The price ran away.")
    }
    :rate => tab.click(css("input[value=weak]"))
    :lock => tab.click("Lock and open the ratings")
    else => {
      tab.click("Correct the figure")
      tab.type("Actual figure", "3")
      tab.type("Why is it being corrected?", "Mistyped.")
    }
  }
}

fn finish(tab: BrowserTab, action: Action) {
  match action {
    :withdraw => tab.click("Withdraw it")
    :rate => tab.click("Save rating")
    :lock => {
      if not tab.is_visible("Lock it") { begin(tab, action) }  // Its question doesn't stay open.
      tab.click("Lock it")
    }
    else => tab.click("Save correction")
  }
}
