// When changes and ratings close. Ann first writes each recommendation on 1 March 2027.
import test_tabs { css }
import server/private_rows { Private }
import server/saved_state
import server/scenarios { TestClient, wait }
import ../share/roles { Role }
import ../share/status { Status }
import ./access
import ./main { play }
import ./office {
  date, details, enter_result, go_to, lock, open_office, proposal, rate, revise, signed_in_again,
  withdraw, write,
}
import ./standing
import ./state { Lock, Rating, Recommendation, Stage, State, Withdrawal, Wording }

test "an adviser can't escape a verdict by revising at the last minute" with scenarios, test_tabs {
  play(() => {
    team = open_office()
    id = write(team.ann, "Buy gold", "2027-12-01")
    for rater in [team.cy, team.di] { rate(rater, id, :weak) }
    go_to("2027-12-01", -1m)
    later = signed_in_again()
    expect revise(later.ann, id, proposal("Buy gold!", "2027-12-01")) fails e
      and e.message.contains("8 Mar 2027")
    waiting = details(later.chair, id)
    expect waiting.status.label == "Awaiting the chair"
    expect waiting.ratings.raters.map(it => it.rating is none) == [true, true]
      and waiting.ratings.tally is none

    lock(later.chair, id)
    go_to("2027-12-01")
    enter_result(later.chair, id, 7)
    expect details(later.ann, id).verdict?.nickname == "Bad call"
    expect later.ann.open_tab("/recommendations/{id}").texts(css(".history li"))[1]
      == "Locked by Chair on 30 Nov 2027"
  })
}

test "nobody gives or changes a rating with hindsight" with scenarios {
  play(() => {
    team = open_office()
    id = write(team.ann, "Buy gold", "2027-12-01")
    go_to("2027-04-01", -1m)
    later = signed_in_again()
    rate(later.cy, id, :sound)
    go_to("2027-04-01")
    for late in [later.cy, later.di] {
      expect rate(late, id, :weak) fails e and e.message.contains("31 Mar 2027")
    }
  })
}

fn last_days(reader: TestClient, id: Str) -> Text {
  last = details(reader, id).last_days
  "{last.changes} and {last.ratings}"
}

test "changes run until midnight on their last day, and ratings go on" with scenarios {
  play(() => {
    team = open_office()
    id = write(team.ann, "Buy gold", "2027-12-01")
    expect last_days(team.ann, id) == "2027-03-08 and 2027-03-31"
    go_to("2027-03-09", -1m)
    revise(team.ann, id, proposal("Buy silver", "2027-12-01"))
    go_to("2027-03-09")
    expect revise(team.ann, id, proposal("Buy copper", "2027-12-01")) fails e
      and e.message.contains("8 Mar 2027")
    expect withdraw(team.ann, id, version: 2) fails e and e.message.contains("8 Mar 2027")
    rate(team.cy, id, :weak, version: 2)
  })
}

test "a revision can't move the last day for changes into the past" with scenarios {
  play(() => {
    team = open_office()
    id = write(team.ann, "Buy gold", "2027-12-01")
    go_to("2027-03-05")
    expect revise(team.ann, id, proposal("Buy gold", "2027-03-16")) fails e
      and e.message
        == "With that check date, the last day for changes would have been 4 Mar 2027. Choose a later one."
    revise(team.ann, id, proposal("Buy gold", "2027-03-17"))
    expect last_days(team.ann, id) == "2027-03-05 and 2027-03-09"
  })
}

test "a revision doesn't restart the count" with scenarios {
  play(() => {
    team = open_office()
    id = write(team.ann, "Buy gold", "2027-03-11")
    go_to("2027-03-03")
    for title in ["Buy gold", "Buy silver"] {
      revise(team.ann, id, proposal(title, "2027-12-01"))
      expect last_days(team.ann, id) == "2027-03-08 and 2027-03-31"
    }
  })
}

test "the count starts on the day in Singapore, and not the day in UTC" with scenarios {
  play(() => {
    team = open_office()
    go_to("2027-03-02")
    expect last_days(team.ann, write(team.ann, "Buy gold", "2027-12-01"))
      == "2027-03-09 and 2027-04-01"
  })
}

test "if the clock was set back, everything still closes on the check date" with scenarios {
  play(() => {
    team = open_office()
    go_to("2027-03-10")
    id = write(team.ann, "Buy gold", "2027-12-01")
    go_to("2027-03-02")
    revise(team.ann, id, proposal("Buy gold", "2027-03-03"))
    go_to("2027-03-03")
    expect withdraw(team.ann, id, version: 2) fails e and e.kind is :forbidden
    expect rate(team.cy, id, :sound, version: 2) fails e and e.kind is :forbidden
  })
}

// ## What was saved before there were last days

// Ann wrote it on 1 March and revised it on 1 June, which no route would now allow.
fn revised_late(stage: Stage, is_rated: Bool) -> State {
  first = Wording {
    version: 1,
    proposal: proposal("Buy gold", "2027-12-01"),
    written_at: date("2027-03-01").start_of_day(),
  }

  wording = Wording { ..first, version: 2, written_at: date("2027-06-01").start_of_day() }
  var db = State {}
  db.earlier_wordings.insert(("gold", 1), Private("ann", first))
  db.recommendations.insert("gold", Private("ann", Recommendation { wording, stage }))
  if is_rated {
    db.ratings.insert(("gold", 2, "cy"), Private("cy", Rating { approves: true, note: "" }))
  }

  db
}

test "what's already saved closes by the same days, unless it's locked or withdrawn" {
  now = date("2027-06-02").start_of_day()
  (stage, is_rated, status, may_lock) = each(
    (Stage.open, true, Status.closed, true),
    (Stage.open, false, Status.lapsed, false),
    (Stage.locked(Lock { chair_id: "chair", at: now }), true, Status.locked, false),
    (Stage.withdrawn(Withdrawal { reason: "Too dear.", at: now }), true, Status.withdrawn, false),
  )

  db = revised_late(stage, is_rated)
  chair = access.acting(saved_state.fake_tx("chair", now, Role.chair.rank))
  ann = access.acting(saved_state.fake_tx("ann", now, Role.adviser.rank))
  found = access.find(db, chair, "gold")
  expect standing.status(db, found, now) == status
  expect access.allowed(db, chair, found) == if may_lock { [:lock] } else { [] }
  expect access.allowed(db, ann, found).is_empty()
}

// ## Through the page

test "a recommendation's screen shows both last days while it's open" with scenarios, test_tabs {
  play(() => {
    team = open_office()
    id = write(team.ann, "Buy gold", "2027-03-11")
    rate(team.cy, id, :sound)
    go_to("2027-03-04")
    (anns, cys) =
      (team.ann.open_tab("/recommendations/{id}"), team.cy.open_tab("/recommendations/{id}"))
    for tab in [anns, cys] {
      expect tab.texts(css(".last-days dt")) == ["For changes", "For ratings"]
      expect tab.texts(css(".last-days dd")) == ["3 Mar 2027", "6 Mar 2027"]
    }

    expect not anns.is_visible("Revise")
      and not anns.is_visible("Withdraw")
      and cys.is_visible("Change rating")
    go_to("2027-03-07")
    wait(5s)
    expect cys.count(css(".last-days")) == 0 and not cys.is_visible("Change rating")
    expect cys.texts(css(".alert"))
      == ["The last day for ratings was 6 Mar 2027. The chair has yet to lock this."]
  })
}

test "the form for writing counts the last days from today, even past midnight"
    with scenarios, test_tabs {
  play(() => {
    tab = open_office().ann.open_tab("/new")
    tab.type("Check date", "2027-03-28")
    expect tab.texts(css(".last-days"))
      == ["The last day for changes is 7 Mar 2027, and the last day for ratings is 14 Mar 2027."]
    go_to("2027-03-02")
    wait(5s)
    expect tab.texts(css(".last-days"))
      == ["The last day for changes is 8 Mar 2027, and the last day for ratings is 15 Mar 2027."]
    tab.type("Check date", each("2027-03-02", "0001-01-01", ""))
    expect tab.texts(css(".last-days"))
      == ["The check date sets the last days for changes and for ratings."]
  })
}

test "the form for revising counts from the first wording, and names a day that was missed"
    with scenarios, test_tabs {
  play(() => {
    team = open_office()
    id = write(team.ann, "Buy gold", "2027-12-01")
    go_to("2027-03-05")
    revise(team.ann, id, proposal("Buy silver", "2027-12-01"))
    tab = team.ann.open_tab("/recommendations/{id}/revise")
    expect tab.texts(css(".last-days"))
      == ["The last day for changes is 8 Mar 2027, and the last day for ratings is 31 Mar 2027."]
    tab.type("Check date", "2027-03-16")
    tab.click("Save revision")
    expect tab.has_text(css("form"), "the last day for changes would have been 4 Mar 2027")
    tab.type("Check date", "2027-03-17")
    expect tab.texts(css(".last-days"))
      == ["The last day for changes is 5 Mar 2027, and the last day for ratings is 9 Mar 2027."]

    go_to("2027-03-09")
    wait(5s)
    expect tab.has_text(css("main > .alert"), "The last day for changes was 8 Mar 2027")
      and tab.is_disabled("Save revision")
  })
}
