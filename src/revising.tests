import calls { Edit }
import test_tabs { css }
import server/scenarios { TestClient, wait }
import ../share/figures { Figure }
import ../share/status { Status }
import ./main { play }
import ./office { details, go_to, id_of, open_office, proposal, rate, revise, withdraw, write }
import ./reading
import ./recommendations

test "a revision is a new version, and saving no change isn't" with scenarios {
  play(() => {
    team = open_office()
    id = write(team.ann, "First")
    revise(team.ann, id, proposal("Second"))
    revise(team.ann, id, proposal("Third"))
    revise(team.ann, id, proposal("Third"))
    now = details(team.cy, id)
    expect now.wording.version == 3
    expect team.cy.send(Server.reading.revisions(id, none))
        .map(it => "{it.before.title} to {it.after.title}")
      == ["Second to Third", "First to Second"]
  })
}

test "only its author revises or withdraws a recommendation" with scenarios {
  play(() => {
    team = open_office()
    id = write(team.ann)
    for other in [team.cy, team.chair] {
      expect revise(other, id, proposal("Sell")) fails e
        and e.message.starts_with("Only its author")
      expect withdraw(other, id) fails e and e.message.starts_with("Only its author")
    }

    expect withdraw(team.bo, id) fails e and e.kind is :not_found
  })
}

test "after the last day for changes, it's too late to revise or withdraw" with scenarios {
  play(() => {
    team = open_office()
    id = write(team.ann)
    go_to("2027-03-02", -1m)
    expect revise(team.ann, id, proposal(check_on: "2027-03-01")) fails e
      and e.message == "Choose a check date after today."
    revise(team.ann, id, proposal("Just in time"))
    refusal = "The last day for changes was 1 Mar 2027, so it's too late for that."
    for (day, status) in [("2027-03-02", Status.open), ("2027-03-03", Status.lapsed)] {
      go_to(day)
      expect revise(team.ann, id, proposal(check_on: "2027-04-01")) fails e and e.message == refusal
      expect withdraw(team.ann, id, 2) fails e and e.message == refusal
      expect details(team.ann, id).status == status
    }
  })
}

test "a screen that's out of date can't undo or withdraw a revision" with scenarios {
  play(() => {
    team = open_office()
    id = write(team.ann, "First")
    revise(team.ann, id, proposal("From the phone"))
    stale = Edit.of(proposal("First"), proposal("From the laptop"))
    expect team.ann.send(Server.recommendations.revise(id, stale)) fails e
      and e.message.contains("changed")
    expect withdraw(team.ann, id, 1) fails e and e.message.contains("changed")
  })
}

// ## Through the page

test "an adviser revises the target, and the committee sees what changed"
    with scenarios, test_tabs {
  play(() => {
    team = open_office()
    id = write(team.ann)
    tab = team.ann.open_tab("/recommendations/{id}")
    tab.click("Revise")
    expect tab.value("Target figure") == "8"
    tab.type("Target figure", "6.5")
    tab.click("Save revision")

    theirs = team.cy.open_tab("/recommendations/{id}")
    expect not theirs.is_visible("Revise") and not theirs.is_visible("Withdraw")
    theirs.click("What changed in version 2, on 1 Mar 2027")
    expect theirs.has_text(css(".revision del"), "8")
      and theirs.has_text(css(".revision ins"), "6.5")
  })
}

test "a withdrawn recommendation stays on show, with the reason" with scenarios, test_tabs {
  play(() => {
    team = open_office()
    id = write(team.ann)
    tab = team.ann.open_tab("/recommendations/{id}")
    tab.click("Withdraw")
    tab.type("Why are you withdrawing it?", "The price ran away.")
    tab.click("Withdraw it")
    expect tab.is_visible("Withdrawn on 1 Mar 2027: The price ran away.")
      and not tab.is_visible("Revise")
    expect revise(team.ann, id, proposal("Again")) fails e and e.message.contains("withdrawn")
  })
}

test "a form that was left open doesn't put back an old target" with scenarios, test_tabs {
  play(() => {
    team = open_office()
    id = write(team.ann)
    tab = team.ann.open_tab("/recommendations/{id}/revise")
    tab.type("Reasoning", "Rents are rising too.")
    var elsewhere = proposal()
    elsewhere.target.figure = Figure(9)
    revise(team.ann, id, elsewhere)
    wait(5s)
    tab.click("Save revision")
    tab.click("Save revision")
    saved = details(team.ann, id).wording.proposal
    expect saved.reasoning == "Rents are rising too." and saved.target.figure == Figure(9)
  })
}

test "each revision is compared with the one before, and has its own date"
    with scenarios, test_tabs {
  play(() => {
    team = open_office()
    id = write(team.ann, "Buy gold", "2027-12-01")
    go_to("2027-03-02", 1h)
    revise(team.ann, id, proposal("Buy silver", "2027-12-01"))
    revise(team.ann, id, proposal("Buy copper", "2027-12-01"))
    tab = team.cy.open_tab("/recommendations/{id}")
    expect tab.texts(css(".history li")) == ["Written on 1 Mar 2027", "Last revised on 2 Mar 2027"]
    tab.click("What changed in version 2, on 2 Mar 2027")
    expect tab.has_text(css(".revision[open] del"), "gold")
      and tab.has_text(css(".revision[open] ins"), "silver")
  })
}

test "a lapse is put down to the committee only if nothing was revised" with scenarios, test_tabs {
  play(() => {
    team = open_office()
    (unrated, revised) = (write(team.ann), write(team.ann))
    for rater in [team.cy, team.di, team.chair] { rate(rater, revised, :weak) }
    go_to("2027-03-02", -1m)
    revise(team.ann, revised, proposal("Buy Singapore REITs!"))
    go_to("2027-03-03")
    expect team.chair.open_tab("/recommendations/{unrated}").texts(css(".alert"))
      == ["Nobody rated this by 2 Mar 2027, the last day for ratings, so it gets no verdict."]
    expect team.chair.open_tab("/recommendations/{revised}").texts(css(".alert")) == [
      "This was revised on 1 Mar 2027, which set aside any earlier ratings. Nobody rated the new wording by 2 Mar 2027, the last day for ratings, so it gets no verdict.",
    ]
  })
}

// ## A long history

// Each wording is long, so that one more in a reply would show.
fn revise_up_to(author: TestClient, id: Str, last_version: Int) {
  for version in details(author, id).wording.version + 1..=last_version {
    var next = proposal("Version {version}")
    next.reasoning = "Rates have peaked. ".repeat(100)
    revise(author, id, next)
  }
}

test "every revision can be read, ten at a time" with scenarios, test_tabs {
  play(() => {
    team = open_office()
    id = write(team.ann, "Buy gold")
    revise_up_to(team.ann, id, 12)
    for (through, versions) in [
      (Int.min_value(), 0), (1, 0), (2, 1), (11, 10), (Int.max_value(), 10),
    ] {
      expect team.cy.send(Server.reading.revisions(id, through)).size == versions
    }

    tab = team.cy.open_tab("/recommendations/{id}")
    latest = List.filled_by(10, i => "What changed in version {12 - i}, on 1 Mar 2027")
    expect tab.texts(css(".revision > summary")) == latest
    tab.click("Earlier changes")
    tab.click("What changed in version 2, on 1 Mar 2027")
    expect tab.count(css(".revision")) == 1 and tab.is_disabled("Earlier changes")
    expect tab.has_text(css(".revision"), "Buy gold")
    tab.click("Latest changes")
    expect tab.texts(css(".revision > summary")) == latest
  })
}

test "no screen is sent more as a recommendation's history grows" with scenarios, test_tabs {
  set_time_limit(2m)
  play(() => {
    team = open_office()
    (id, ann_id) = (write(team.ann), id_of(team.chair, "ann"))
    screens: List<Text> = [
      "/",
      "/journal",
      "/patterns",
      "/advisers/{ann_id}",
      "/recommendations/{id}",
      "/recommendations/{id}/revise",
    ]

    revise_up_to(team.ann, id, 15)
    earlier = screens.map(address => bytes_sent(team.cy, address))
    revise_up_to(team.ann, id, 25)
    for i, address in screens { expect bytes_sent(team.cy, address) < earlier[i] + 1_000 }
  })
}

// What a tab has received includes all that its browser had before.
fn bytes_sent(reader: TestClient, address: Str) -> Int {
  tab = reader.open_tab("/account")
  before = tab.received_text().size
  tab.visit(address)
  size = tab.received_text().size - before
  tab.close()
  size
}
