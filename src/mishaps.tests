// What people see when the network, the server or someone else gets in the way.
import json
import test_tabs { css }
import server/scenarios { kill, start, wait }
import ./main { play }
import ./office { details, go_to, lock, open_office, rate, rate_and_lock, write }

test "a rating that arrives after the lock is refused in words" with scenarios, test_tabs {
  play(() => {
    team = open_office()
    id = write(team.ann)
    for rater in [team.cy, team.chair] { rate(rater, id, :sound) }
    tab = team.di.open_tab("/recommendations/{id}")
    tab.click(css("input[value=weak]"))
    tab.set_network(:late_request(5s), only: "/_calls/rating/rate")
    tab.click("Save rating")
    lock(team.chair, id)
    wait(10s)
    expect tab.has_text(
      css("body"),
      "This has been locked, so its reasoning, target and ratings are final.",
    )
    expect tab.texts(css(".tally")) == ["Sound. 2 of 2 approved."]
  })
}

test "a lock that comes during a revision leaves the typing on the screen"
    with scenarios, test_tabs {
  play(() => {
    team = open_office()
    id = write(team.ann)
    tab = team.ann.open_tab("/recommendations/{id}/revise")
    tab.type("Reasoning", "A better argument.")
    rate_and_lock(team, id, [:sound, :sound])
    wait(5s)
    expect tab.is_visible(
      "You can't revise this recommendation now. This has been locked, so its reasoning, target and ratings are final."
    ) and tab.is_disabled("Save revision")
    expect tab.value("Reasoning") == "A better argument."
  })
}

test "a rating that arrives just after the last day for ratings is refused"
    with scenarios, test_tabs {
  play(() => {
    team = open_office()
    id = write(team.ann)
    go_to("2027-03-03", -3s)
    tab = team.cy.open_tab("/recommendations/{id}")
    tab.click(css("input[value=sound]"))
    tab.set_network(:offline)
    tab.click("Save rating")
    wait(5s)
    tab.set_network(:ok)
    wait(20s)
    expect tab.has_text(
      css("body"),
      "The last day for ratings was 2 Mar 2027, so it's too late for that.",
    )
    expect details(team.ann, id).status == :lapsed
  })
}

test "a result whose reply is lost in a crash is entered once" with scenarios, test_tabs {
  play(() => {
    team = open_office()
    id = write(team.ann)
    rate_and_lock(team, id, [:weak, :weak])
    go_to("2027-03-03")
    tab = team.chair.open_tab("/recommendations/{id}")
    tab.type("Actual figure", "8")
    tab.set_network(:lost_reply(1), only: "/_calls/chairing/enter_result")
    tab.click("Enter the result")
    kill()
    start([])
    wait(1m)
    expect tab.texts(css(".verdict-card h2")) == ["Good luck"]
    expect not tab.has_text(css("body"), "already been entered")
    expect details(team.ann, id).results.size == 1
  })
}

test "a caller who skips the page can't send a figure that it would refuse" with scenarios {
  play(() => {
    team = open_office()
    id = write(team.ann)
    rate_and_lock(team, id, [:sound, :sound])
    go_to("2027-03-03")
    for (figure, status) in [("1000000000000", 400), ("7.99999", 400), ("NaN", 400), ("8", 200)] {
      body = json.fill(`{"id": ?, "actual": ?, "note": ""}`, id, figure)
      expect team.chair.post("/_calls/chairing/enter_result", body).status() == status
    }
  })
}
