import test_tabs { BrowserTab, css }
import server/scenarios { wait }
import ./history { a_year_on }
import ./main { play }
import ./office {
  details, go_to, invited, lock, open_office, proposal, rate, revise, signed_in, signed_in_again,
  write,
}
import ./people

// The lists here are worked out by hand, from the table in history.tests.

fn titles(tab: BrowserTab, list_id: Str) -> List<Text> { tab.texts(css("#{list_id} li > div > a")) }

test "the chair's desk has what to enter, rate and lock" with scenarios, test_tabs {
  play(() => {
    tab = a_year_on().chair.open_tab("/")
    expect tab.is_visible("4 recommendations are waiting for you.")
    expect titles(tab, "results-due") == ["Hotels"]
    expect titles(tab, "to-rate") == ["Ports", "Chips"]
    expect titles(tab, "to-lock") == ["Ships"]
    expect titles(tab, "in-progress") == ["Farmland"]
    expect titles(tab, "latest") == ["Yen", "Bonds", "Gold", "Wine", "Timber", "Shophouse"]
    expect tab.texts(css("#latest small"))[2] == "ann · 2% against at least 8%"
    tab.click("Enter result: Hotels")
    expect tab.is_visible("What happened?")
  })
}

test "nothing is ready to lock until it has enough ratings" with scenarios, test_tabs {
  play(() => {
    team = open_office()
    ids = ["First", "Second", "Third"].map(title => write(team.ann, title, "2027-12-01"))
    for id in ids[..2] { rate(team.chair, id, :sound) }
    go_to("2027-04-01", -1h)
    later = signed_in_again()
    tab = later.chair.open_tab("/")
    expect titles(tab, "to-lock").is_empty() and titles(tab, "in-progress") == ["First", "Second"]
    for id in ids {
      expect lock(later.chair, id) fails e and e.kind is :forbidden
    }

    rate(later.cy, ids[0], :weak)
    wait(5s)
    expect titles(tab, "to-lock") == ["First"]
    lock(later.chair, ids[0])

    go_to("2027-04-01")
    wait(5s)
    expect titles(tab, "to-lock") == ["Second"]
    lock(later.chair, ids[1])
    expect details(later.ann, ids[2]).status.label == "Lapsed"
    expect lock(later.chair, ids[2]) fails e and e.message.contains("31 Mar 2027")
    anns = later.ann.open_tab("/")
    anns.click("My pattern")
    expect anns.is_visible("0 judged · 2 in progress · 0 withdrawn · 1 lapsed")
  })
}

test "what the chair could either rate or lock is counted once" with scenarios, test_tabs {
  play(() => {
    team = open_office()
    id = write(team.ann, "Gold")
    for rater in [team.cy, team.di] { rate(rater, id, :sound) }
    tab = team.chair.open_tab("/")
    expect titles(tab, "to-rate") == ["Gold"] and titles(tab, "to-lock") == ["Gold"]
    expect tab.is_visible("1 recommendation is waiting for you.")
  })
}

test "what's ready to lock says how many could still rate it" with scenarios, test_tabs {
  play(() => {
    team = open_office()
    id = write(team.cy, "Gold")
    ((_, eds_id), _) = (invited("ed", :committee), invited("flo", :chair))
    team.chair.send(Server.people.invite("gus", "gus@example.com", :committee))
    for rater in [team.di, team.chair] { rate(rater, id, :sound) }
    tab = team.chair.open_tab("/")
    expect tab.texts(css("#to-lock small")) == ["cy · Check on 3 Mar 2027 · 2 ratings, 2 to come"]

    team.chair.send(Server.people.set_disabled(eds_id, true))
    wait(5s)
    expect tab.texts(css("#to-lock small")) == ["cy · Check on 3 Mar 2027 · 2 ratings, 1 to come"]

    go_to("2027-03-03")
    wait(5s)
    expect tab.texts(css("#to-lock small")) == ["cy · Check on 3 Mar 2027 · 2 ratings, 0 to come"]
  })
}

test "a member isn't asked to rate their own, or what they've rated" with scenarios, test_tabs {
  play(() => {
    team = a_year_on()
    (cys, dis) = (team.cy.open_tab("/"), team.di.open_tab("/"))
    expect cys.is_visible("Nothing is waiting for you.")
    expect titles(cys, "in-progress") == ["Ships", "Hotels", "Farmland", "Ports", "Chips"]
    expect titles(dis, "to-rate") == ["Ports", "Chips"]
    expect titles(dis, "in-progress") == ["Ships", "Hotels", "Farmland"]
  })
}

test "an adviser's desk has just their own, and keeps open ratings sealed"
    with scenarios, test_tabs {
  play(() => {
    tab = a_year_on().ann.open_tab("/")
    expect titles(tab, "in-progress") == ["Farmland", "Chips"]
    expect tab.texts(css("#in-progress small"))
      == ["Check on 1 Mar 2028 · 2 of 2 approved", "Check on 1 Jun 2028 · 1 rating"]
    expect titles(tab, "latest") == ["Yen", "Bonds", "Gold", "Crypto", "Banks"]
  })
}

test "what's waiting for a rating has the soonest last day first" with scenarios, test_tabs {
  play(() => {
    team = open_office()
    _ = write(team.ann, "Gold", "2027-12-01")
    go_to("2027-03-05")
    _ = write(team.bo, "Yen", "2027-06-01")
    _ = write(team.ann, "Banks", "2027-03-15")
    tab = team.cy.open_tab("/")
    expect titles(tab, "to-rate") == ["Banks", "Gold", "Yen"]
    expect tab.texts(css("#to-rate small")) == [
      "ann · Rate by 10 Mar 2027 · Check on 15 Mar 2027 · 0 ratings",
      "ann · Rate by 31 Mar 2027 · Check on 1 Dec 2027 · 0 ratings",
      "bo · Rate by 4 Apr 2027 · Check on 1 Jun 2027 · 0 ratings",
    ]

    go_to("2027-03-11")
    wait(5s)
    expect titles(tab, "to-rate") == ["Gold", "Yen"]
  })
}

test "a revision puts a recommendation back on its raters' desks" with scenarios, test_tabs {
  play(() => {
    team = open_office()
    id = write(team.ann)
    rate(team.cy, id, :sound)
    tab = team.cy.open_tab("/")
    expect titles(tab, "to-rate").is_empty()
    revise(team.ann, id, proposal("Buy twice as much"))
    wait(5s)
    tab.click("Read and rate: Buy twice as much")
    expect tab.has_text(css("form"), "You rated an earlier version sound.")
  })
}

test "a new office shows the chair how to begin" with scenarios, test_tabs {
  play(() => {
    tab = signed_in("chair").open_tab("/")
    tab.click("Invite your advisers and committee")
    expect tab.address() == "/people"
  })
}
