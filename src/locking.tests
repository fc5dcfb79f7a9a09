import tasks
import test_tabs { css }
import server/scenarios { power_loss, start, wait }
import ../share/verdict { Tally }
import ./main { play }
import ./office {
  approve, details, go_to, id_of, lock, open_office, proposal, rate, revise, withdraw, write,
}
import ./people

test "only the chair locks, and only what has been rated" with scenarios {
  play(() => {
    team = open_office()
    id = write(team.ann)
    expect lock(team.chair, id) fails e and e.message.starts_with("Nobody has rated this yet")
    approve(team, id)
    for other in [team.ann, team.cy] {
      expect not details(other, id).actions.has(:lock)
      expect lock(other, id) fails e and e.message == "Only the chair can do that."
    }

    lock(team.chair, id)
    expect details(team.ann, id).status == :locked
  })
}

test "the chair can't decide alone what was sound" with scenarios {
  play(() => {
    team = open_office()
    id = write(team.ann)
    rate(team.chair, id, :sound)
    expect lock(team.chair, id) fails e and e.kind is :forbidden
    rate(team.cy, id, :weak)
    lock(team.chair, id)
    expect details(team.ann, id).ratings.tally == Tally { approvals: 1, objections: 1 }
  })
}

test "a lock fixes the reasoning, target and ratings, even through a power cut" with scenarios {
  play(() => {
    team = open_office()
    id = write(team.ann)
    approve(team, id)
    lock(team.chair, id)
    locked = details(team.ann, id)
    power_loss()
    start([])
    expect revise(team.ann, id, proposal("Sell")) fails e and e.message.contains("locked")
    expect withdraw(team.ann, id) fails e and e.message.contains("locked")
    expect lock(team.chair, id) fails e and e.message.contains("locked")
    for rater in [team.cy, team.di, team.chair] {
      expect rate(rater, id, :weak) fails e and e.message.contains("locked")
      expect details(rater, id).actions.is_empty()
    }

    expect details(team.ann, id) == locked
  })
}

test "only ratings of the wording that was locked count" with scenarios {
  play(() => {
    team = open_office()
    id = write(team.ann, "Buy gold", "2027-12-01")
    approve(team, id)
    revise(team.ann, id, proposal("Buy twice as much", "2027-12-01"))
    expect lock(team.chair, id, version: 2) fails e and e.message.starts_with("Nobody has rated")
    rate(team.cy, id, :weak, version: 2)
    expect lock(team.chair, id, version: 2) fails e
      and e.message
        == "This wording has only one rating. A lock needs two ratings, or one after 31 Mar 2027."
    rate(team.di, id, :weak, version: 2)
    expect lock(team.chair, id, version: 1) fails e and e.message.contains("Read it again")
    lock(team.chair, id, version: 2)
    expect details(team.ann, id).ratings.tally == Tally { approvals: 0, objections: 2 }
  })
}

test "an adviser who becomes chair can't lock or change their own work" with scenarios {
  play(() => {
    team = open_office()
    id = write(team.ann)
    approve(team, id)
    team.chair.send(Server.people.set_role(id_of(team.chair, "ann"), :chair))
    expect lock(team.ann, id) fails e and e.message.contains("another chair")
    expect revise(team.ann, id, proposal("Sell")) fails e and e.message.starts_with("As chair")
    lock(team.chair, id)
  })
}

test "a rating that races the lock is either counted or refused" with scenarios {
  set_time_limit(2m)
  play(() => {
    team = open_office()
    id = write(team.ann)
    for rater in [team.cy, team.chair] { rate(rater, id, :sound) }
    simulate(only: [], () => {
      (_, was_refused) =
        tasks.all(() => lock(team.chair, id), () => rate(team.di, id, :weak) fails _)
      expect details(team.ann, id).ratings.tally
        == Tally { approvals: 2, objections: if was_refused { 0 } else { 1 } }
    })
  })
}

test "of a revision and a lock at the same time, just one goes through" with scenarios {
  set_time_limit(2m)
  play(() => {
    team = open_office()
    id = write(team.ann, "Buy")
    approve(team, id)
    simulate(only: [], () => {
      (lock_failed, revision_failed) = tasks.all(
        () => lock(team.chair, id) fails _,
        () => revise(team.ann, id, proposal("Sell")) fails _,
      )
      now = details(team.ann, id)
      expect lock_failed != revision_failed
      expect (now.status, now.wording.version)
        == if lock_failed { (:open, 2) } else { (:locked, 1) }
    })
  })
}

// ## Through the page

test "the chair is told who hasn't rated, and locking opens the ratings" with scenarios, test_tabs {
  play(() => {
    team = open_office()
    id = write(team.ann)
    rate(team.cy, id, :sound)
    rate(team.di, id, :weak, note: "Rates may rise again.")
    (tab, anns) =
      (team.chair.open_tab("/recommendations/{id}"), team.ann.open_tab("/recommendations/{id}"))
    expect anns.count(css(".tally")) == 0 and not anns.is_visible("Lock and open the ratings")
    tab.click("Lock and open the ratings")
    expect tab.has_text(css("dialog"), "at least 8% on 3 Mar 2027")
      and tab.has_text(css("dialog"), "Chair hasn't rated it yet.")
    tab.click("Lock it")

    wait(5s)
    expect anns.texts(css(".tally")) == ["Weak. 1 of 2 approved, and a tie isn't a majority."]
    expect anns.texts(css(".raters .badge")) == ["Sound", "Weak"]
      and anns.is_visible("Rates may rise again.")
    expect anns.texts(css(".history li"))
      == ["Written on 1 Mar 2027", "Locked by Chair on 1 Mar 2027"]
  })
}

test "only the chair is told why it can't be locked, and only until it can"
    with scenarios, test_tabs {
  play(() => {
    team = open_office()
    id = write(team.ann, "Buy gold", "2027-03-11")
    (tab, why_not) = (team.chair.open_tab("/recommendations/{id}"), css(".ratings .alert"))
    needs = "A lock needs two ratings, or one after 6 Mar 2027."
    expect tab.texts(why_not) == ["You can't lock this now. Nobody has rated this yet. {needs}"]
    rate(team.chair, id, :sound)
    wait(5s)
    expect tab.texts(why_not)
      == ["You can't lock this now. This wording has only one rating. {needs}"]
    expect not tab.is_visible("Lock and open the ratings")
    for other in [team.ann, team.cy] { expect details(other, id).why_not_lock is none }

    if each(true, false) { rate(team.cy, id, :weak) } else { go_to("2027-03-07") }
    wait(5s)
    expect tab.count(why_not) == 0
    tab.click("Lock and open the ratings")
    tab.click("Lock it")
    expect tab.count(css(".tally")) == 1 and tab.count(why_not) == 0
  })
}

test "what was rated in time can be locked late, and is shown as late" with scenarios, test_tabs {
  play(() => {
    team = open_office()
    (id, unrated) = (write(team.ann), write(team.ann))
    rate(team.cy, id, :sound)
    go_to("2027-03-04")
    expect lock(team.chair, unrated) fails e and e.message.contains("too late")
    lock(team.chair, id)
    tab = team.ann.open_tab("/recommendations/{id}")
    expect tab.has_text(css(".history"), "Locked by Chair on 4 Mar 2027, which was late.")
  })
}
