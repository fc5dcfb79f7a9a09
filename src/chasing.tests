import tasks
import test_tabs { css }
import server/scenarios { TestClient, checkpoint, kill, set_peer, start, wait }
import ./chairing
import ./inbox { chase, deliveries, latest_to, live_until, mails, office_with_gold }
import ./main { play }
import ./office {
  approve, correct_result, details, go_to, id_of, invited, lock, open_office, proposal, rate,
  revise, signed_in, withdraw, write,
}
import ./account
import ./people

fn refusal(chair: TestClient, id: Str) -> Text {
  chase(chair, id) catch e {
    expect e.kind is :forbidden
    return e.message
  }

  panic("it wasn't refused")
}

test "a chase reaches whoever has yet to rate, once a day" with scenarios {
  play(() => {
    (team, id, since) = office_with_gold()
    rate(team.cy, id, :sound)
    team.di.send(Server.account.set_morning_mail(false))
    live_until("2027-03-01", 18h)
    chase(team.chair, id)
    expect deliveries(since) == ["03-01 18:00 di"]
    expect latest_to("di", since).subject == "Please rate: Gold"
    expect latest_to("di", since).text == """
      Waiting for your rating

      - Gold · ann · Check on 1 Dec 2027 · Rate by 31 Mar 2027
        https://app.example/recommendations/{id}


      """
    expect refusal(team.cy, id) == "Only the chair can do that."

    live_until("2027-03-01", 23h + 59m)
    expect refusal(team.chair, id) == "This has already been chased today."
    go_to("2027-03-02")
    chase(team.chair, id)
    live_until("2027-03-02")
    expect deliveries(since) == ["03-01 18:00 di", "03-02 08:00 chair", "03-02 00:00 di"]

    go_to("2027-03-31", 23h + 59m)
    chase(signed_in("chair"), id)
    go_to("2027-04-01")
    expect refusal(signed_in("chair"), id)
      == "The last day for ratings was 31 Mar 2027, so it's too late for that."
  })
}

test "a chair presses the button, and only chairs see when" with scenarios, test_tabs {
  play(() => {
    (team, id, _) = office_with_gold()
    (other_chair, _) = invited("flo", :chair)
    go_to("2027-03-01", 18h + 5m)
    tab = team.chair.open_tab("/recommendations/{id}")
    expect tab.count(css(".chased")) == 0
    tab.click("Chase ratings")
    for chairs in [tab, other_chair.open_tab("/recommendations/{id}")] {
      expect chairs.texts(css(".chased")) == ["Last chased on 1 Mar 2027 at 18:05"]
      expect not chairs.is_visible("Chase ratings")
    }

    for other in [team.ann, team.cy] {
      expect details(other, id).last_chased_at is none
      expect not other.open_tab("/recommendations/{id}").is_visible("Chase ratings")
    }

    go_to("2027-03-02")
    wait(5s)
    expect tab.is_visible("Chase ratings")
  })
}

test "of two chairs who chase at once, one is refused, and the other's reaches them"
    with scenarios {
  play(() => {
    (team, id, _) = office_with_gold()
    chairs = [team.chair, invited("flo", :chair).0]
    since = checkpoint()
    statuses = simulate(only: [], () => {
      tasks.map_index(2, i => chairs[i].post_call(Server.chairing.chase(id)).status())
    })

    wait(10s)
    expect statuses.sorted() == [200, 403]
    expect mails(since).map(it => it.to)
      == if statuses[0] == 200 { ["cy", "di", "flo"] } else { ["chair", "cy", "di"] }
  })
}

test "a chase needs someone to mail, and someone else's open recommendation" with scenarios {
  play(() => {
    (team, id, _) = office_with_gold()
    team.chair.send(Server.people.invite("ed", "ed@example.com", :committee))
    (cys, withdrawn) = (write(team.cy), write(team.ann))
    approve(team, id)
    expect refusal(team.chair, id) == "Nobody else has yet to rate this."
    expect details(team.chair, id).last_chased_at is none
    lock(team.chair, id)
    expect refusal(team.chair, id).contains("has been locked")
    withdraw(team.ann, withdrawn)
    expect refusal(team.chair, withdrawn).contains("has been withdrawn")

    team.chair.send(Server.people.set_role(id_of(team.chair, "cy"), :chair))
    expect refusal(team.cy, cys) == "You wrote this, so another chair has to do that."
    team.chair.send(Server.people.set_disabled(id_of(team.chair, "di"), true))
    expect refusal(team.chair, cys) == "Nobody else has yet to rate this."
  })
}

test "when several reasons for a refusal apply, the person comes first, and then the stage"
    with scenarios {
  play(() => {
    (team, id, _) = office_with_gold()
    chase(team.chair, id)
    approve(team, id)
    expect refusal(team.chair, id) == "This has already been chased today."
    lock(team.chair, id)
    expect refusal(team.chair, id)
      == "This has been locked, so its reasoning, target and ratings are final."
    expect refusal(team.cy, id) == "Only the chair can do that."
    expect rate(team.ann, id, :sound) fails e
      and e.message == "You can't rate your own recommendation."
    expect correct_result(team.chair, id, 9, entries: 0) fails e
      and e.message == "There's no figure to correct yet."
  })
}

test "a chase says who rated an earlier wording, and has no effect on morning mails"
    with scenarios {
  play(() => {
    (team, id, since) = office_with_gold()
    rate(team.cy, id, :weak)
    revise(team.ann, id, proposal("Silver", "2027-12-01"))
    chase(team.chair, id)
    expect ["cy", "di"].map(name => latest_to(name, since).text.contains("Revised"))
      == [true, false]

    mornings = checkpoint()
    live_until("2027-03-05")
    chase(team.chair, id)
    live_until("2027-03-09")
    expect deliveries(mornings).filter(it => it.ends_with("cy"))
      == ["03-02 08:00 cy", "03-05 12:00 cy", "03-09 08:00 cy"]
  })
}

test "a late chase only goes to those who still have to rate" with scenarios {
  play(() => {
    (team, id, _) = office_with_gold()
    (_, eds_id) = invited("ed", :committee)
    since = checkpoint()
    set_peer("smtp", :down)
    chase(team.chair, id)
    expect team.chair.send(Server.people.list()).count(it => it.latest_mail_failed) == 3
    rate(team.cy, id, :sound)
    team.chair.send(Server.people.set_role(eds_id, :adviser))
    kill()
    start([])
    set_peer("smtp", :ok)
    wait(1h)
    expect mails(since).map(it => it.to) == ["di"]
  })
}

test "a chase that's still unsent at midnight is dropped" with scenarios {
  play(() => {
    (team, id, since) = office_with_gold()
    set_peer("smtp", :down)
    chase(team.chair, id)
    go_to("2027-03-02")
    set_peer("smtp", :ok)
    wait(1h)
    expect mails(since).is_empty()
    expect team.chair.send(Server.people.list()).count(it => it.latest_mail_failed) == 2
  })
}

test "a chase has failed if the server is down from then until midnight" with scenarios {
  play(() => {
    (team, id, since) = office_with_gold()
    scenarios.listen_at("silent relay", 2525)
    kill()
    start(["SMTP=127.0.0.1:2525"])
    chase(team.chair, id)
    kill()
    go_to("2027-03-02")
    start(["SMTP={scenarios.mail_relay_address("smtp")}"])
    wait(1h)
    expect mails(since).is_empty()
    expect team.chair.send(Server.people.list()).count(it => it.latest_mail_failed) == 2
  })
}

test "without mail settings a chase is refused, and the rest works" with scenarios {
  play(() => {
    (team, id, since) = office_with_gold()
    kill()
    start([each("MAIL_FROM=", "SITE_URL=", "SMTP=")])
    expect refusal(team.chair, id) == "This site can't send email yet."
    live_until("2027-03-02")
    approve(team, id)
    lock(team.chair, id)
    team.ann.send(Server.account.set_morning_mail(false))
    live_until("2027-03-03")
    expect mails(since).is_empty() and scenarios.stored_rows("handovers").is_empty()
    expect not team.chair.send(Server.people.list()).any(it => it.latest_mail_failed)
  })
}

test "whatever fails, a chase reaches each person at most once" with scenarios {
  set_time_limit(5m)
  play(() => {
    (team, id, since) = office_with_gold()
    simulate(() => {
      _ = team.chair.post_call(Server.chairing.chase(id))
      wait(12s)
    })

    // The first call may have been cut off before it was saved.
    _ = team.chair.post_call(Server.chairing.chase(id))
    wait(30m, jumps: 15)
    for person in team.chair.send(Server.people.list()) {
      count = mails(since).count(it => it.to == person.name.lower_ascii())
      is_awaited = person.role == :committee
      expect count == (if is_awaited { 1 } else { 0 }) or (count == 0 and person.latest_mail_failed)
    }
  })
}
