// What becomes of mail when the relay, the server, its disk or its clock gets in the way.
import json
import test_tabs { css }
import server/scenarios {
  TestClient, checkpoint, kill, power_loss, set_disk_fault, set_peer, start, wait,
}
import ./inbox { deliveries, latest_to, live_until, mails, office_with_gold, to_the_raters }
import ./main { play }
import ./office { approve, date, go_to, id_of, lock, proposal, revise, write }
import ./people

fn whose_mail_failed(chair: TestClient) -> List<Text> {
  chair.send(Server.people.list()).filter(it => it.latest_mail_failed).map(it => Text(it.name))
}

const the_raters: List<Text> = ["Chair", "cy", "di"]

test "an unsent mail is read and saved just as earlier releases saved it" {
  (saved_as, topic) = each(("morning", Topic.morning), ("some-id", Topic.chase("some-id")))
  saved = json.fill(`{"reader_id":"cy","topic":?,"day":"2027-03-02"}`, saved_as)
  errand = json.decode_saved<Errand>(saved)
  expect errand == Errand { reader_id: "cy", topic, day: date("2027-03-02") }
  expect json.encode(errand) == saved and errand.key().1 == saved_as
}

test "a late mail goes by roles and accounts as they then stand" with scenarios {
  play(() => {
    (team, _, since) = office_with_gold()
    live_until("2027-03-02", 7h)
    set_peer("smtp", :down)
    wait(2h)
    team.chair.send(Server.people.set_role(id_of(team.chair, "cy"), :adviser))
    team.chair.send(Server.people.set_disabled(id_of(team.chair, "di"), true))
    wait(2h)
    set_peer("smtp", :ok)
    wait(1h)
    expect mails(since).map(it => it.to) == ["chair"]

    live_until("2027-03-02", 15h)
    kill()
    start([])
    wait(1h)
    expect mails(since).size == 1
  })
}

test "a missed day isn't sent afterwards, and People shows the failures" with scenarios, test_tabs {
  set_time_limit(2m)
  play(() => {
    (team, _, since) = office_with_gold()
    live_until("2027-03-02", 7h)
    set_peer("smtp", :down)
    wait(24h)
    tab = team.chair.open_tab("/people")
    expect tab.texts(css("tbody td:nth-child(6)")) == ["", "", "Failed", "Failed", "Failed"]
    tab.close()

    set_peer("smtp", :ok)
    wait(59m)
    expect deliveries(since).is_empty()
    live_until("2027-03-03")
    expect whose_mail_failed(team.chair).is_empty()
    live_until("2027-03-10")
    expect deliveries(since) == to_the_raters(["03-03", "03-10"])
  })
}

test "a mail that the relay can't take, or refuses, is tried until midnight" with scenarios {
  play(() => {
    (team, _, _) = office_with_gold()
    set_peer("smtp", each(scenarios.PeerResponse.down, :status(451), :status(550)))
    live_until("2027-03-02", 23h)
    wait(1m)
    expect whose_mail_failed(team.chair) == the_raters

    since = checkpoint()
    set_peer("smtp", :ok)
    wait(58m)
    expect mails(since).map(it => it.to) == ["chair", "cy", "di"]
    expect whose_mail_failed(team.chair).is_empty()
  })
}

test "a server that was down at 08:00 sends that day's mail, and no earlier day's" with scenarios {
  play(() => {
    (_, _, since) = office_with_gold()
    (back_at, sent_at) = each((7h, "08:00"), (9h, "09:00"), (23h + 59m, "23:59"))
    kill()
    go_to("2027-03-04", back_at)
    start([])
    wait(10s)
    live_until("2027-03-05")
    expect deliveries(since) == to_the_raters(["03-04"], at: sent_at)
  })
}

test "what comes after 08:00 waits for the next morning, even if the server restarts"
    with scenarios {
  play(() => {
    (team, id, _) = office_with_gold()
    live_until("2027-03-03", 8h + 10s)
    since = checkpoint()
    revise(team.ann, id, proposal("Silver", "2027-12-01"))
    power_loss()
    start([])
    wait(2h)
    live_until("2027-03-04")
    expect deliveries(since) == to_the_raters(["03-04"])
  })
}

type Doubt = no_answer | hung_up | crash | shutdown

test "a mail that the relay may have taken has failed, and isn't tried again that day"
    with scenarios {
  play(() => {
    (team, _, since) = office_with_gold()
    doubt = each(Doubt.all)
    set_peer("smtp", if doubt == :hung_up { :drop } else { :stall })
    live_until("2027-03-02", 8h + 10s)
    expect deliveries(since) == to_the_raters(["03-02"])

    // Nothing is held up meanwhile.
    office.withdraw(team.bo, write(team.bo, "Yen", "2027-12-01"))
    set_peer("smtp", :ok)
    if doubt is :crash | :shutdown {
      if doubt == :crash { power_loss() } else { scenarios.send_sigterm() }
      start([])
    }

    wait(2h)
    expect mails(since).size == 3 and whose_mail_failed(team.chair) == the_raters

    // Since Gold doesn't count as told, the next morning's mail is due.
    live_until("2027-03-03")
    expect deliveries(since)[3..] == to_the_raters(["03-03"])
    expect whose_mail_failed(team.chair).is_empty()
  })
}

test "a mail that a slow relay takes during a shutdown counts as told" with scenarios {
  play(() => {
    (team, _, since) = office_with_gold()
    set_peer("smtp", :slow(20s))
    live_until("2027-03-02", 8h + 6s)
    scenarios.send_sigterm()
    start([])
    wait(1m)
    expect whose_mail_failed(team.chair).is_empty()
    live_until("2027-03-04")
    expect deliveries(since) == to_the_raters(["03-02"])
  })
}

// Plays a relay up to the end of one mail, and returns what it was sent of that.
fn relay_a_mail() -> Text {
  for line in ["220 relay", "250 relay", "250 sender", "250 reader"] {
    _ = scenarios.write("relay", "{line}\r\n", 1s)
  }

  scenarios.write("relay", "354 go on\r\n", 1s).map(it => it.body).join("")
}

type Meanwhile = nothing | demoted | disabled | withdrawn | switched_off | midnight

test "a mail that goes out of date while a slow relay is greeting it isn't completed"
    with scenarios {
  play(() => {
    (team, id, _) = office_with_gold()
    for other in [team.chair, team.di] { other.send(Server.account.set_morning_mail(false)) }
    scenarios.listen_at("relay", 2525)
    kill()
    go_to("2027-03-02", 12h)
    start(["SMTP=127.0.0.1:2525"])
    wait(5s)
    meanwhile = each(Meanwhile.all)
    match meanwhile {
      :nothing => {}
      :demoted => team.chair.send(Server.people.set_role(id_of(team.chair, "cy"), :adviser))
      :disabled => team.chair.send(Server.people.set_disabled(id_of(team.chair, "cy"), true))
      :withdrawn => office.withdraw(team.ann, id)
      :switched_off => team.cy.send(Server.account.set_morning_mail(false))
      :midnight => go_to("2027-03-03")
    }

    expect relay_a_mail().ends_with("\r\n.\r\n") == (meanwhile == :nothing)
  })
}

test "a relay that never greets is given up on, and the mail is tried again" with scenarios {
  play(() => {
    (team, _, since) = office_with_gold()
    for other in [team.chair, team.di] { other.send(Server.account.set_morning_mail(false)) }
    scenarios.listen_at("relay", 2525)
    kill()
    go_to("2027-03-02", 12h)
    start(["SMTP=127.0.0.1:2525"])
    wait(2m)
    expect whose_mail_failed(team.chair) == ["cy"]

    // The server is killed in the middle of another such try, before the relay could have the mail.
    kill()
    start(["SMTP={scenarios.mail_relay_address("smtp")}"])
    wait(10m)
    expect mails(since).map(it => it.to) == ["cy"]
  })
}

test "news waits for a mail that the relay takes" with scenarios {
  play(() => {
    (team, id, _) = office_with_gold()
    approve(team, id)
    lock(team.chair, id)
    set_peer("smtp", each(scenarios.PeerResponse.down, :drop, :status(550)))
    live_until("2027-03-04", 1h)
    wait(10m)
    set_peer("smtp", :ok)
    since = checkpoint()
    live_until("2027-03-12")
    expect deliveries(since) == ["03-04 08:00 ann"]
    expect latest_to("ann", since).lines() == ["Your recommendations", "- Gold · Locked"]
  })
}

test "no mail goes while the disk can't record it" with scenarios {
  play(() => {
    (_, _, since) = office_with_gold()
    set_disk_fault(:full)
    live_until("2027-03-02")
    wait(10m)
    expect mails(since).is_empty()
    set_disk_fault(:ok)
    wait(1h)
    expect mails(since).map(it => it.to) == ["chair", "cy", "di"]
  })
}

test "a clock that's set back brings no second mail" with scenarios {
  play(() => {
    (team, _, since) = office_with_gold()
    live_until("2027-03-02")
    _ = write(team.ann, "Silver", "2027-12-01")
    go_to("2027-03-02", 7h)
    wait(10s)
    live_until("2027-03-03")
    expect deliveries(since) == to_the_raters(["03-02", "03-03"])
  })
}

test "morning mail goes on once a fast clock has been put right" with scenarios {
  play(() => {
    (_, _, _) = office_with_gold()
    go_to("2028-03-02", 12h)
    wait(10s)
    go_to("2027-03-01", 18h)
    wait(10s)
    since = checkpoint()
    live_until("2027-03-03")
    expect deliveries(since) == to_the_raters(["03-02"])
  })
}

test "whatever fails, nobody gets two in a day, and nobody is left untold" with scenarios {
  set_time_limit(5m)
  play(() => {
    (team, _, since) = office_with_gold()
    go_to("2027-03-02", 8h - 3s)
    simulate(() => wait(15s))
    wait(30m, jumps: 15)
    first_day = mails(since).map(it => it.to)
    expect Set.of(first_day).size == first_day.size

    // Whoever has no failure to their name was mailed, and the others are the next morning.
    failed = whose_mail_failed(team.chair).map(it => it.lower_ascii())
    expect ["chair", "cy", "di"].all(name => first_day.has(name) or failed.has(name))
    later = checkpoint()
    live_until("2027-03-03")
    expect mails(later).map(it => it.to) == failed
  })
}
