import server/scenarios { checkpoint, kill, start }
import ../share/singapore
import ./inbox { deliveries, latest_to, live_until, mails, office_with_gold }
import ./main { play }
import ./office {
  Office, approve, correct_result, enter_result, go_to, lock, open_office, rate, rate_and_lock,
  signed_in, withdraw, write,
}
import ./account

fn news_for(name: Str, since: scenarios.Checkpoint) -> List<Text> {
  mails(since).filter(it => it.to == name).map(it => {
    expect it.subject == "There's news of your recommendations"
    expect it.lines()[0] == "Your recommendations"
    "{singapore.date(it.at)} {it.lines()[1..].join(" ")}"
  })
}

test "an author is told once that it has lapsed, and a rival isn't" with scenarios {
  play(() => {
    (_, id, since) = office_with_gold()
    live_until("2027-04-20")
    expect news_for("ann", since) == ["2027-04-01 - Gold · Lapsed"]
    expect latest_to("ann", since).text.contains("https://app.example/recommendations/{id}\n")
    expect news_for("bo", since).is_empty()
  })
}

// Gold is locked on 3 March. From 8 December, its figure is 7, then 6 and then 8, a day apart.
fn judge_gold(team: Office, id: Str) {
  live_until("2027-03-02")
  approve(team, id)
  live_until("2027-03-03")
  lock(team.chair, id)
  live_until("2027-12-08")
  chair = signed_in("chair")
  enter_result(chair, id, 7)
  live_until("2027-12-09")
  correct_result(chair, id, 6)
  live_until("2027-12-10")
  correct_result(chair, id, 8, entries: 2)
}

test "an author is told of the lock, and of each different verdict" with scenarios {
  play(() => {
    (team, id, since) = office_with_gold()
    judge_gold(team, id)
    live_until("2027-12-31")
    expect news_for("ann", since) == [
      "2027-03-04 - Gold · Locked",
      "2027-12-09 - Gold · Bad luck",
      "2027-12-11 - Gold · Good call",
    ]
  })
}

test "once mail is on again, the next has the news that was missed, once" with scenarios {
  play(() => {
    (team, id, since) = office_with_gold()
    team.ann.send(Server.account.set_morning_mail(false))
    judge_gold(team, id)
    live_until("2027-12-15")
    signed_in("ann").send(Server.account.set_morning_mail(true))
    live_until("2027-12-31")
    expect news_for("ann", since) == ["2027-12-16 - Gold · Good call"]
  })
}

test "news has the latest check date first, and leaves out what isn't settled" with scenarios {
  play(() => {
    (team, since) = (open_office(), checkpoint())
    _ = write(team.ann, "Lapses", "2027-03-02")
    rate_and_lock(team, write(team.ann, "Far", "2027-12-01"), [:weak, :weak])
    rate_and_lock(team, write(team.ann, "Near", "2027-03-02"), [:weak, :weak])
    rate_and_lock(team, write(team.ann, "Between", "2027-06-01"), [:weak, :weak])
    rate(team.cy, write(team.ann, "Awaits the chair", "2027-03-02"), :weak)
    withdraw(team.ann, write(team.ann, "Withdrawn", "2027-03-02"))
    _ = write(team.ann, "Open", "2027-12-01")
    live_until("2027-03-02")
    expect latest_to("ann", since).lines() == [
      "Your recommendations",
      "- Far · Locked",
      "- Between · Locked",
      "- Lapses · Lapsed",
      "- Near · Locked · Result due",
    ]
  })
}

test "news makes a mail due, and the subject counts only what's waiting" with scenarios {
  play(() => {
    (team, _, since) = office_with_gold()
    id = write(team.cy, "Silver", "2027-12-01")
    live_until("2027-03-02")
    for rater in [team.di, team.chair] { rate(rater, id, :sound) }
    lock(team.chair, id)
    live_until("2027-03-10")
    cys = mails(since).filter(it => it.to == "cy")
    expect cys.map(it => (Int(singapore.date(it.at).day), it.lines().has("- Silver · Locked")))
      == [(2, false), (3, true), (10, false)]
    expect cys.all(it => it.subject == "1 recommendation is waiting for you")
  })
}

test "the news that there was no room to list counts as told" with scenarios {
  play(() => {
    (team, since) = (open_office(), checkpoint())
    for i in 0..22 { _ = write(team.ann, "Gold {i}", "2027-03-02") }
    live_until("2027-03-10")
    expect deliveries(since) == ["03-02 08:00 ann"]
    expect latest_to("ann", since).lines()[21..] == ["- and 2 more"]
  })
}

test "nothing from before there was morning mail is news" with scenarios {
  play(() => {
    team = open_office()
    kill()
    start(["MAIL_FROM=nobody"])
    ids = ["Judged", "Corrected", "Upset", "Due"].map(title => write(team.ann, title))
    for id in ids { rate_and_lock(team, id, [:sound, :sound]) }
    _ = write(team.ann, "Lapsed")
    go_to("2027-03-06", 6h)
    for id in ids[..3] { enter_result(team.chair, id, 7) }
    kill()
    start(["FORGET=yes"])

    since = checkpoint()
    start(["FORGET=no", "MAIL_FROM=app@example.com"])
    live_until("2027-03-06")
    expect deliveries(since) == ["03-06 08:00 chair"]
    expect latest_to("chair", since).lines()
      == ["Results to enter", "- Due · ann · Check on 3 Mar 2027"]

    // What happens from then on is news, even if the server restarts before it's told.
    correct_result(team.chair, ids[1], 6)
    correct_result(team.chair, ids[2], 8)
    enter_result(team.chair, ids[3], 7)
    kill()
    start([])
    live_until("2027-03-07")
    expect news_for("ann", since) == ["2027-03-07 - Upset · Good call - Due · Bad luck"]
  })
}
