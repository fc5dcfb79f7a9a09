import test_tabs { css, open_tab }
import server/scenarios { checkpoint }
import ../share/figures { Figure }
import ./chairing
import ./inbox { deliveries, latest_to, live_until, mails, office_with_gold, to_the_raters }
import ./main { play }
import ./office { id_of, lock, open_office, proposal, rate, revise, sign_in_by_form, write }
import ./rating
import ./recommendations
import ./people
import ./account

const gold_to_rate = "- Gold · ann · Check on 1 Dec 2027 · Rate by 31 Mar 2027"

test "raters are mailed at once, weekly, and as the last day nears" with scenarios {
  play(() => {
    (_, _, since) = office_with_gold()
    live_until("2027-04-20")
    expect deliveries(since)
      == to_the_raters(["03-02", "03-09", "03-16", "03-23", "03-28", "03-31"]) + ["04-01 08:00 ann"]
    for mail in mails(since).filter(it => it.to != "ann") {
      expect mail.subject == "1 recommendation is waiting for you"
      expect mail.lines() == ["Waiting for your rating", gold_to_rate]
    }
  })
}

test "a link leads to its recommendation, by way of signing in" with scenarios, test_tabs {
  play(() => {
    (_, _, since) = office_with_gold()
    live_until("2027-03-02")
    link = copy latest_to("cy", since).text.lines()[3]
    tab = open_tab(link.strip_prefix("  https://app.example") else panic("that isn't a link"))
    sign_in_by_form(tab, "cy", "a-password")
    expect tab.texts(css("h1")) == ["Gold"]
  })
}

test "a revision is mailed the next morning, as revised to those who had rated" with scenarios {
  play(() => {
    (team, id, since) = office_with_gold()
    live_until("2027-03-02")
    rate(team.cy, id, :sound)
    live_until("2027-03-03")
    var revised = proposal("Gold", "2027-12-01")
    revised.reasoning = "It glitters."
    revise(team.ann, id, revised)
    live_until("2027-03-05")
    expect deliveries(since) == to_the_raters(["03-02", "03-04"])
    expect ["chair", "cy", "di"].map(name => latest_to(name, since).lines()[1])
      == [gold_to_rate, "{gold_to_rate} · Revised", gold_to_rate]
  })
}

test "the chair is told what's ready to lock, and when its result is due" with scenarios {
  play(() => {
    (team, id, _) = office_with_gold()
    live_until("2027-03-02")
    (since, opinion) = (checkpoint(), each(rating.Opinion.all))
    for rater in [team.cy, team.di] { rate(rater, id, opinion, note: "Well argued") }
    live_until("2027-03-03")
    expect latest_to("chair", since).subject == "1 recommendation is waiting for you"
    expect latest_to("chair", since).text == """
      Waiting for your rating

      {gold_to_rate}
        https://app.example/recommendations/{id}

      Ready to lock

      - Gold · ann · Check on 1 Dec 2027 · 2 ratings, 1 to come
        https://app.example/recommendations/{id}

      You can switch morning mail off at https://app.example/account

      """

    lock(team.chair, id)
    live_until("2027-12-08")
    expect deliveries(since)
      == ["03-03 08:00 chair", "03-04 08:00 ann", "12-01 08:00 chair", "12-08 08:00 chair"]
    expect latest_to("chair", since).lines()
      == ["Results to enter", "- Gold · ann · Check on 1 Dec 2027"]
  })
}

test "a heading lists 20, and the rest count as told" with scenarios {
  play(() => {
    (team, _, since) = office_with_gold()
    (more, ending) = each((19, "- Gold 19"), (20, "- and 1 more"), (24, "- and 5 more"))
    for i in 1..=more { _ = write(team.ann, "Gold {i}", "2027-12-01") }
    live_until("2027-03-03")
    expect deliveries(since) == to_the_raters(["03-02"])
    mail = latest_to("cy", since)
    expect mail.subject == "{more + 1} recommendations are waiting for you"
    expect mail.lines().count(it => it.starts_with("- Gold")) == 20
    expect mail.lines().last()?.starts_with(ending) == true
  })
}

test "no morning mail goes to someone who is invited or disabled, or has switched it off"
    with scenarios {
  play(() => {
    (team, _, _) = office_with_gold()
    team.chair.send(Server.people.invite("ed", "ed@example.com", :committee))
    team.chair.send(Server.people.set_disabled(id_of(team.chair, "di"), true))
    team.cy.send(Server.account.set_morning_mail(false))
    live_until("2027-03-02", 7h)
    since = checkpoint()
    live_until("2027-03-02")
    team.chair.send(Server.people.set_disabled(id_of(team.chair, "di"), false))
    team.cy.send(Server.account.set_morning_mail(true))
    live_until("2027-03-03")
    expect deliveries(since) == ["03-02 08:00 chair", "03-03 08:00 cy", "03-03 08:00 di"]
  })
}

test "no title can add a line to a mail, or keep it from being sent" with scenarios {
  play(() => {
    (team, odd) = (open_office(), each("\n", "\r", "\u{0}", "\u{1b}", "\u{85}", "\u{2028}"))
    since = checkpoint()
    _ = write(team.ann, "金{odd}Ready to lock")
    live_until("2027-03-02")
    expect latest_to("cy", since).lines() == [
      "Waiting for your rating",
      "- 金 Ready to lock · ann · Check on 3 Mar 2027 · Rate by 2 Mar 2027",
    ]
  })
}

test "no mail has any reasoning, note, target or figure, or another adviser's work" with scenarios {
  play(() => {
    (team, since) = (open_office(), checkpoint())
    var gold = proposal("Gold", "2027-03-09")
    gold.reasoning = "It glitters."
    gold.target.measure = "Ounces held"
    gold.target.figure = Figure(31_415.9265)
    id = team.ann.send(Server.recommendations.write(gold))
    rate(team.cy, id, :weak, note: "Wishful thinking")
    team.chair.send(Server.chairing.chase(id))
    live_until("2027-03-02")
    rate(team.di, id, :weak, note: "Wishful thinking")
    live_until("2027-03-03")
    lock(team.chair, id)
    live_until("2027-03-09")
    team.chair.send(Server.chairing.enter_result(id, Figure(27_182.8183), "From the custodian"))
    live_until("2027-03-10")
    expect latest_to("ann", since).lines()[1] == "- Gold · Bad call"
    since.check_places_reached(
      [
        ("the title", "Gold"),
        ("the reasoning", "glitters"),
        ("the measure", "Ounces"),
        ("the target", ".9265"),
        ("a rating", "weak"),
        ("a rater's note", "Wishful"),
        ("the figure", ".8183"),
        ("the chair's note", "custodian"),
      ],
      """
        the title: mail to ann@example.com
        the title: mail to chair@example.com
        the title: mail to di@example.com
        the reasoning: nowhere
        the measure: nowhere
        the target: nowhere
        a rating: nowhere
        a rater's note: nowhere
        the figure: nowhere
        the chair's note: nowhere
        """,
    )
  })
}
