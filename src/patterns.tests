import calls { Edit }
import test_tabs { css, role }
import server/scenarios { TestClient, wait }
import ../share/verdict { Verdict }
import ./history { a_year_on }
import ./main { play }
import ./office {
  correct_result, enter_result, go_to, id_of, invited, open_office, rate_and_lock, rename, withdraw,
  write,
}

// The figures here are worked out by hand, from the table in history.tests.

test "an adviser reads their own pattern" with scenarios, test_tabs {
  play(() => {
    tab = a_year_on().ann.open_tab("/")
    tab.click("My pattern")
    expect tab.is_visible("5 judged · 2 in progress · 1 withdrawn · 1 lapsed")
    expect tab.texts(css(".quadrant strong")) == ["3", "1", "1", "0"]
    expect tab.texts(css(".matrix .axis")) == ["Target met", "Target missed", "Sound", "Weak"]
    expect tab.texts(css(".quadrant b")) == ["Good call", "Bad luck", "Good luck", "Bad call"]
    expect tab.texts(css(".rates dd")) == ["80% 4 of 5", "80% 4 of 5", "75% 3 of 4", "100% 1 of 1"]
    expect tab.is_visible("Luck has evened out: 1 weak call came off, and 1 sound one didn't.")
    expect tab.texts(css(".entries a")) == ["Yen", "Bonds", "Gold", "Crypto", "Banks"]
  })
}

test "the chart puts each decision in its quarter, under the running shares"
    with scenarios, test_tabs {
  play(() => {
    team = a_year_on()
    tab = team.cy.open_tab("/advisers/{id_of(team.chair, "ann")}")
    expect tab.texts(css(".labels span")) == ["Q2 2027", "Q3", "Q4", "Q1 2028"]
    expect List.filled_by(4, i => tab.count(css(".above > :nth-child({i + 1}) .mark")))
      == [1, 0, 1, 2]
    expect List.filled_by(4, i => tab.count(css(".below > :nth-child({i + 1}) .mark")))
      == [0, 1, 0, 0]

    // Sound: 100, 50, 67 and 80%. Met: 100, 100, 67 and 80%. A point is measured from the top.
    expect tab.attribute(css("polyline.sound-line"), "points") == "1,0 3,50 5,33 7,20"
    expect tab.attribute(css("polyline.success-line"), "points") == "1,0 3,0 5,33 7,20"
    expect tab.is_visible(role(:img, "By the end of Q3 2027: 50% sound, 100% met the target"))
    expect (tab.attribute(css(".lines div:nth-of-type(2) .sound-line"), "style") else "").contains(
      " 50%"
    )
    expect (tab.attribute(css(".lines div:nth-of-type(2) .success-line"), "style")
      else "").contains(" 100%")
    tab.click("Crypto: Weak but lucky, 1 Jul 2027")
    expect tab.texts(css("h1")) == ["Crypto"]
  })
}

test "a quarter's shares can be read with the keyboard" with scenarios, test_tabs {
  play(() => {
    team = a_year_on()
    tab = team.cy.open_tab("/advisers/{id_of(team.chair, "ann")}")
    tab.focus(css(".quadrant.weak_and_failed"))
    for _ in 0..2 { tab.press("tab") }
    wait(1s)
    expect tab.texts(css("[role=tooltip]"))
      == ["By the end of Q3 2027: 50% sound, 100% met the target"]
  })
}

test "the keyboard can reach every tooltip" with scenarios, test_tabs {
  play(() => {
    team = a_year_on()
    id = team.cy.send(Server.journal.entries())[0].id
    tab = team.chair.open_tab("/")
    screens: List<Text> = [
      "/",
      "/journal",
      "/patterns",
      "/people",
      "/advisers/{id_of(team.chair, "ann")}",
      "/recommendations/{id}",
    ]

    for address in screens {
      tab.visit(address)
      expect tab.count(css("[data-tip]:not(a[href]):not(button):not([tabindex='0'])")) == 0
    }
  })
}

test "a pattern that's on the screen follows a correction" with scenarios, test_tabs {
  play(() => {
    team = a_year_on()
    bo_id = id_of(team.chair, "bo")
    tab = team.bo.open_tab("/advisers/{bo_id}")
    expect tab.texts(css(".rates dd")) == ["0% 0 of 3", "33% 1 of 3", "– 0 of 0", "33% 1 of 3"]
    expect tab.texts(css(".quadrant strong")) == ["0", "0", "1", "2"]
    correct_result(team.chair, team.bo.send(Server.patterns.adviser(bo_id)).decisions[0].id, 8)
    wait(5s)
    expect tab.texts(css(".quadrant strong")) == ["0", "0", "2", "1"]
    expect team.bo.open_tab("/").texts(css("#latest small")).last() == "8% against at least 8%"
  })
}

test "an adviser can't see another's pattern, and a new one's is empty" with scenarios, test_tabs {
  play(() => {
    ((ann, ann_id), (_, bo_id)) = (invited("ann"), invited("bo"))
    expect ann.send(Server.patterns.adviser(bo_id)) fails e and e.kind is :not_found
    expect ann.send(Server.patterns.everyone()) fails e and e.kind is :forbidden
    expect ann.open_tab("/advisers/{ann_id}")
      .has_text(css(".empty"), "Nothing has been judged yet.")
  })
}

test "the committee sees the office's pattern, and its advisers side by side"
    with scenarios, test_tabs {
  play(() => {
    team = a_year_on()
    expect not team.ann.open_tab("/").is_visible("Patterns")
    tab = team.di.open_tab("/patterns")
    expect tab.texts(css(".quadrant strong")) == ["3", "1", "2", "2"]
    expect tab.texts(css(".rates dd")) == ["50% 4 of 8", "63% 5 of 8", "75% 3 of 4", "50% 2 of 4"]
    rows = tab.texts(css("tbody td:not(:last-child)")).chunks(5).map(cells => cells.join(" "))
    expect rows == ["ann 5 80% 80% 2", "bo 3 0% 33% 0", "cy 0 – – 0"]
    expect tab.count(css("tbody .mark")) == 8
    tab.click("bo")
    expect tab.texts(css("h1")) == ["bo's pattern"]
  })
}

test "each of the four boxes opens the decisions that it counts" with scenarios, test_tabs {
  play(() => {
    team = a_year_on()
    tab = team.di.open_tab("/patterns")
    tab.click(css(".quadrant.weak_but_lucky"))
    expect tab.texts(css(".row-link")) == ["Timber", "Crypto"]

    for reader in [team.di, team.ann] {
      anns = reader.open_tab("/advisers/{id_of(team.chair, "ann")}")
      anns.click(css(".quadrant.weak_but_lucky"))
      expect anns.texts(css(".row-link")) == ["Crypto"]
    }
  })
}

test "a box doesn't open the decisions of another adviser with the same name"
    with scenarios, test_tabs {
  play(() => {
    team = a_year_on()
    rename(team.chair, "bo", "ann")
    tab = team.di.open_tab("/advisers/{id_of(team.chair, "ann")}")
    tab.click(css(".quadrant.weak_but_lucky"))
    expect tab.texts(css(".row-link")) == ["Crypto"]
    tab.click("Only ann. Show everyone")
    expect tab.texts(css(".row-link")) == ["Timber", "Crypto"]
  })
}

test "every box's link has just what it counts, whatever people are called later"
    with scenarios, test_tabs {
  set_time_limit(2m)
  play(() => {
    team = a_year_on()
    var links = List<(Text, List<Text>)>()
    for record in team.di.send(Server.patterns.everyone()).filter(it => it.decisions.size > 0) {
      tab = team.di.open_tab("/advisers/{record.adviser_id}")
      for verdict in Verdict.all {
        link = tab.attribute(css(".quadrant.{verdict.name}"), "href") else panic("a box is a link")
        counted = record.decisions.filter(it => it.verdict == verdict)
        links.push((link, counted.reversed().map(it => copy it.title)))
      }
    }

    rename(team.chair, "ann", "Tan, Wei Ming")
    rename(team.chair, "bo", "ann")
    tab = team.di.open_tab("/")
    for (link, titles) in links {
      tab.visit(link)
      expect tab.texts(css(".row-link")) == titles
    }
  })
}

test "the office's table has an adviser's last eight decisions" with scenarios, test_tabs {
  play(() => {
    team = open_office()
    ids = List.filled_by(9, i => write(team.ann, "Call {i + 1}", "2027-03-1{i}"))
    for id in ids { rate_and_lock(team, id, [:sound, :sound]) }
    withdraw(team.ann, write(team.ann))
    go_to("2027-03-20")
    for id in ids { enter_result(team.chair, id, 9) }

    tab = team.cy.open_tab("/patterns")
    expect tab.count(css("tbody .mark")) == 8
    expect tab.name_of(css("tbody .mark:first-child"))
      == "Call 2: Sound and successful, 11 Mar 2027"
    tab.click("ann")
    expect tab.is_visible("9 judged · 0 in progress · 1 withdrawn · 0 lapsed")
  })
}
