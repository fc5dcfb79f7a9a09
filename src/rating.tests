import test_tabs { css }
import server/scenarios { anonymous, wait }
import ../share/status { Status }
import ./main { play }
import ./office { details, go_to, id_of, open_office, proposal, revise, reword, withdraw, write }
import ./people

test "nobody rates their own recommendation, even from the committee" with scenarios, test_tabs {
  play(() => {
    team = open_office()
    author = each(team.ann, team.cy)
    id = write(author)
    expect not author.open_tab("/recommendations/{id}").is_visible("Save rating")
    expect office.rate(author, id, :sound) fails e
      and e.message == "You can't rate your own recommendation."
    expect details(author, id).ratings.raters.is_empty()
  })
}

test "an adviser can't rate, and nor can someone who has left the committee" with scenarios {
  play(() => {
    team = open_office()
    id = write(team.ann)
    team.chair.send(Server.people.set_role(id_of(team.chair, "cy"), :adviser))
    for outsider in [team.bo, team.cy] {
      expect office.rate(outsider, id, :sound) fails e and e.kind is :not_found
    }
  })
}

test "rating twice changes a rating, and doesn't add one" with scenarios {
  play(() => {
    team = open_office()
    id = write(team.ann)
    office.rate(team.cy, id, :sound)
    office.rate(team.cy, id, :weak, note: "On reflection, no.")
    ratings = details(team.cy, id).ratings
    expect ratings.raters.size == 1
      and ratings.mine == Rating { opinion: :weak, note: "On reflection, no." }
  })
}

test "a revision sets the ratings aside, and an unread one can't be rated" with scenarios {
  play(() => {
    team = open_office()
    id = write(team.ann)
    office.rate(team.cy, id, :sound)
    revise(team.ann, id, proposal("Buy twice as much"))
    expect details(team.chair, id).ratings.raters.is_empty()
    expect office.rate(team.di, id, :sound, version: 1) fails e
      and e.message.contains("Read it again")
    office.rate(team.di, id, :sound, version: 2)
    expect details(team.chair, id).ratings.raters.map(it => it.name) == ["di"]
  })
}

test "rating ends with its last day, or with a withdrawal" with scenarios {
  play(() => {
    team = open_office()
    (id, withdrawn) = (write(team.ann), write(team.ann))
    withdraw(team.ann, withdrawn)
    expect office.rate(team.cy, withdrawn, :sound) fails e and e.message.contains("withdrawn")
    go_to("2027-03-03", -1m)
    office.rate(team.cy, id, :sound)
    go_to("2027-03-03")
    for late in [team.cy, team.di] {
      expect office.rate(late, id, :weak) fails e and e.message.contains("too late")
    }

    expect details(team.ann, id).status == :closed
  })
}

test "those yet to rate leave out the author, invitees and leavers" with scenarios {
  play(() => {
    team = open_office()
    id = write(team.cy)
    expect team.cy.send(Server.rating.yet_to_rate(id)) == ["Chair", "di"]
    team.chair.send(Server.people.invite("ed", "ed@example.com", :committee))
    team.chair.send(Server.people.set_disabled(id_of(team.chair, "di"), true))
    expect team.cy.send(Server.rating.yet_to_rate(id)) == ["Chair"]
  })
}

test "only those who may see a recommendation can ask who has yet to rate it" with scenarios {
  play(() => {
    team = open_office()
    id = write(team.ann)
    if each(false, true) { office.rate_and_lock(team, id, [:sound, :sound]) }
    team.chair.send(Server.people.set_role(id_of(team.chair, "di"), :adviser))
    for outsider in [team.bo, team.di] {
      hidden = outsider.post_call(Server.rating.yet_to_rate(id))
      missing = outsider.post_call(Server.rating.yet_to_rate("no-such-id"))
      expect hidden.status() == 404 and hidden.body == missing.body
    }

    expect anonymous().send(Server.rating.yet_to_rate(id)) fails e and e.kind is :signed_out
  })
}

test "those yet to rate follow each rating and revision, until rating ends" with scenarios {
  play(() => {
    team = open_office()
    id = write(team.ann)
    office.rate(team.cy, id, :sound)
    office.rate(team.di, write(team.bo), :sound)
    expect team.ann.send(Server.rating.yet_to_rate(id)) == ["Chair", "di"]
    revise(team.ann, id, proposal("Buy twice as much"))
    expect team.ann.send(Server.rating.yet_to_rate(id)) == ["Chair", "cy", "di"]
    office.rate(team.chair, id, :weak, version: 2)
    expect team.ann.send(Server.rating.yet_to_rate(id)) == ["cy", "di"]

    match each(Status.locked, Status.withdrawn, Status.closed) {
      :locked => {
        office.rate(team.cy, id, :weak, version: 2)
        office.lock(team.chair, id, version: 2)
      }
      :withdrawn => withdraw(team.ann, id, version: 2)
      else => go_to("2027-03-03")
    }

    expect team.ann.send(Server.rating.yet_to_rate(id)).is_empty()
  })
}

// ## Through the page

test "a member rates, and others see only that they have" with scenarios, test_tabs {
  play(() => {
    team = open_office()
    address = "/recommendations/{write(team.ann)}"
    (tab, chairs) = (team.cy.open_tab(address), team.chair.open_tab(address))
    tab.click(css("input[value=weak]"))
    tab.type("Note (optional)", "Rates may rise again.")
    tab.click("Save rating")
    expect tab.texts(css(".raters .badge")) == ["Weak"] and tab.is_visible("Change rating")

    wait(5s)
    expect chairs.texts(css(".raters .badge")) == ["Sealed"]
    expect chairs.count(css(".raters li.muted")) == 2
    expect not chairs.received_text().contains("Rates may rise")

    tab.reload()
    expect tab.is_checked(css("input[value=weak]"))
      and tab.value("Note (optional)") == "Rates may rise again."
  })
}

test "a rater is reminded of their latest earlier rating, until they rate again"
    with scenarios, test_tabs {
  play(() => {
    team = open_office()
    id = write(team.ann, "Version 1", "2027-12-01")
    office.rate(team.cy, id, :sound)
    revise(team.ann, id, proposal("Version 2", "2027-12-01"))
    office.rate(team.cy, id, :weak, version: 2)
    revise(team.ann, id, proposal("Version 3", "2027-12-01"))
    office.rate(team.chair, id, :sound, version: 3)
    revise(team.ann, id, proposal("Version 4", "2027-12-01"))

    (cys, dis) =
      (team.cy.open_tab("/recommendations/{id}"), team.di.open_tab("/recommendations/{id}"))
    reminder = css(".rating-form .alert")
    expect cys.texts(reminder)
      == ["You rated an earlier version weak. It has been revised, so please rate it again."]
    expect dis.count(reminder) == 0
    cys.click(css("input[value=sound]"))
    cys.click("Save rating")
    expect cys.count(reminder) == 0
  })
}

test "the reminder has the note of the rating that it recalls, for its rater alone"
    with scenarios, test_tabs {
  play(() => {
    team = open_office()
    id = write(team.ann, "Gold", "2027-12-01")
    office.rate(team.cy, id, :weak, note: "<b>Storage</b> will cost us.")
    for reasoning in ["The yen is weak.", "The yen is weak. "] { reword(team.ann, id, reasoning) }

    cys = team.cy.open_tab("/recommendations/{id}")
    reminder = css(".rating-form .alert")
    expect cys.has_text(reminder, "You rated an earlier version weak.")
    expect cys.has_text(reminder, "<b>Storage</b> will cost us.")
    expect cys.count(css(".rating-form input:checked")) == 0 and cys.value("Note (optional)") == ""
    for other in [team.ann, team.di, team.chair] {
      expect not other.open_tab("/recommendations/{id}").received_text().contains("will cost")
    }

    for reader in [team.ann, team.cy, team.di, team.chair] {
      expect reader.open_tab("/journal?search=storage").has_text(css("main"), "No results")
    }

    cys.click(css("input[value=sound]"))
    cys.click("Save rating")
    expect cys.count(reminder) == 0
    reword(team.ann, id, "The yen is weaker.")
    wait(5s)
    expect cys.texts(reminder)
      == ["You rated an earlier version sound. It has been revised, so please rate it again."]
  })
}

table Remark | note: Str {
  nothing    | ""
  markup     | "<i>Rates</i> &amp; \{yields\}"
  lines      | "Two doubts:\n\n  1. 利率  may rise\n  2. 👎🏽"
  longest    | "{"W".repeat(1_996)}END."
}

type Move = revise | rate(Opinion, Remark)
type Moves = List<Move> where it.size <= 6

test "a rater's latest rating is always on their screen, whole: in the form, or else in the reminder" (
  moves: Moves,
) with scenarios, test_tabs {
  set_time_limit(10m)
  play(() => {
    team = open_office()
    id = write(team.ann, "Gold", "2027-12-01")
    tab = team.cy.open_tab("/recommendations/{id}")
    var latest: (Opinion, Remark)? = none
    for number, move in moves {
      match move {
        :revise => reword(team.ann, id, "Take {number}.")
        :rate(opinion, remark) => {
          version = details(team.cy, id).wording.version
          office.rate(team.cy, id, opinion, version: version, note: remark.note)
          latest = (opinion, remark)
        }
      }

      wait(5s)
      (opinion, remark) = latest else continue
      reminders = tab.texts(css(".rating-form .alert"))
      if move is :rate(_, _) {
        expect reminders.is_empty() and tab.value("Note (optional)") == remark.note
        expect tab.is_checked(css("input[value={opinion.name}]"))
      } else {
        expect reminders[0].starts_with("You rated an earlier version {opinion.name}.")
        expect tab.texts(css(".rating-form .alert .note")).join("")
          == remark.note.words().list().join(" ")
        expect tab.count(css(".rating-form input:checked")) == 0
          and tab.value("Note (optional)") == ""
      }
    }
  })
}

test "an earlier note keeps its lines, and fits a phone" with scenarios, test_tabs {
  set_time_limit(2m)
  play(() => {
    team = open_office()
    id = write(team.ann, "Gold", "2027-12-01")
    for (rater, note) in [
      (team.cy, "One"),
      (team.di, "One\n\nThree"),
      (team.chair, Remark.longest.note),
    ] {
      office.rate(rater, id, :weak, note: note)
    }

    reword(team.ann, id, "The yen is weak.")
    tabs = [team.cy, team.di, team.chair].map(it => it.open_tab("/recommendations/{id}"))
    heights = tabs.map(tab => tab.bounding_box(css(".reminder .note")).height)
    expect (heights[1] / heights[0]).round() == 3.0
    tabs[2].resize(360, 800)
    expect not tabs[2].overflows_horizontally(css("html, .reminder"))
  })
}
