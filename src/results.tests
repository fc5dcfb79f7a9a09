import tasks
import test_tabs { css }
import server/scenarios { wait }
import ../share/figures { Figure }
import ./main { play }
import ./office {
  correct_result, details, enter_result, go_to, id_of, invited, open_office, proposal, rate,
  rate_and_lock, rename, write,
}
import ./recommendations
import ./people

test "a result can be entered from midnight in Singapore, and no sooner" with scenarios {
  play(() => {
    team = open_office()
    id = write(team.ann)
    rate_and_lock(team, id, [:sound, :sound])
    go_to("2027-03-03", -1m)
    expect details(team.chair, id).status == :locked
    expect enter_result(team.chair, id, 9) fails e and e.message.contains("hasn't arrived")
    go_to("2027-03-03")
    expect details(team.chair, id).status == :due
    enter_result(team.chair, id, 9)
    expect details(team.chair, id).status == :judged
  })
}

test "only the chair enters or corrects a result, and never their own" with scenarios {
  play(() => {
    team = open_office()
    (id, unlocked) = (write(team.ann), write(team.ann))
    rate_and_lock(team, id, [:sound, :sound])
    rate(team.cy, unlocked, :sound)
    go_to("2027-03-03")
    expect enter_result(team.chair, unlocked, 9) fails e and e.message.starts_with("Only a locked")
    expect correct_result(team.chair, id, 9, entries: 0) fails e and e.message.contains("no figure")
    for other in [team.ann, team.cy] {
      expect enter_result(other, id, 9) fails e and e.message == "Only the chair can do that."
    }

    team.chair.send(Server.people.set_role(id_of(team.chair, "ann"), :chair))
    expect enter_result(team.ann, id, 9) fails e and e.message.contains("another chair")
    enter_result(team.chair, id, 7)
    expect correct_result(team.ann, id, 9) fails e and e.message.contains("another chair")
    expect correct_result(team.cy, id, 9) fails e and e.message == "Only the chair can do that."
  })
}

test "ratings and results sort decisions into the four verdicts" with scenarios {
  play(() => {
    team = open_office()
    ids = List.filled_by(4, _ => write(team.ann))
    rate_and_lock(team, ids[0], [:sound, :weak, :sound])
    rate_and_lock(team, ids[1], [:sound, :sound])
    rate_and_lock(team, ids[2], [:sound, :weak])
    rate_and_lock(team, ids[3], [:weak, :sound, :weak])
    go_to("2027-03-03")
    enter_result(team.chair, ids[0], 8)
    enter_result(team.chair, ids[1], 7.9999)
    enter_result(team.chair, ids[2], 30)
    enter_result(team.chair, ids[3], -8)
    for reader in [team.ann, team.cy, team.chair] {
      expect ids.filter_map(id => details(reader, id).verdict)
        == [:sound_and_successful, :sound_but_unlucky, :weak_but_lucky, :weak_and_failed]
    }
  })
}

test "a rating still counts after its rater has left" with scenarios {
  play(() => {
    team = open_office()
    id = write(team.ann)
    rate_and_lock(team, id, [:sound, :sound, :weak])
    team.chair.send(Server.people.set_disabled(id_of(team.chair, "cy"), true))
    team.chair.send(Server.people.set_role(id_of(team.chair, "di"), :adviser))
    go_to("2027-03-03")
    enter_result(team.chair, id, 9)
    expect details(team.ann, id).verdict == :sound_and_successful
  })
}

test "if two chairs enter a figure at once, the second is told" with scenarios {
  set_time_limit(2m)
  play(() => {
    (team, (ed, _)) = (open_office(), invited("ed", :chair))
    id = write(team.ann)
    rate_and_lock(team, id, [:sound, :sound])
    go_to("2027-03-03")
    simulate(only: [], () => {
      (first_failed, second_failed) = tasks.all(
        () => enter_result(team.chair, id, 9) fails _,
        () => enter_result(ed, id, 7) fails _,
      )
      expect first_failed != second_failed
      expect details(team.ann, id).results.map(it => it.chair)
        == [if first_failed { "ed" } else { "Chair" }]
    })
  })
}

test "a correction can't overrule one that the chair hasn't seen" with scenarios {
  play(() => {
    team = open_office()
    id = write(team.ann)
    rate_and_lock(team, id, [:sound, :sound])
    go_to("2027-03-03")
    enter_result(team.chair, id, 1)
    expect enter_result(team.chair, id, 2) fails e and e.message.contains("already been entered")
    expect correct_result(team.chair, id, 1) fails e and e.message.contains("already there")
    correct_result(team.chair, id, 2)
    expect correct_result(team.chair, id, 3) fails e and e.message.contains("changed")
  })
}

test "if the clock is set back, a correction waits for the check date again" with scenarios {
  play(() => {
    team = open_office()
    id = write(team.ann)
    rate_and_lock(team, id, [:sound, :sound])
    go_to("2027-03-03")
    enter_result(team.chair, id, 1)
    go_to("2027-03-02")
    expect correct_result(team.chair, id, 2) fails e and e.message.contains("hasn't arrived")
  })
}

// ## Through the page

test "the chair enters a figure, and then corrects it in the open" with scenarios, test_tabs {
  play(() => {
    team = open_office()
    var fees = proposal("Move custody")
    fees.target.direction = :at_most
    fees.target.unit = :sgd
    fees.target.figure = Figure(120_000)
    id = team.ann.send(Server.recommendations.write(fees))
    rate_and_lock(team, id, [:sound, :weak, :sound])
    go_to("2027-03-05", 9h)

    tab = team.chair.open_tab("/recommendations/{id}")
    tab.type("Actual figure", "a lot")
    tab.click("Enter the result")
    expect tab.texts(css(".field-error")) == [
      "This can't be read as a figure. Enter a number such as 8.5 or 1,250,000, with up to 4 decimal places.",
    ]
    tab.type("Actual figure", "210,000")
    tab.click("Enter the result")
    expect tab.texts(css(".verdict-card h2")) == ["Bad luck"]
    expect tab.texts(css(".verdict-card dd"))
      == ["Sound", "2 of 3 approved", "S$210,000", "S$90,000 above the target"]

    tab.click("Correct the figure")
    tab.type("Actual figure", "120000")
    tab.type("Why is it being corrected?", "Two digits were swapped.")
    tab.click("Save correction")

    anns = team.ann.open_tab("/recommendations/{id}")
    expect anns.texts(css(".byline .badge")) == ["Sound and successful"]
    expect anns.texts(css(".verdict-card dd"))
      == ["Sound", "2 of 3 approved", "S$120,000", "exactly on target"]
    expect anns.texts(css(".history li"))[2..] == [
      "Entered as S$210,000 by Chair on 5 Mar 2027",
      "Corrected to S$120,000 by Chair on 5 Mar 2027: Two digits were swapped.",
    ]
    expect not anns.is_visible("Correct the figure")
  })
}

test "a loss in dollars reads rightly on the screen and in the download, and follows new names"
    with scenarios, test_tabs {
  play(() => {
    team = open_office()
    var formula = proposal(`=1+1, "surely"`)
    formula.target.unit = :usd
    formula.target.figure = Figure(1_250_000)
    id = team.ann.send(Server.recommendations.write(formula))
    rate_and_lock(team, id, [:sound, :weak])
    go_to("2027-03-03")
    tab = team.chair.open_tab("/recommendations/{id}")
    tab.type("Actual figure", "−1,000.5")
    tab.click("Enter the result")
    expect tab.texts(css(".verdict-card h2")) == ["Bad call"]
    expect tab.texts(css(".verdict-card dd"))[2..]
      == ["−US$1,000.50", "US$1,251,000.50 below the target"]

    journal = team.chair.open_tab("/journal")
    journal.click("Download")
    expect journal.downloads()[0].text().lines()[1..] == [
      `"'=1+1, ""surely""","ann","Property","2027-03-03","Total return","at least","1250000","-1000.5","US dollars","1","2","Weak and failed"`,
    ]

    rename(team.chair, "cy", "Cynthia")
    rename(team.chair, "chair", "Margaret")
    wait(5s)
    expect tab.texts(css(".raters li > :nth-child(2)")) == ["Cynthia", "di"]
    expect tab.texts(css(".raters .badge")) == ["Sound", "Weak"]
    expect tab.texts(css(".history li"))[1..]
      == ["Locked by Margaret on 1 Mar 2027", "Entered as −US$1,000.50 by Margaret on 3 Mar 2027"]
  })
}
