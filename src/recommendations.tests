import test_tabs { BrowserTab, css, open_tab }
import server/scenarios { anonymous, kill, start, wait }
import ./journal
import ./main { play }
import ./office { invited, open_office, proposal, sign_in_by_form, sign_out, signed_in, write }
import ./reading

test "a recommendation is saved once, even if it's sent again after a crash" with scenarios {
  play(() => {
    ann = invited("ann").0
    same_call = ann.with_header("idempotency-key", "k1")
    id = same_call.send(Server.recommendations.write(proposal()))
    kill()
    start([])
    expect same_call.send(Server.recommendations.write(proposal())) == id
    expect ann.send(Server.journal.entries()).size == 1
    expect anonymous().send(Server.journal.entries()) fails e and e.kind is :signed_out
  })
}

test "the check date has to be after today" with scenarios {
  play(() => {
    ann = invited("ann").0
    for day in ["2026-12-31", "2027-03-01"] {
      expect ann.send(Server.recommendations.write(proposal(check_on: day))) fails e
        and e.message == "Choose a check date after today."
    }

    _ = ann.send(Server.recommendations.write(proposal(check_on: "2027-03-02")))
  })
}

test "the chair can't write a recommendation" with scenarios, test_tabs {
  play(() => {
    chair = signed_in("chair")
    expect not chair.open_tab("/new").is_visible("Send to the committee")
    expect chair.send(Server.recommendations.write(proposal())) fails e and e.kind is :forbidden
  })
}

test "an adviser can't open another's recommendation, but the committee can" with scenarios {
  play(() => {
    ((ann, _), (bo, _), (cy, _)) = (invited("ann"), invited("bo"), invited("cy", :committee))
    id = ann.send(Server.recommendations.write(proposal()))
    expect bo.send(Server.reading.details(id)) fails e and e.kind is :not_found
    expect cy.send(Server.reading.details(id)).author == "ann"
  })
}

// ## Through the page

fn fill_in(tab: BrowserTab, figure: Str, check_on: Str) {
  tab.type("Recommendation", "Move custody")
  tab.type("Asset class", "Other")
  tab.type("Reasoning", "Three banks quoted less.")
  tab.type("What will be measured", "Yearly fees")
  tab.type("Success means", "at most")
  tab.type("Target figure", figure)
  tab.type("Unit", "Singapore dollars")
  tab.type("Check date", check_on)
}

test "an adviser writes a recommendation, and reads it back" with scenarios, test_tabs {
  play(() => {
    tab = invited("ann").0.open_tab("/new")
    fill_in(tab, each("120000.5", "120,000.50"), "2027-09-30")
    expect tab.has_text(
      css("form"),
      "It succeeds if the figure is at most S$120,000.50 on 30 Sep 2027.",
    )
    tab.click("Send to the committee")
    expect tab.texts(css("h1")) == ["Move custody"]
    expect tab.texts(css(".reasoning")) == ["Three banks quoted less."]
    expect tab.texts(css(".facts dd"))
      == ["at most S$120,000.50", "30 Sep 2027", "8 Mar 2027", "31 Mar 2027"]
  })
}

test "a mistake is explained, and what was typed outlasts a reload" with scenarios, test_tabs {
  play(() => {
    tab = invited("ann").0.open_tab("/new")
    fill_in(tab, "120000", "2027-03-01")
    tab.click("Send to the committee")
    expect tab.is_visible("Choose a check date after today.")
    tab.reload()
    expect tab.value("Reasoning") == "Three banks quoted less."
  })
}

test "a lost reply doesn't make a second recommendation" with scenarios, test_tabs {
  play(() => {
    (ann, _) = invited("ann")
    tab = ann.open_tab("/new")
    fill_in(tab, "120000", "2027-09-30")
    tab.set_network(:lost_reply(1))
    tab.click("Send to the committee")
    wait(1m)
    expect tab.texts(css("h1")) == ["Move custody"]
    expect ann.send(Server.journal.entries()).size == 1
  })
}

test "an unsent recommendation outlasts signing out, for its writer alone, until they cancel it"
    with scenarios, test_tabs {
  play(() => {
    (_, tab) = (open_office(), open_tab("/"))
    sign_in_by_form(tab, "ann", "a-password")
    tab.click("New recommendation")
    tab.type("Reasoning", "Central banks keep buying.")
    wait(3s)
    sign_out(tab)

    sign_in_by_form(tab, "bo", "a-password")
    tab.click("New recommendation")
    expect tab.value("Reasoning") == "" and not tab.screen().contains("Central banks")
    sign_out(tab)

    sign_in_by_form(tab, "ann", "a-password")
    tab.click("New recommendation")
    expect tab.value("Reasoning") == "Central banks keep buying."
    expect tab.has_text(css("form"), "You typed this earlier, and it hasn't been saved.")
    tab.click("Cancel")
    expect tab.texts(css("h1")) == ["Your desk"]
    tab.click("New recommendation")
    expect tab.value("Reasoning") == ""
  })
}

test "a screen that an adviser can't open says why, and leads to their desk"
    with scenarios, test_tabs {
  play(() => {
    team = open_office()
    id = write(team.ann, "Gold", "2027-12-01")
    screens: List<(Text, Text)> = [
      ("/recommendations/{id}", "There's no such recommendation."),
      ("/recommendations/{id}/revise", "There's no such recommendation."),
      ("/recommendations/no-such-id", "There's no such recommendation."),
      ("/patterns", "Only the committee can see the whole office's pattern."),
      ("/people", "You don't have permission to do that."),
      ("/nowhere", "There's nothing at this address."),
    ]

    for (address, why) in screens {
      tab = team.bo.open_tab(address)
      expect tab.texts(css("h1")) == [why]
      tab.click("Go to your desk")
      expect tab.texts(css("h1")) == ["Your desk"]
    }
  })
}
