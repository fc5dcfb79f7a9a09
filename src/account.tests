import test_tabs { BrowserTab, css, open_tab }
import server/scenarios {
  Checkpoint, TestClient, anonymous, as_user, becomes_true, last_as_reply, wait,
}
import ./main { play }
import ./office { invited, sign_in_by_form, signed_in }
import ./people

test "signing in takes the right password, which its owner can change" with scenarios, test_tabs {
  play(() => {
    (_, tab) = (invited("ann"), open_tab("/"))
    sign_in_by_form(tab, "ann", "a-wrong-one")
    expect tab.is_visible("Those details don't match an account.")
    sign_in_by_form(tab, "ann", "a-password")
    tab.visit("/account")
    tab.type("Current password", "a-password")
    tab.type("New password", "another-password")
    tab.click("Change password")
    expect tab.is_visible("Your password has been changed.")
  })
}

test "nobody signs in without having accepted an invitation" with scenarios {
  play(() => {
    signed_in("chair").send(Server.people.invite("ann", "ann@example.com", :adviser))
    for email in ["ann@example.com", "stranger@example.com"] {
      expect anonymous().send(Server.account.sign_in(email, "a-password")) fails e
        and e.message == "Those details don't match an account."
    }
  })
}

test "each person switches their own morning mail, and People shows it" with scenarios, test_tabs {
  play(() => {
    (tab, _) = (invited("ann").0.open_tab("/"), invited("bo"))
    people = signed_in("chair").open_tab("/people")
    switches = css("tbody td:nth-child(5)")
    expect people.texts(switches) == ["On", "On", "On"]

    tab.click("Your account")
    tab.click("Morning mail")
    expect tab.is_checked("Send me morning mail")
    tab.click("Send me morning mail")
    wait(5s)
    expect people.texts(switches) == ["Off", "On", "On"]

    tab.reload()
    expect not tab.is_checked("Send me morning mail")
    tab.click("Send me morning mail")
    wait(5s)
    expect people.texts(switches) == ["On", "On", "On"]
  })
}
