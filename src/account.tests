// Scenes get their users from `signed_in`, and from `invited` in people.tests.
import test_tabs { BrowserTab, css, open_tab }
import server/scenarios {
  Checkpoint, TestClient, anonymous, as_user, becomes_true, last_as_reply, wait,
}
import ./main { play }
import ./people { invited }

// Returns the code in the newest mail to them, which starts with that or with a link that ends in
// it.
pub fn mailed_code(name: Str, since: Checkpoint) -> Text {
  to_them: Text = "MAIL {name.lower_ascii()}@example.com"
  expect becomes_true(20s, () => not since.outgoing_calls(to_them).is_empty())
  line = copy last_as_reply(since.outgoing_calls(to_them)).body.lines()[0]
  Text(line.cut('#').1 else line)
}

// The settings in `play` add a chair, who is `signed_in("chair")`.
pub fn signed_in(name: Str) -> TestClient {
  signing_in = Server.account.sign_in("{name}@example.com", "a-password")
  as_user(name).with_login(anonymous().post_call(signing_in))
}

pub fn sign_in_by_form(tab: BrowserTab, name: Str, password: Str) {
  tab.type("Email", "{name}@example.com")
  tab.type("Password", password)
  tab.click("Sign in")
}

// They change their password on another device, which this returns. It's then changed back, so that
// they sign in as before.
pub fn end_sessions(name: Str) -> TestClient {
  device = signed_in(name)
  changed = device.with_login(
    device.post_call(Server.account.change_password("a-password", "another-password"))
  )
  changed.send(Server.account.change_password("another-password", "a-password"))
  signed_in(name)
}

test "signing in takes the right password, which its owner can change" with scenarios, test_tabs {
  play(() => {
    (_, tab) = (invited("ann"), open_tab("/"))
    sign_in_by_form(tab, "ann", "a-wrong-one")
    expect tab.is_visible("Those details don't match an account.")
    sign_in_by_form(tab, "ann", "a-password")
    tab.visit("/account")
    tab.type("Current password", "a-password")
    tab.type("New password", "another-password")
    tab.click("Change password")
    expect tab.is_visible("Your password has been changed.")
  })
}

test "nobody signs in without having accepted an invitation" with scenarios {
  play(() => {
    signed_in("chair").send(Server.people.invite("ann", "ann@example.com", :adviser))
    for email in ["ann@example.com", "stranger@example.com"] {
      expect anonymous().send(Server.account.sign_in(email, "a-password")) fails e
        and e.message == "Those details don't match an account."
    }
  })
}

test "each person switches their own morning mail, and People shows it" with scenarios, test_tabs {
  play(() => {
    (tab, _) = (invited("ann").0.open_tab("/"), invited("bo"))
    people = signed_in("chair").open_tab("/people")
    switches = css("tbody td:nth-child(5)")
    expect people.texts(switches) == ["On", "On", "On"]

    tab.click("Your account")
    tab.click("Morning mail")
    expect tab.is_checked("Send me morning mail")
    tab.click("Send me morning mail")
    wait(5s)
    expect people.texts(switches) == ["Off", "On", "On"]

    tab.reload()
    expect not tab.is_checked("Send me morning mail")
    tab.click("Send me morning mail")
    wait(5s)
    expect people.texts(switches) == ["On", "On", "On"]
  })
}
