// Follows the example in README.md, press by press.
import test_tabs { BrowserTab, css, open_tab }
import server/scenarios { checkpoint, kill, start, wait }
import ./main { play }
import ./office { go_to, mailed_code, sign_in_by_form, sign_out }

// Returns the link that they're mailed.
fn invite(tab: BrowserTab, name: Str, role: Str) -> Text {
  since = checkpoint()
  tab.click("Invite someone")
  tab.type("Their name", name)
  tab.type("Their email", "{name.lower_ascii()}@example.com")
  tab.type("Their role", role)
  tab.click("Send invitation")
  wait(1s)
  "/reset#{mailed_code(name, since)}"
}

fn accept(tab: BrowserTab, link: Str, login: Str) {
  tab.visit(link)
  tab.type("Password", "a-password")
  tab.click("Set password")
  tab.click("Sign in with it")
  sign_in_by_form(tab, login, "a-password")
}

fn rate_as_sound(tab: BrowserTab) {
  tab.click("Read and rate: Buy gold")
  tab.click(css("input[value=sound]"))
  tab.click("Save rating")
}

test "a newcomer gets from an empty office to a verdict" with scenarios, test_tabs {
  set_time_limit(2m)
  play(() => {
    tab = open_tab("/")
    sign_in_by_form(tab, "chair", "a-password")
    tab.click("People")
    (anns_link, cys_link) = (invite(tab, "Ann", "Adviser"), invite(tab, "Cy", "Committee member"))

    accept(tab, anns_link, "ann")
    tab.click("New recommendation")
    tab.type("Recommendation", "Buy gold")
    tab.type("Asset class", "Other")
    tab.type("Reasoning", "Central banks keep buying.")
    tab.type("What will be measured", "Total return")
    tab.type("Target figure", "8")
    tab.type("Check date", "2027-03-02")
    tab.click("Send to the committee")

    accept(tab, cys_link, "cy")
    rate_as_sound(tab)

    sign_out(tab)
    sign_in_by_form(tab, "chair", "a-password")
    rate_as_sound(tab)
    expect tab.texts(css(".raters .badge")) == ["Sound", "Sealed"]
    tab.click("Lock and open the ratings")
    tab.click("Lock it")

    kill()
    go_to("2027-03-02")
    start([])
    tab.visit("/")
    tab.click("Enter result: Buy gold")
    tab.type("Actual figure", "6.5")
    tab.click("Enter the result")
    expect tab.texts(css(".verdict-card h2")) == ["Bad luck"]
    tab.click("Patterns")
    tab.click("Ann")
    expect tab.texts(css(".quadrant strong")) == ["0", "1", "0", "0"]
  })
}
