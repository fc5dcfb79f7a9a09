// Searching from the journal's screen.
import test_tabs { BrowserTab, css }
import server/scenarios { wait }
import ./main { play }
import ./office { Office, lock, open_office, rate, withdraw }
import ./search { rename, reword, write_up }

// The chair has locked Ann's "Gold" and Bo's "Hotels".
fn gold_and_hotels() -> Office {
  team = open_office()
  for login, name in Map.of(["Ann", "Bo", "Cy", "Di"], it => (it.lower_ascii(), Text(it))) {
    rename(team.chair, login, name)
  }

  gold = write_up(team.ann, "Gold", "Central banks keep buying, and the yen is weak.")
  rate(team.di, gold, :sound, note: "Storage and liquidity worry me.")
  rate(team.cy, gold, :sound, note: "Storage will cost us.")
  hotels = write_up(team.bo, "Hotels", "Visitors are back, and every café is full.", "2027-11-01")
  rate(team.cy, hotels, :sound, note: "A cheap yen helps.")
  rate(team.di, hotels, :sound)
  for id in [gold, hotels] { lock(team.chair, id) }
  team
}

fn titles(tab: BrowserTab) -> List<Text> { tab.texts(css(".row-link")) }

// Returns the titles that are then listed.
fn find(tab: BrowserTab, search: Str) -> List<Text> {
  tab.type(css("input[type=search]"), search)
  wait(1s)
  titles(tab)
}

test "every word has to be found, in the columns, the reasoning or a note"
    with scenarios, test_tabs {
  play(() => {
    team = gold_and_hotels()
    tab = team.chair.open_tab("/journal")
    for search in ["yen", "return", ""] { expect find(tab, search) == ["Gold", "Hotels"] }
    for search in ["storage", "liquidity storage", "yen liquidity", "GOLD", "gold liquid"] {
      expect find(tab, search) == ["Gold"]
    }

    expect find(tab, "CAFE") == ["Hotels"]
    expect find(tab, "liquidity visitors").is_empty() and tab.has_text(css("main"), "No results")
    expect find(team.ann.open_tab("/journal"), "yen") == ["Gold"]
  })
}

test "a filter and the download go by the search, which a reload keeps" with scenarios, test_tabs {
  play(() => {
    team = gold_and_hotels()
    _ = write_up(team.bo, "Ships", "Freight is rising.")
    tab = team.chair.open_tab("/journal")
    expect find(tab, "yen") == ["Gold", "Hotels"]
    tab.click("Filter by Adviser")
    expect tab.texts(css("label:has([type=checkbox])")) == ["Ann 1", "Bo 1"]
    tab.click(css("label:has([type=checkbox])", showing: "Bo"))
    expect titles(tab) == ["Hotels"]
    tab.reload()
    expect titles(tab) == ["Hotels"] and tab.value(css("input[type=search]")) == "yen"
    tab.click("Download")
    expect tab.downloads()[0].text().lines() == [
      "Recommendation,Adviser,Asset class,Check date,Measure,Success means,Target,Actual,Unit,Approvals,Raters,Status",
      "Hotels,Bo,Property,2027-11-01,Total return,at least,8,,Percent,2,2,Locked",
    ]
  })
}

test "a search of several batches is counted, sorted and paged as one" with scenarios, test_tabs {
  set_time_limit(2m)
  play(() => {
    ann = open_office().ann
    for number in 1..=520 {
      _ = write_up(ann, "Call {number.zero_pad(3)}", if number % 10 < 2 { "Yen" } else { "Gold" })
    }

    tab = ann.open_tab("/journal?search=yen&sort=title&page=5")
    expect titles(tab) == ["Call 501", "Call 510", "Call 511", "Call 520"]
    expect tab.has_text(css("main"), "101–104 of 104")
  })
}

test "only the current reasoning is searched, even once it's withdrawn" with scenarios, test_tabs {
  play(() => {
    team = gold_and_hotels()
    id = write_up(team.ann, "Ships", "Freight is rising.")
    tab = team.chair.open_tab("/journal")
    expect find(tab, "freight") == ["Ships"]
    reword(team.ann, id, "Tankers are scarce.")
    expect find(tab, "tankers") == ["Ships"] and find(tab, "freight").is_empty()
    withdraw(team.ann, id, version: 2)
    expect find(tab, "tankers") == ["Ships"]
  })
}

test "a search that can't be finished says so, and can be tried again" with scenarios, test_tabs {
  play(() => {
    team = gold_and_hotels()
    _ = write_up(team.ann, "Yen bonds", "Rates have peaked.")
    tab = team.chair.open_tab("/journal")
    tab.set_network(:offline)
    expect find(tab, "storage").is_empty() and tab.is_visible("Searching reasoning and notes…")
    expect not tab.screen().contains("No results")
    wait(1m)
    expect tab.has_text(css("main"), "The search couldn't be finished")
    expect not tab.screen().contains("No results") and not tab.screen().contains("Searching")

    // The columns need no server.
    expect find(tab, "yen") == ["Yen bonds"]
    wait(1m)
    expect tab.has_text(css("main"), "The search couldn't be finished")
    expect titles(tab) == ["Yen bonds"] and tab.is_disabled("Download")

    tab.set_network(:ok)
    tab.click("Try again")
    wait(1s)
    expect titles(tab) == ["Gold", "Yen bonds", "Hotels"] and tab.is_enabled("Download")
    expect not tab.screen().contains("couldn't be finished")
  })
}

test "an answer that comes late isn't taken for a newer search's" with scenarios, test_tabs {
  play(() => {
    tab = gold_and_hotels().chair.open_tab("/journal")
    tab.set_network(:late_reply(1500ms), only: `["storage"]`)
    expect find(tab, "storage").size <= 1
    expect find(tab, "visitors") == ["Hotels"]
    wait(5s)
    expect titles(tab) == ["Hotels"] and tab.is_enabled("Download")
  })
}
