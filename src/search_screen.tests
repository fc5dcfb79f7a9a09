// What the journal's screen shows for a search. search_server.tests has the server's answers.
import test_tabs { BrowserTab, css, role }
import server/scenarios { kill, start, wait }
import ./main { play }
import ./office { Office, lock, open_office, rate, rename, reword, withdraw, write }

// The chair has locked Ann's "Gold" and Bo's "Hotels".
fn gold_and_hotels() -> Office {
  team = open_office()
  for login, name in Map.of(["Ann", "Bo", "Cy", "Di"], it => (it.lower_ascii(), Text(it))) {
    rename(team.chair, login, name)
  }

  gold = write(team.ann, "Gold", "2027-12-01", "Central banks keep buying, and the yen is weak.")
  rate(team.di, gold, :sound, note: "Storage and liquidity worry me.")
  rate(team.cy, gold, :sound, note: "Storage will cost us.")
  hotels = write(team.bo, "Hotels", "2027-11-01", "Visitors are back, and every café is full.")
  rate(team.cy, hotels, :sound, note: "A cheap yen helps.")
  rate(team.di, hotels, :sound)
  for id in [gold, hotels] { lock(team.chair, id) }
  team
}

fn titles(tab: BrowserTab) -> List<Text> { tab.texts(css(".row-link")) }

// Returns the titles that are then listed.
fn find(tab: BrowserTab, search: Str) -> List<Text> {
  tab.type(css("input[type=search]"), search)
  wait(1s)
  titles(tab)
}

test "every word has to be found, in the columns, the reasoning or a note"
    with scenarios, test_tabs {
  play(() => {
    team = gold_and_hotels()
    tab = team.chair.open_tab("/journal")
    for search in ["yen", "return", ""] { expect find(tab, search) == ["Gold", "Hotels"] }
    for search in ["storage", "liquidity storage", "yen liquidity", "GOLD", "gold liquid"] {
      expect find(tab, search) == ["Gold"]
    }

    expect find(tab, "CAFE") == ["Hotels"]
    expect find(tab, "liquidity visitors").is_empty() and tab.has_text(css("main"), "No results")
    expect find(team.ann.open_tab("/journal"), "yen") == ["Gold"]
  })
}

// Each row that's found, with any passage after its title, and the words that are marked.
fn quoted(tab: BrowserTab, search: Str) -> (List<Text>, List<Text>) {
  _ = find(tab, search)
  (tab.texts(css("tbody tr > :has(.row-link)")), tab.texts(css("mark")))
}

const golds_reasoning = "Gold Reasoning Central banks keep buying, and the yen is weak."
const dis_note = "Gold Di's note Storage and liquidity worry me."

test "a passage shows the first word that the columns lack, and where it's from"
    with scenarios, test_tabs {
  play(() => {
    team = gold_and_hotels()
    tab = team.chair.open_tab("/journal")
    expect quoted(tab, "yen")
      == ([golds_reasoning, "Hotels Cy's note A cheap yen helps."], ["yen", "yen"])
    expect quoted(tab, "GOLD") == (["Gold"], [])
    expect quoted(tab, "gold liquid") == ([dis_note], ["liquid"])
    expect quoted(tab, "CAFE")
      == (["Hotels Reasoning Visitors are back, and every café is full."], ["café"])
    for search in ["return", ""] { expect quoted(tab, search) == (["Gold", "Hotels"], []) }
    expect tab.texts(css("td:has(.measure)")) == List.filled(2, Text("at least 8% Total return"))
    for reader in [tab, team.ann.open_tab("/journal")] {
      expect quoted(reader, "storage") == (["Gold Cy's note Storage will cost us."], ["Storage"])
      expect quoted(reader, "liquidity storage") == ([dis_note], ["liquidity"])
      expect quoted(reader, "yen liquidity") == ([golds_reasoning], ["yen"])
    }
  })
}

test "a passage is cut at 60 characters, and shown as it was typed" with scenarios, test_tabs {
  play(() => {
    team = open_office()
    _ = write(team.ann, "Steel", "2027-12-01", "{"a".repeat(100)}tariff{"b".repeat(100)}")
    _ = write(team.ann, "Homes", "2027-12-01", "<b>新加坡房地产</b>")
    tab = team.chair.open_tab("/journal")
    expect quoted(tab, "tariff")
      == (["Steel Reasoning …{"a".repeat(60)}tariff{"b".repeat(60)}…"], ["tariff"])
    expect quoted(tab, "房地") == (["Homes Reasoning <b>新加坡房地产</b>"], ["房地"])
  })
}

test "a word that's in any column needs no passage, even if that's hidden"
    with scenarios, test_tabs {
  play(() => {
    ann = open_office().ann
    in_columns = "gold ann property least 8% return 2027-12-01 Dec 1, open"
    for reasoning in ["Yen. {in_columns}", "Yen."] {
      _ = write(ann, "Gold", "2027-12-01", reasoning)
    }

    tab = ann.open_tab("/journal")
    tab.click("Columns")
    tab.click(role(:checkbox, "Target"))
    tab.press("escape")
    expect quoted(tab, in_columns) == (["Gold", "Gold"], [])
    expect quoted(tab, "{in_columns} yen").1 == ["Yen", "Yen"]
  })
}

test "a word matches in the reasoning just as it does in a title" with scenarios, test_tabs {
  play(() => {
    team = open_office()
    for text in ["1250", "1,250", "8.5", "0.125", "0125", "1234.5", "1.23.456", "Straße", "don’t"] {
      _ = write(team.ann, text, "2027-12-01", "No more.")
      _ = write(team.bo, "Call", "2027-12-01", text)
    }

    (in_titles, in_reasoning) = (team.ann.open_tab("/journal"), team.bo.open_tab("/journal"))
    for search in [
      "1,250", "1.250", "1250", "8,5", "0,125", "1.234,5", "1,234.5", "1,23,456", "STRASSE",
      "don't",
    ] {
      found = find(in_titles, search)
      expect not found.is_empty() and in_titles.count(css(".passage")) == 0
      expect quoted(in_reasoning, search).0 == found.map(text => "Call Reasoning {text}")
    }
  })
}

test "a sealed note is only found by its rater" with scenarios, test_tabs {
  play(() => {
    team = open_office()
    rate(
      team.cy,
      write(team.ann, "Gold", "2027-12-01", "The yen is weak."),
      :weak,
      note: "Storage will cost us.",
    )
    expect quoted(team.cy.open_tab("/journal"), "storage").0
      == ["Gold cy's note Storage will cost us."]
    for reader in [team.ann, team.di, team.chair] {
      tab = reader.open_tab("/journal")
      expect find(tab, "storage").is_empty() and not tab.received_text().contains("will cost")
    }
  })
}

test "a filter and the download go by the search, which a reload keeps" with scenarios, test_tabs {
  play(() => {
    team = gold_and_hotels()
    _ = write(team.bo, "Ships", "2027-12-01", "Freight is rising.")
    tab = team.chair.open_tab("/journal")
    expect find(tab, "yen") == ["Gold", "Hotels"]
    tab.click("Filter by Adviser")
    expect tab.texts(css("label:has([type=checkbox])")) == ["Ann 1", "Bo 1"]
    tab.click(css("label:has([type=checkbox])", showing: "Bo"))
    expect titles(tab) == ["Hotels"]
    tab.reload()
    expect titles(tab) == ["Hotels"] and tab.value(css("input[type=search]")) == "yen"
    tab.click("Download")
    expect tab.downloads()[0].text().lines() == [
      "Recommendation,Adviser,Asset class,Check date,Measure,Success means,Target,Actual,Unit,Approvals,Raters,Status",
      "Hotels,Bo,Property,2027-11-01,Total return,at least,8,,Percent,2,2,Locked",
    ]
  })
}

test "a search of several batches is counted, sorted and paged as one" with scenarios, test_tabs {
  set_time_limit(2m)
  play(() => {
    ann = open_office().ann
    for number in 1..=520 {
      _ = write(
        ann,
        "Call {number.zero_pad(3)}",
        "2027-12-01",
        if number % 10 < 2 { "Yen" } else { "Gold" },
      )
    }

    tab = ann.open_tab("/journal?search=yen&sort=title&page=5")
    expect titles(tab) == ["Call 501", "Call 510", "Call 511", "Call 520"]
    expect tab.has_text(css("main"), "101–104 of 104")
  })
}

test "only the current reasoning is searched, even once it's withdrawn" with scenarios, test_tabs {
  play(() => {
    team = gold_and_hotels()
    id = write(team.ann, "Ships", "2027-12-01", "Freight is rising.")
    tab = team.chair.open_tab("/journal")
    expect find(tab, "freight") == ["Ships"]
    reword(team.ann, id, "Tankers are scarce.")
    expect find(tab, "tankers") == ["Ships"] and find(tab, "freight").is_empty()
    withdraw(team.ann, id, version: 2)
    expect find(tab, "tankers") == ["Ships"]
  })
}

test "an open search follows what's written, revised, rated and locked" with scenarios, test_tabs {
  play(() => {
    team = open_office()
    tab = team.cy.open_tab("/journal?search=yen")
    id = write(team.ann, "Ships", "2027-12-01", "The yen is weak.")
    expect soon_shows(tab, ["Ships Reasoning The yen is weak."])
    reword(team.ann, id, "Tankers are scarce.")
    expect soon_shows(tab, [])
    rate(team.cy, id, :sound, version: 2, note: "A cheap yen helps.")
    expect soon_shows(tab, ["Ships cy's note A cheap yen helps."])
    rate(team.cy, id, :sound, version: 2, note: "Agreed.")
    expect soon_shows(tab, [])
    rate(team.di, id, :sound, version: 2, note: "Mind the yen.")
    expect soon_shows(tab, [])
    lock(team.chair, id, version: 2)
    expect soon_shows(tab, ["Ships di's note Mind the yen."])
  })
}

fn soon_shows(tab: BrowserTab, rows: [Text]) -> Bool {
  wait(3s)
  tab.texts(css("tbody tr > :has(.row-link)")) == rows
}

test "a search that can't be finished says so, and can be tried again" with scenarios, test_tabs {
  play(() => {
    team = gold_and_hotels()
    _ = write(team.ann, "Yen bonds", "2027-12-01", "Rates have peaked.")
    tab = team.chair.open_tab("/journal")
    tab.set_network(:offline)
    expect find(tab, "storage").is_empty() and tab.is_visible("Searching reasoning and notes…")
    expect not tab.screen().contains("No results")
    wait(1m)
    expect tab.has_text(css("main"), "The search couldn't be finished")
    expect not tab.screen().contains("No results") and not tab.screen().contains("Searching")

    // The columns need no server.
    expect find(tab, "yen") == ["Yen bonds"]
    wait(1m)
    expect tab.has_text(css("main"), "The search couldn't be finished")
    expect titles(tab) == ["Yen bonds"] and tab.is_disabled("Download")

    tab.set_network(:ok)
    tab.click("Try again")
    wait(1s)
    expect titles(tab) == ["Gold", "Yen bonds", "Hotels"] and tab.is_enabled("Download")
    expect not tab.screen().contains("couldn't be finished")
  })
}

test "rows whose passages can't be fetched are listed without them" with scenarios, test_tabs {
  play(() => {
    tab = gold_and_hotels().chair.open_tab("/journal")
    tab.set_network(:lost_request(1_000), only: "/_calls/search/passages")
    expect quoted(tab, "yen") == (["Gold", "Hotels"], [])
    wait(1m)
    expect tab.has_text(css("main"), "The passages couldn't be shown.")
    tab.set_network(:ok)
    wait(1m)
    expect tab.count(css(".passage")) == 2 and not tab.screen().contains("couldn't be shown")
  })
}

test "an answer that comes late isn't taken for a newer search's" with scenarios, test_tabs {
  play(() => {
    tab = gold_and_hotels().chair.open_tab("/journal")
    tab.set_network(:late_reply(1500ms), only: `["storage"]`)
    expect find(tab, "storage").size <= 1
    expect find(tab, "visitors") == ["Hotels"]
    wait(5s)
    expect titles(tab) == ["Hotels"] and tab.is_enabled("Download")
  })
}

// ## Later pages of an unfinished search

// They all have the word in their reasoning, and the first few in their titles too. Returns the
// titles, in order.
fn write_of_yen(team: Office, count: Int, in_titles: Int) -> List<Text> {
  written =
    List.filled_by(count, i => "Call {i.zero_pad(2)} {if i < in_titles { "Yen" } else { "Gold" }}")
  for title in written { _ = write(team.ann, title, "2027-12-01", "The yen is weak.") }
  written
}

test "a later page of an unfinished search lists what was found, and is shown once it's finished"
    with scenarios, test_tabs {
  play(() => {
    team = open_office()
    written = write_of_yen(team, 30, 5)
    tab = team.chair.open_tab("/journal?sort=title")
    _ = find(tab, "yen")
    tab.click("Next page")
    page_two = tab.address()
    tab.click(written[29])
    kill()
    tab.back()
    wait(1m)
    expect tab.has_text(css("main"), "The search couldn't be finished")
    expect titles(tab) == written[..5] and tab.has_text(css("main"), "1–5 of 5")
    start([])
    tab.click("Try again")
    wait(1s)
    expect titles(tab) == written[25..] and tab.has_text(css("main"), "26–30 of 30")

    tab.set_network(:late_reply(1500ms), only: "/_calls/search/hits")
    tab.visit(page_two)
    expect titles(tab) == written[..5] and tab.has_text(css("main"), "1–5 of 5")
    wait(5s)
    expect titles(tab) == written[25..] and tab.has_text(css("main"), "26–30 of 30")
  })
}

// Whether the journal shows that page of these rows, two to a page, or else their last, and says
// so.
fn shows_page(tab: BrowserTab, rows: [Text], page: Int) -> Bool {
  if rows.is_empty() {
    return titles(tab).is_empty() and not tab.has_text(css("main"), " of ")
  }

  first = min(page, rows.size.ceil_div(2)) * 2 - 1
  last = min(first + 1, rows.size)
  titles(tab) == rows[first - 1..last]
    and tab.has_text(css("main"), "{first}–{last} of {rows.size}")
}

test "on any page, a search lists and counts what it has found, and ends where they last asked to be"
    with scenarios, test_tabs {
  set_time_limit(3m)
  (in_titles, has_failed) = (each(0, 1, 2, 4, 5, 7), each(false, true))
  play(() => {
    team = open_office()
    written = write_of_yen(team, 7, in_titles)
    pages_found = in_titles.ceil_div(2)
    tab = team.chair.open_tab("/")
    for page in [1, 2, 3, 4, 9] {
      shown = min(page, pages_found)
      for (move, moved_to) in [("", page), ("Previous page", shown - 1), ("Next page", shown + 1)] {
        if not move.is_empty() and not (1 <= moved_to <= pages_found) { continue }
        tab.set_network(:lost_request(1_000), only: "/_calls/search/hits")
        tab.visit("/journal?search=yen&sort=title&page_size=2&page={page}")
        if has_failed { wait(1m) }
        expect shows_page(tab, written[..in_titles], page)
        if not move.is_empty() { tab.click(move) }
        expect shows_page(tab, written[..in_titles], moved_to)

        tab.set_network(:ok)
        if has_failed { tab.click("Try again") }
        wait(5s)
        expect shows_page(tab, written, moved_to)
      }
    }
  })
}

// ## What an earlier search found

test "an unfinished search doesn't list a row for a word that was revised away"
    with scenarios, test_tabs {
  play(() => {
    team = open_office()
    id = write(team.ann, "Ships", "2027-12-01", "Freight is rising.")
    tab = team.chair.open_tab("/journal")
    expect find(tab, "freight") == ["Ships"] and find(tab, "") == ["Ships"]
    reword(team.ann, id, "Tankers are scarce.")
    wait(5s)
    kill()
    expect find(tab, "freight").is_empty() and tab.is_visible("Searching reasoning and notes…")
    wait(1m)
    expect titles(tab).is_empty() and tab.has_text(css("main"), "The search couldn't be finished")
  })
}

table Word | text: Str {
  nothing  | ""
  freight  | "freight"
  part     | "eight"
  tankers  | "tankers"
}

// Cy has the journal open. The Bool chooses between two recommendations.
type Event =
  | search(Word)
  | revise(Bool, Word)
  | note(Bool, Word)
  | answer_searches(Bool)
  | let_time_pass

type Events = List<Event> where it.size <= 10

test "a search lists only rows that match as they now stand, and all of those once it's finished" (
  events: Events,
) with scenarios, test_tabs {
  set_time_limit(10m)
  play(() => {
    team = open_office()
    names: List<Text> = ["Banks", "Ships"]
    ids = names.map(name => write(team.ann, name, "2027-12-01", "On freight."))
    var reasoning: List<Text> = ["freight", "freight"], notes: List<Text> = ["", ""]
    var sought = Word.freight
    tab = team.cy.open_tab("/journal?search=freight&sort=title")
    wait(1s)

    // It begins with a search that has finished, and no more being answered.
    for number, event in [Event.answer_searches(false)] + events {
      match event {
        :search(word) => {
          sought = word
          _ = find(tab, word.text)
        }
        :revise(is_second, word) => {
          i = if is_second { 1 } else { 0 }
          reword(team.ann, ids[i], "On {word.text}, take {number}.")
          (reasoning[i], notes[i]) = (word.text, "")
        }
        :note(is_second, word) => {
          i = if is_second { 1 } else { 0 }
          version = office.details(team.cy, ids[i]).wording.version
          rate(team.cy, ids[i], :sound, version: version, note: word.text)
          notes[i] = word.text
        }
        :answer_searches(true) => tab.set_network(:ok)
        :answer_searches(false) =>
          tab.set_network(:lost_request(1_000), only: "/_calls/search/hits", optional: true)
        :let_time_pass => wait(1m)
      }

      wait(3s)
      var matching = List<Text>()
      for i, name in names {
        if "{reasoning[i]} {notes[i]}".contains(sought.text) { matching.push(name) }
      }

      listed = titles(tab)
      expect listed.all(it => matching.has(it)) and shows_page(tab, listed, 1)
      if not (tab.screen().contains("Searching") or tab.is_visible("Try again")) {
        expect listed == matching
      }
    }
  })
}
