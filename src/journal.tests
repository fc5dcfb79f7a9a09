import test_tabs { css }
import server/scenarios { wait }
import ./history { a_year_on }
import ./main { play }
import ./people { invited }

test "the journal shows an adviser just their own, latest check date first"
    with scenarios, test_tabs {
  play(() => {
    tab = a_year_on().ann.open_tab("/journal")
    expect tab.texts(css(".row-link"))
      == ["Chips", "Farmland", "Yen", "Bonds", "Gold", "Crypto", "Copper", "Art", "Banks"]
    expect tab.texts(css("tbody .badge")) == [
      "Open for rating",
      "Locked",
      "Sound and successful",
      "Sound and successful",
      "Sound but unlucky",
      "Weak but lucky",
      "Lapsed",
      "Withdrawn",
      "Sound and successful",
    ]
    expect not tab.received_text().contains("Shophouse")
  })
}

test "the committee searches everyone's, and opens one" with scenarios, test_tabs {
  play(() => {
    tab = a_year_on().di.open_tab("/journal")
    expect tab.count(css(".row-link")) == 15
    tab.type(css("input[type=search]"), "failed")
    wait(1s)
    expect tab.texts(css(".row-link")) == ["Wine", "Shophouse"]
    for cell in ["bo", "Property", "at least 8%", "−3%", "1 Sep 2027"] {
      expect tab.has_text(css("tbody tr", showing: "Shophouse"), cell)
    }

    tab.click("Shophouse")
    expect tab.texts(css(".verdict-card h2")) == ["Bad call"]
  })
}

test "an empty journal says so" with scenarios, test_tabs {
  play(() => {
    expect invited("ann").0.open_tab("/journal").is_visible("Nothing has been recommended yet.")
  })
}
