import test_tabs { css }
import server/scenarios { wait }
import ./history { a_year_on }
import ./main { play }
import ./office { invited, proposal }
import ./recommendations

test "the journal shows an adviser just their own, latest check date first"
    with scenarios, test_tabs {
  play(() => {
    tab = a_year_on().ann.open_tab("/journal")
    expect tab.texts(css(".row-link"))
      == ["Chips", "Farmland", "Yen", "Bonds", "Gold", "Crypto", "Copper", "Art", "Banks"]
    expect tab.texts(css("tbody .badge")) == [
      "Open for rating",
      "Locked",
      "Sound and successful",
      "Sound and successful",
      "Sound but unlucky",
      "Weak but lucky",
      "Lapsed",
      "Withdrawn",
      "Sound and successful",
    ]
    expect not tab.received_text().contains("Shophouse")
  })
}

test "the committee searches everyone's, and opens one" with scenarios, test_tabs {
  play(() => {
    tab = a_year_on().di.open_tab("/journal")
    expect tab.count(css(".row-link")) == 15
    tab.type(css("input[type=search]"), "failed")
    wait(1s)
    expect tab.texts(css(".row-link")) == ["Wine", "Shophouse"]
    for cell in ["bo", "Property", "at least 8%", "−3%", "1 Sep 2027"] {
      expect tab.has_text(css("tbody tr", showing: "Shophouse"), cell)
    }

    tab.click("Shophouse")
    expect tab.texts(css(".verdict-card h2")) == ["Bad call"]
  })
}

test "a target shows its measure, which can be searched for" with scenarios, test_tabs {
  play(() => {
    ann = invited("ann").0
    var fees = proposal("Index funds")
    fees.target.measure = "Yearly fees"
    for written in [proposal("Gold"), fees] { _ = ann.send(Server.recommendations.write(written)) }
    tab = ann.open_tab("/journal?search=yearly")
    expect tab.texts(css(".row-link")) == ["Index funds"]
    expect tab.texts(css("td:has(.measure)")) == ["at least 8% Yearly fees"]
  })
}

test "the download has the rows that were searched for, and no sealed rating"
    with scenarios, test_tabs {
  play(() => {
    team = a_year_on()
    heading = "\u{feff}Recommendation,Adviser,Asset class,Check date,Measure,Success means,Target,Actual,Unit,Approvals,Raters,Status"
    (search, row) = each(
      (
        "Timber",
        "Timber,bo,Property,2027-09-02,Total return,at least,8,11,Percent,1,3,Weak but lucky",
      ),
      (
        "Chips",
        "Chips,ann,Property,2028-06-01,Total return,at least,8,,Percent,,1,Open for rating",
      ),
    )

    tab = team.chair.open_tab("/journal?search={search}")
    tab.click("Download")
    expect tab.downloads()[0].text() == "{heading}\r\n{row}\r\n"
  })
}

test "an empty journal says so" with scenarios, test_tabs {
  play(() => {
    expect invited("ann").0.open_tab("/journal").is_visible("Nothing has been recommended yet.")
  })
}
