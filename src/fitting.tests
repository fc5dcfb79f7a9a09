// Whether screens fit their window. These run in Chromium.
import test_tabs { BrowserTab, css }
import server/scenarios
import ./main { play }
import ./office { enter_result, go_to, id_of, lock, open_office, rate, rename, write }

// The links move into the header above 768 pixels, and the name above 960.
const widths = [360, 768, 769, 800, 820, 900, 961, 1_024, 1_280]
const long_names: List<Text> = ["Muhammad Faizal bin Abdul Rahman", "W".repeat(100)]

// The app's name is on one line, and no link or button is cut off or lies over another.
fn check_header(tab: BrowserTab, width: Int) {
  (bar, brand) = (tab.bounding_box(css(".shell > header")), tab.bounding_box(css(".brand")))
  expect bar.y <= brand.y and brand.y + brand.height <= bar.y + bar.height and brand.height < 40.0
  controls = tab.bounding_boxes(css(".brand, .shell nav a, button.account"))
  for i, control in controls {
    expect control.x >= 0.0 and control.x + control.width <= F64(width)
    expect not controls[..i].any(it => it.overlaps(control))
  }

  expect not tab.overflows_horizontally(css(".brand, .shell nav, .shell nav a"))
}

test "the header fits a long name, and all of it can be used" with scenarios, test_tabs {
  set_time_limit(5m)
  (name, is_chair) = (long_names[each(0..long_names.size)], each(false, true))
  play(() => {
    team = open_office()
    (person, login) = if is_chair { (team.chair, "chair") } else { (team.cy, "cy") }
    rename(team.chair, login, name)
    tab = person.open_tab("/")
    for width in widths {
      tab.resize(width, 800)
      check_header(tab, width)
      expect not tab.overflows_horizontally(css("html"))
      tab.click("Your account")
      tab.click("Morning mail")
      expect tab.address() == "/account"
      for link in ["Journal", "Patterns", if is_chair { "People" } else { "My pattern" }, "Desk"] {
        tab.click(css(".shell nav a", text: link))
        expect tab.texts(css(".shell nav a[aria-current]")) == [link]
      }
    }
  })
}

test "every screen fits at every width, when everyone has a long name" with scenarios, test_tabs {
  set_time_limit(5m)
  (name, is_chair) = (long_names[each(0..long_names.size)], each(false, true))
  play(() => {
    team = open_office()
    (judged, open) = (write(team.ann), write(team.ann, "Gold", "2027-12-01"))
    for id in [judged, open] {
      for rater in [team.cy, team.chair] { rate(rater, id, :sound, note: "Storage is cheap.") }
    }

    lock(team.chair, judged)
    go_to("2027-03-03")
    enter_result(team.chair, judged, 9)
    ann = id_of(team.chair, "ann")
    for login in ["ann", "cy", "di", "chair"] { rename(team.chair, login, name) }

    tab = (if is_chair { team.chair } else { team.cy }).open_tab("/")
    for address in [
      "/",
      "/journal?search=storage&filter=author:{ann}",
      "/patterns",
      "/advisers/{ann}",
      "/account",
      "/recommendations/{open}",
      "/recommendations/{judged}",
      if is_chair { "/people" } else { "/new" },
    ] {
      tab.visit(address)
      for width in widths {
        tab.resize(width, 800)
        check_header(tab, width)
        expect not tab.overflows_horizontally(css("html, .card, .raters li > *"))
      }
    }
  })
}

test "a dialog that names someone fits a phone" with scenarios, test_tabs {
  set_time_limit(2m)
  play(() => {
    team = open_office()
    id = write(team.ann)
    for rater in [team.cy, team.chair] { rate(rater, id, :sound) }
    rename(team.chair, "di", long_names[1])
    tab = team.chair.open_tab("/recommendations/{id}")
    tab.resize(360, 800)
    tab.click("Lock and open the ratings")
    expect not tab.overflows_horizontally(css("html, dialog[open]"))
    tab.click("Cancel")
    tab.click("People")
    tab.click("Change {long_names[1]}")
    tab.click("Rename")
    expect not tab.overflows_horizontally(css("html, dialog[open]"))
  })
}
