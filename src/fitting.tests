// Whether screens fit their window. These run in Chromium.
import test_tabs { BrowserTab, css }
import server/scenarios
import ./main { play }
import ./office { open_office }
import ./search { rename }

const widths = [360, 768, 800, 820, 900, 1_024, 1_280]
const long_names: List<Text> = ["Muhammad Faizal bin Abdul Rahman", "W".repeat(100)]

// The app's name is on one line, and no link or button is cut off or lies over another.
fn check_header(tab: BrowserTab, width: Int) {
  (bar, brand) = (tab.bounding_box(css(".shell > header")), tab.bounding_box(css(".brand")))
  expect bar.y <= brand.y and brand.y + brand.height <= bar.y + bar.height and brand.height < 40.0
  controls = tab.bounding_boxes(css(".brand, .shell nav a, button.account"))
  for i, control in controls {
    expect control.x >= 0.0 and control.x + control.width <= F64(width)
    expect not controls[..i].any(it => it.overlaps(control))
  }

  expect not tab.overflows_horizontally(css(".brand, .shell nav, .shell nav a"))
}

test "the header fits a long name, and all of it can be used" with scenarios, test_tabs {
  set_time_limit(5m)
  (name, is_chair) = (long_names[each(0..long_names.size)], each(false, true))
  play(() => {
    team = open_office()
    (person, login) = if is_chair { (team.chair, "chair") } else { (team.cy, "cy") }
    rename(team.chair, login, name)
    tab = person.open_tab("/")
    for width in widths {
      tab.resize(width, 800)
      check_header(tab, width)
      expect not tab.overflows_horizontally(css("html"))
      tab.click("Your account")
      tab.click("Morning mail")
      expect tab.address() == "/account"
      for link in ["Journal", "Patterns", if is_chair { "People" } else { "My pattern" }, "Desk"] {
        tab.click(css(".shell nav a", text: link))
        expect tab.texts(css(".shell nav a[aria-current]")) == [link]
      }
    }
  })
}
