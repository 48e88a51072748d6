import test_tabs { BrowserTab, css, open_tab, role }
import ../driving { open_with }
import ../model/comparison { Scenario }
import ../model/plan { Plan }

with test_tabs

fn is_focus_in_sight(tab: BrowserTab) -> Bool {
  focused = tab.bounding_box(css(":focus"))
  focused.y >= 0.0 and focused.y + focused.height <= tab.bounding_box(css(".scoreboard")).y
}

test "on a small laptop, the scoreboard doesn't hide the switch that she has tabbed to" {
  tab = open_tab("/")
  tab.resize(1366, 650)
  tab.focus("Snap this week")
  for _ in 0..9 { tab.press("tab") }
  expect tab.is_focused("Leave repairs until 1 May") and is_focus_in_sight(tab)
}

test "the scoreboard hides no setting that she has tabbed to, in either layout" {
  set_time_limit(120s)

  // This wall's cost is a floor, which takes the scoreboard from two lines to four.
  late = Plan { length: 30, crew: 1, courses: 8, start: 273, stock: 120 }
  tab = open_with(each(Scenario {}, Scenario { a: late, b: Plan { ..late, stock: 119 } }))
  tab.resize(each(390, 1366), each(480, 600, 720))
  tab.focus("Mild")
  while not tab.is_focused("Copy Plan B here") {
    tab.press("tab")

    // The plan's whole panel is a stop too, and may be taller than the window.
    expect tab.is_focused(role(:tabpanel)) or is_focus_in_sight(tab)
  }
}
