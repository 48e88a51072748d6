// Ways for the page tests to open the page, and to work it. reading.tests reads what it shows.
import json
import test_tabs { BrowserTab, becomes_true, css, open_blank_tab, open_tab }
import ./model/comparison { Scenario }
import ./model/plan { Plan }

// Opens the page with this text in its storage, as some version of it might have saved.
pub fn open_with_save(saved: Str) -> BrowserTab {
  tab = open_tab("/")
  tab.store(:local, "scenario", saved)
  tab.reload()
  tab
}

pub fn open_with(scenario: Scenario) -> BrowserTab { open_with_save(json.encode(scenario)) }

pub fn open_touch_screen(width: Int, height: Int) -> BrowserTab {
  tab = open_blank_tab()
  tab.add_touch_screen()
  tab.resize(width, height)
  tab.visit("/")
  tab
}

// One mason can't get either of these walls hard by 30 July, and they lose 16 courses between them.
pub fn open_long_walls() -> BrowserTab {
  open_with(Scenario {
    a: Plan { length: 30, courses: 16, start: 56, crew: 1 },
    b: Plan { length: 20, start: 56, crew: 1 },
  })
}

// Turns each dial to its number, in order.
pub fn set_dials(tab: BrowserTab, settings: [(Text, Int)]) {
  for (dial, number) in settings { tab.type(dial, "{number}") }
}

pub fn sort_by(tab: BrowserTab, heading: Str) { tab.click(css("th button", text: heading)) }

// Scrolls the page until the target is that far from the top of the window, if it can.
pub fn bring_to(tab: BrowserTab, target: Str, y: F64) {
  tab.hover(target)
  tab.scroll_by(target, 0.0, tab.bounding_box(target).y - y)
}

// Waits until nothing is still being worked out.
pub fn await_odds(tab: BrowserTab) {
  expect becomes_true(2s, () => tab.count(css(".working")) == 0)
}
