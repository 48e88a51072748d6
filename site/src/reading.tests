// Ways for the page tests to open the page, and to read what's shown.
import json
import test_tabs { BrowserTab, becomes_true, css, open_blank_tab, open_tab }
import ./model/comparison { Scenario }
import ./model/plan { Plan }

pub fn open_with(scenario: Scenario) -> BrowserTab {
  tab = open_tab("/")
  tab.store(:local, "scenario", json.encode(scenario))
  tab.reload()
  tab
}

pub fn open_touch_screen(width: Int, height: Int) -> BrowserTab {
  tab = open_blank_tab()
  tab.add_touch_screen()
  tab.resize(width, height)
  tab.visit("/")
  tab
}

// Scrolls the page until the target is that far from the top of the window, if it can.
pub fn bring_to(tab: BrowserTab, target: Str, y: F64) {
  tab.hover(target)
  tab.scroll_by(target, 0.0, tab.bounding_box(target).y - y)
}

// One mason can't get either of these walls hard by 30 July, and they lose 16 courses between them.
pub fn open_long_walls() -> BrowserTab {
  open_with(Scenario {
    a: Plan { length: 30, courses: 16, start: 56, crew: 1 },
    b: Plan { length: 20, start: 56, crew: 1 },
  })
}

// Waits until nothing is still being worked out.
pub fn await_odds(tab: BrowserTab) {
  expect becomes_true(2s, () => tab.count(css(".working")) == 0)
}

// A plan's answer and the counts behind it, once they've been worked out.
pub fn answer(tab: BrowserTab, side: Str) -> List<Text> {
  await_odds(tab)
  tab.texts(css(".plan-{side} :is(.answer, .reasons)"))
}

// Each suggestion's label, counts, cost and any difference, once they've been worked out.
pub fn offers(tab: BrowserTab, side: Str) -> List<Text> {
  await_odds(tab)
  rows = ".decision.plan-{side} li"
  List.filled_by(tab.count(css(rows)), i => {
    tab.texts(css("{rows}:nth-child({i + 1}) :is(button, .tally, .price > *)")).join(" | ")
  })
}

// A plan's last safe start, working days, cost and last day, each followed by its small print.
pub fn figures(tab: BrowserTab, side: Str) -> List<Text> {
  tab.texts(css(".plan-{side} .figures dd:not(.earlier)"))
}

// What's written beside each course, from the ground up.
pub fn states(tab: BrowserTab, side: Str) -> List<Text> {
  tab.texts(css(".plan-{side} .course .state")).reversed()
}

pub fn date(tab: BrowserTab) -> Text { tab.texts(css(".timeline h2")).join("") }
