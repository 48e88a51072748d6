// Ways for the page tests to read what's shown.
import test_tabs { BrowserTab, css }

// A plan's last safe start, working days, cost and last day, each followed by its small print.
pub fn figures(tab: BrowserTab, side: Str) -> List<Text> {
  tab.texts(css(".plan-{side} .figures dd"))
}

// What's written beside each course, from the ground up.
pub fn states(tab: BrowserTab, side: Str) -> List<Text> {
  tab.texts(css(".plan-{side} .course .state")).reversed()
}

pub fn date(tab: BrowserTab) -> Text { tab.texts(css(".timeline h2")).join("") }
