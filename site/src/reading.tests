// Ways for the page tests to read what's shown. driving.tests opens the page and works it.
import test_tabs { BrowserTab, css }
import ./driving { await_odds }
import ./model/comparison { Side }

// A plan's answer and the counts behind it, once they've been worked out.
pub fn answer(tab: BrowserTab, side: Side) -> List<Text> {
  await_odds(tab)
  tab.texts(css(".plan-{side.name} :is(.answer, .reasons)"))
}

// Each suggestion's label, counts, cost and any difference, once they've been worked out.
pub fn offers(tab: BrowserTab, side: Side) -> List<Text> {
  await_odds(tab)
  rows = ".decision.plan-{side.name} li"
  List.filled_by(tab.count(css(rows)), i => {
    tab.texts(css("{rows}:nth-child({i + 1}) :is(button, .tally, .price > *)")).join(" | ")
  })
}

// A plan's last safe start, working days, cost and last day, each followed by its small print.
pub fn figures(tab: BrowserTab, side: Side) -> List<Text> {
  tab.texts(css(".plan-{side.name} .figures dd:not(.earlier)"))
}

// What's written beside each course, from the ground up.
pub fn states(tab: BrowserTab, side: Side) -> List<Text> {
  tab.texts(css(".plan-{side.name} .course .state")).reversed()
}

pub fn date(tab: BrowserTab) -> Text { tab.texts(css(".timeline h2")).join("") }
