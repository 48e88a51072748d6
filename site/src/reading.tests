// Ways for the page tests to read what's shown. driving.tests opens the page and works it.
import test_tabs { BrowserTab, css }
import ./driving { await_odds }
import ./model/comparison { Side }

// The text of the one element that matches.
fn only(tab: BrowserTab, selector: Str) -> Text {
  [text] = tab.texts(css(selector)) else panic("there isn't just one {selector}")
  text
}

// A plan's answer and the counts behind it, once they've been worked out.
pub fn answer(tab: BrowserTab, side: Side) -> List<Text> {
  await_odds(tab)
  tab.texts(css(".plan-{side.name} :is(.answer, .reasons)"))
}

// Each suggestion's label, counts, cost and any difference, once they've been worked out.
pub fn offers(tab: BrowserTab, side: Side) -> List<Text> {
  await_odds(tab)
  rows = ".decision.plan-{side.name} li"
  List.filled_by(tab.count(css(rows)), i => {
    tab.texts(css("{rows}:nth-child({i + 1}) :is(button, .tally, .price > *)")).join(" | ")
  })
}

// The four figures on a plan's card, each followed by its small print.
pub data Card {
  last_safe: Text,
  margin: Text,
  days: Text,
  rework_days: Text,
  cost: Text,
  rework_cost: Text,
  off_site: Text,
  begun: Text,
}

pub fn card(tab: BrowserTab, side: Side) -> Card {
  shown = tab.texts(css(".plan-{side.name} .figures dd:not(.earlier)"))
  [last_safe, margin, days, rework_days, cost, rework_cost, off_site, begun] =
    shown else panic("the card has {shown.size} figures")
  Card { last_safe, margin, days, rework_days, cost, rework_cost, off_site, begun }
}

pub fn verdict(tab: BrowserTab, side: Side) -> Text { only(tab, ".plan-{side.name} .verdict") }

// What's written beside each course, from the ground up.
pub fn states(tab: BrowserTab, side: Side) -> List<Text> {
  tab.texts(css(".plan-{side.name} .course .state")).reversed()
}

pub fn date(tab: BrowserTab) -> Text { only(tab, ".timeline h2") }
