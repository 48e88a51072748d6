// Ways for the page tests to read what's shown. driving.tests opens the page and works it.
import test_tabs { BrowserTab, css }
import ./driving { await_odds }
import ./model/comparison { Side }
import ./model/weather { Season }

// The text of the one element that matches.
fn only(tab: BrowserTab, selector: Str) -> Text {
  [text] = tab.texts(css(selector)) else panic("there isn't just one {selector}")
  text
}

// The four figures on a plan's card, each followed by its small print.
pub data Card {
  last_safe: Text,
  margin: Text,
  days: Text,
  rework_days: Text,
  cost: Text,
  rework_cost: Text,
  off_site: Text,
  begun: Text,
}

pub fn card(tab: BrowserTab, side: Side) -> Card {
  shown = tab.texts(css(".plan-{side.name} .figures dd:not(.earlier)"))
  [last_safe, margin, days, rework_days, cost, rework_cost, off_site, begun] =
    shown else panic("the card has {shown.size} figures")
  Card { last_safe, margin, days, rework_days, cost, rework_cost, off_site, begun }
}

pub fn verdict(tab: BrowserTab, side: Side) -> Text { only(tab, ".plan-{side.name} .verdict") }

// What's written beside each course, from the ground up.
pub fn states(tab: BrowserTab, side: Side) -> List<Text> {
  tab.texts(css(".plan-{side.name} .course .state")).reversed()
}

pub fn date(tab: BrowserTab) -> Text { only(tab, ".timeline h2") }

// What's drawn by the one SVG path that matches.
pub fn path(tab: BrowserTab, selector: Str) -> Text {
  tab.attribute(css(selector), "d") else panic("{selector} draws nothing")
}

// The figures under a plan's marks, as they stand, even if they're outdated.
pub data OddsSummary {
  average_cost: Text,
  average_days: Text,
  highest_cost: Text,
  dearest_year: Text,
  deadline: Text,
  deadline_note: Text,
}

pub fn odds_summary(tab: BrowserTab, side: Side) -> OddsSummary {
  shown = tab.texts(css(".plan-{side.name} .summary dd:not(.too-risky)"))
  [average_cost, average_days, highest_cost, dearest_year, deadline, deadline_note] =
    shown else panic("the summary has {shown.size} figures")
  OddsSummary { average_cost, average_days, highest_cost, dearest_year, deadline, deadline_note }
}

// The answer to "Take it on, or wait?", once it has been worked out.
pub fn answer(tab: BrowserTab, side: Side) -> Text {
  await_odds(tab)
  only(tab, ".plan-{side.name} .answer")
}

// The counts behind that answer.
pub fn reasons(tab: BrowserTab, side: Side) -> Text {
  await_odds(tab)
  only(tab, ".plan-{side.name} .reasons")
}

// A suggested change. `difference` is none if its cost isn't compared with the plan's.
pub data Offer { label: Text, counts: Text, cost: Text, difference: Text? }

// All of it in a line, so that a test can list several.
pub fn Offer.line(self) -> Text {
  line = "{@label} | {@counts} | {@cost}"
  "{line} | {@difference else return line}"
}

// A plan's suggested changes, once they've been worked out.
pub fn offers(tab: BrowserTab, side: Side) -> List<Offer> {
  await_odds(tab)
  rows = ".decision.plan-{side.name} li"
  List.filled_by(tab.count(css(rows)), i => {
    match tab.texts(css("{rows}:nth-child({i + 1}) :is(button, .tally, .price > *)")) {
      [label, counts, cost] => Offer { label, counts, cost, difference: none }
      [label, counts, cost, difference] => Offer { label, counts, cost, difference }
      else => panic("a suggestion has the wrong parts")
    }
  })
}

pub fn offer(tab: BrowserTab, side: Side, label: Str) -> Offer {
  offers(tab, side).first_where(it => it.label == label) else panic("{label} isn't offered")
}

// The box that the rake-out list scrolls in.
pub const rake_out_list = ".rake-out div:has(> table)"

pub data RepairRow {
  plan: Text,
  course: Text,
  night: Text,
  low: Text,
  cured: Text,
  days: Text,
  cost: Text,
}

// The rows of the rake-out list, from the top, for one plan or for both.
pub fn repair_rows(tab: BrowserTab, side: Side? = none) -> List<RepairRow> {
  cells(tab, ".rake-out", side).chunks(7).map(row => {
    [plan, course, night, low, cured, days, cost] = row else panic("a row is cut short")
    RepairRow { plan, course, night, low, cured, days, cost }
  })
}

pub data SeasonRow {
  season: Text,
  plan: Text,
  last_safe: Text,
  repairs: Text,
  days: Text,
  cost: Text,
}

// The rows of the table of seasons, from the top, for one plan or for both.
pub fn season_rows(tab: BrowserTab, side: Side? = none) -> List<SeasonRow> {
  cells(tab, ".seasons", side).chunks(7).map(row => {
    [season, plan, _, last_safe, repairs, days, cost] = row else panic("a row is cut short")
    SeasonRow { season, plan, last_safe, repairs, days, cost }
  })
}

pub fn season_row(tab: BrowserTab, side: Side, season: Season) -> SeasonRow {
  season_rows(tab, side: side).first_where(row => row.season == season.label)
    else panic("{side.label} has no {season.name} row")
}

fn cells(tab: BrowserTab, panel: Str, side: Side?) -> List<Text> {
  tab.texts(css("{panel} tr:has(.plan-{side?.name else "tag"}) td"))
}
