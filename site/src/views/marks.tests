import test_tabs { BrowserTab, css, open_tab }
import ../driving { await_odds, open_with }
import ../model/comparison { Scenario }
import ../model/plan { Plan }
import ../model/weather { Climate }
import ../reading { Card, card, path, verdict }

with test_tabs

fn mark(side: Side, year: Str) -> Text { css(".mark[aria-label^='{side.label}, {year}:']") }

test "each plan has sixty marks, with a count of each kind" {
  set_time_limit(120s)
  tab = open_tab("/")
  await_odds(tab)
  expect tab.texts(css(".plan-a .kinds b")) == ["41 frosted", "0 not hard", "0 late", "19 good"]
  expect tab.texts(css(".plan-b .kinds b")) == ["27 frosted", "0 not hard", "0 late", "33 good"]
  expect tab.count(css(".plan-a .runs .frosted")) == 41 and tab.count(css(".runs .mark")) == 120
  expect tab.count(css(".plan-a .runs:nth-of-type(1) .good")) == 18
  expect tab.count(css(".plan-a .runs:nth-of-type(2) .good:nth-child(15)")) == 1
}

test "each kind has a symbol of its own" {
  set_time_limit(120s)
  tab = open_tab("/")
  await_odds(tab)
  shapes = Kind.all.map(kind => path(tab, ".plan-a .kinds .{kind.name} path:first-child"))
  expect Set.of(shapes).size == 4 and tab.count(css(".runs .mark svg")) == 120
}

test "pressing a mark puts its year on show, and changes neither the odds nor the advice" {
  set_time_limit(120s)
  tab = open_tab("/")
  await_odds(tab)
  results = css(".kinds, .summary, .decision")
  before = tab.texts(results)
  tab.click(mark(:a, "harsh run 16"))
  expect tab.attribute("Harsh", "aria-pressed") == "true"
  expect tab.attribute("Run of weather", "aria-valuetext") == "16 of 20"
  expect card(tab, :a) is Card { days: "42", cost: "£22,314", .. }
  expect card(tab, :b) is Card { days: "32", cost: "£18,441", .. }
  expect tab.texts(css(".on-show")) == [
    "On show is harsh run 16: frosted, 42 days, £22,314.",
    "On show is harsh run 16: frosted, 32 days, £18,441.",
  ]
  expect tab.count(css(".mark[aria-pressed=true]")) == 2
  expect Side.all.all(side => tab.attribute(mark(side, "harsh run 16"), "aria-pressed") == "true")
  expect tab.count(css(".working")) == 0 and tab.texts(results) == before
}

test "the arrows move among the marks, Enter or Space presses one, and Tab leaves them" {
  set_time_limit(120s)
  tab = open_tab("/")
  await_odds(tab)
  tab.focus(mark(:a, "ordinary run 1"))
  for key in ["right", "right", "down", "down", "left"] { tab.press(key) }
  expect tab.is_focused(mark(:a, "harsh run 2")) and tab.value("Run of weather") == "1"
  tab.press("enter")
  expect tab.attribute("Harsh", "aria-pressed") == "true" and tab.value("Run of weather") == "2"
  for key in ["up", "tab"] { tab.press(key) }
  expect tab.is_focused(mark(:b, "harsh run 2"))
  for key in ["home", "space"] { tab.press(key) }
  expect tab.attribute("Mild", "aria-pressed") == "true" and tab.value("Run of weather") == "1"
}

// The kind, days and cost of the year on show, as the rest of the page gives them.
fn shown(tab: BrowserTab, side: Side) -> Text {
  (said, figures) = (verdict(tab, side), card(tab, side))
  kind = if said.starts_with("Rake out") {
    "frosted"
  } else if said.starts_with("No damage yet") {
    "not hard"
  } else if ["Aug", "Sep", "Oct", "Nov", "Dec"].any(month => figures.off_site.ends_with(month)) {
    "good"
  } else {
    "late"
  }

  "{kind}, {figures.days} days, {figures.cost}"
}

test "a mark has the kind, days and cost that its card gives with that year on show" {
  set_time_limit(180s)
  var scenario = Scenario {
    a: Plan { length: 17, crew: 1, start: 273 },
    b: Plan { start: 74, mortar: :nhl5, stock: 27 },
    climate: Climate { snaps: [13, 50], snap_depth: 4 },
  }

  scenario.estimates.cover_price = 3
  tab = open_with(scenario)
  await_odds(tab)
  var kinds = Set<Text>()
  for number in 0..year_count by 4 {
    year = words.year(number)
    tab.click(mark(:b, year))
    for side in Side.all {
      on_card = shown(tab, side)
      expect tab.name_of(mark(side, year)) == "{side.label}, {year}: {on_card}"
      _ = kinds.add(on_card.cut(',').0)
    }
  }

  expect kinds.size == 4
}
