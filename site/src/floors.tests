// A cost and working days that are only floors, in each place where the page gives a job's total.
import test_tabs { BrowserTab, css, open_tab }
import ./driving { await_odds, open_long_walls, open_with, set_dials, sort_by }
import ./model/comparison { Scenario, Side }
import ./model/plan { Plan }
import ./reading {
  Card, Offer, SeasonRow, answer, card, odds_summary, offer, offers, season_row, season_rows,
  verdict,
}

with test_tabs

test "a wall that's unfinished or still tender on 30 July costs at least its total" {
  tab = open_long_walls()
  expect card(tab, :a).cost == "at least £48,360"
  expect card(tab, :b)
    is Card { cost: "at least £31,860", rework_cost: "£15,840 of rework", off_site: "26 Jul", .. }
  expect tab.texts(css(".scoreboard span"))
    == ["7 repairs, at least £48,360 in all", "9 repairs, at least £31,860 in all"]
  expect Side.all.map(side => season_row(tab, side, :ordinary).cost)
    == ["at least £48,360", "at least £31,860"]

  tab.click("Whole year")
  tab.type("Calendar", "363")
  expect tab.texts(css(".lane.plan-b small")) == ["2 tender, 10 hard"]
}

test "no change is compared with a plan whose cost is a floor" {
  set_time_limit(120s)
  tab = open_tab("/")
  tab.type("Mortar", "putty")
  tab.type("Start date", "10")
  expect offers(tab, :a).map(it => (it.label, it.cost))
    == [("Stock 36 covers", "£10,680"), ("Use NHL 3.5", "£9,216"), ("Wait until 1 May", "£9,094")]
  expect offers(tab, :a).all(it => it.difference is none)
}

test "a change whose own cost is a floor isn't compared with the plan" {
  set_time_limit(120s)
  expect offer(open_long_walls(), :a, "Wait until 1 May")
    is Offer { cost: "at least £30,888", difference: none, .. }
}

test "a plan whose cost is final is compared with just the changes that are final too" {
  set_time_limit(120s)
  tab = open_tab("/")
  tab.type("Length", "20")
  tab.type("Crew", "1")
  tab.type("Start date", "0")
  expect card(tab, :a).cost == "£19,505"
  expect offer(tab, :a, "Stock 30 covers")
    is Offer { cost: "£17,131", difference: some("£2,653 less"), .. }
  expect offer(tab, :a, "Wait until 1 May")
    is Offer { cost: "at least £15,365", difference: none, .. }
}

test "a cost is a floor in just the seasons that leave the wall tender" {
  tab = open_tab("/")
  tab.type("Length", "17")
  tab.type("Crew", "1")
  tab.type("Start date", "273")

  // The bare wall is 51 × £240 + 204 × £4, and a harsh May adds £15 for covers.
  expect season_rows(tab, side: :a).map(row => row.cost)
    == ["£13,056", "£13,056", "at least £13,071"]
}

test "floors and final costs sort together, by their amounts" {
  tab = open_long_walls()
  tab.type("Frost covers", "40")
  sort_by(tab, "Cost")
  costs = season_rows(tab).map(row => row.cost)
  amounts = costs.map(cost => cost.replace("at least ", ""))
  expect amounts == amounts.sorted() and 0 < costs.count(cost => amounts.has(cost)) < 6
}

test "floors and final working days sort together, by their numbers" {
  tab = open_tab("/")
  set_dials(tab, [("Length", 17), ("Crew", 1), ("Start date", 273)])
  sort_by(tab, "Days")
  rows = season_rows(tab)
  expect rows.map(row => row.days) == ["18", "18", "28", "51", "51", "at least 51"]
  expect rows.last() is some(SeasonRow { plan: "Plan A", season: "Harsh", .. })
}

test "a wall isn't finished just because the laid part of its top course has hardened" {
  set_time_limit(120s)
  tab = open_tab("/")

  // At 8 m a week from 1 May, 104 m of the 108 are laid by 24 July, and are hard by the 30th.
  set_dials(tab, [("Height", 9), ("Start date", 273), ("Working week", 1), ("NHL 3.5 needs", 2)])

  expect card(tab, :a)
    is Card { cost: "at least £7,152", rework_cost: "£0 of rework", off_site: "After July", .. }
  expect verdict(tab, :a) == "No damage yet, but not hard by 30 Jul"
  expect answer(tab, :a) == "Too soon to say."
}

test "the working days of a wall that's unfinished on 30 July are a floor too" {
  set_time_limit(120s)
  tab = open_tab("/")
  set_dials(tab, [("Length", 30), ("Height", 16), ("Crew", 1)])
  tab.type("Mortar", "putty")
  await_odds(tab)
  expect card(tab, :a) is Card { days: "at least 190", cost: "at least £47,670", .. }
  expect season_rows(tab, side: :a).map(row => row.days)
    == ["at least 240", "at least 190", "at least 180"]
  expect tab.texts(css(".plan-a .on-show"))
    == ["On show is ordinary run 1: frosted, at least 190 days, at least £47,670."]
  expect Side.all.map(side => odds_summary(tab, side).average_days) == ["at least 209.7", "23.7"]
  expect card(tab, :b).days == "18"
}

test "one year's floor makes the average working days one, and leaves the other years plain" {
  set_time_limit(120s)
  tab = open_tab("/")
  tab.type("Mortar", "putty")
  await_odds(tab)
  expect card(tab, :a) is Card { days: "38", cost: "£19,824", .. }
  floors = css(".plan-a .mark[aria-label*='at least']")
  expect tab.count(floors) == 1
  expect tab.name_of(floors)
    .starts_with("Plan A, harsh run 9: frosted, at least 41 days, at least £")
  expect odds_summary(tab, :a).average_days == "at least 38.0"
}

// Every total of working days that the page gives for a plan, each with the cost that it goes with.
fn days_and_costs(tab: BrowserTab, side: Side) -> List<(Text, Text)> {
  (shown, summary) = (card(tab, side), odds_summary(tab, side))
  var found: List<(Text, Text)> = [
    (shown.days, shown.cost),
    (summary.average_days, summary.average_cost),
  ]
  for row in season_rows(tab, side: side) { found.push((row.days, row.cost)) }

  var years = tab.texts(css(".plan-{side.name} .on-show"))
  for number in 0..60 { years.push(tab.name_of(css("#year-{side.name}-{number}"))) }
  for year in years {
    [.., days, cost] = year.split_text(", ").list() else panic("{year} has no days and cost")
    found.push((days, cost))
  }

  found
}

test "wherever working days are given, they read at least exactly when their cost does" {
  set_time_limit(180s)

  // These are hard by 30 July in all of the sixty years, in some of them, and in none.
  plans = [
    Plan {},
    Plan { length: 17, crew: 1, start: 273 },
    Plan { length: 30, crew: 1, start: 273 },
  ]
  first = each(0..3)
  var scenario = Scenario { a: plans[first], b: plans[(first + 1) % 3] }
  scenario.climate.season = if first == 0 { :ordinary } else { :harsh }
  tab = open_with(scenario)
  await_odds(tab)
  totals = Side.all.flat_map(side => days_and_costs(tab, side))
  for (days, cost) in totals {
    expect days.starts_with("at least ") == cost.starts_with("at least ")
  }

  expect totals.size == 2 * 66 and totals.any(it => it.1.starts_with("at least "))
}
