// The owner's cases for light repairs, as the page shows them.
import test_tabs { BrowserTab, css, open_tab }
import ./driving { await_odds, set_dials, sort_by }
import ./model/comparison { Side }
import ./reading {
  Card, OddsSummary, SeasonRow, card, odds_summary, offers, repair_rows, season_row,
}

with test_tabs

const dial = "A light repair from"

fn open_at(percent: Int) -> BrowserTab {
  tab = open_tab("/")
  tab.type(dial, "{percent}")
  tab
}

fn courses(tab: BrowserTab, side: Side) -> List<Text> {
  repair_rows(tab, side: side).map(row => row.course)
}

// Each repair's days and cost.
fn charges(tab: BrowserTab, side: Side) -> List<Text> {
  repair_rows(tab, side: side).map(row => "{row.days}, {row.cost}")
}

// The percentage cured, days and cost that are listed for that course of plan A on that night.
fn frosted_on(tab: BrowserTab, night: Str, course: Str) -> List<Text> {
  repair_rows(tab, side: :a)
    .filter(row => row.course == course and row.night == night)
    .map(row => "{row.cured}, {row.days}, {row.cost}")
}

test "the dial runs from 50% to Never in whole steps, and opens at Never, also for an older save" {
  tab = open_tab("/")
  expect ["min", "max", "step"].map(name => tab.attribute(dial, name) else "") == ["50", "100", "1"]
  expect tab.attribute(dial, "aria-valuetext") == "Never"
  tab.store(:local, "scenario", `{"estimates":{"repair_pace":2,"wage":300},"risk":9}`)
  tab.reload()
  expect tab.value("A mason costs") == "300" and tab.attribute(dial, "aria-valuetext") == "Never"
  expect charges(tab, :a) == List.filled(7, "3, £1,848")
  tab.click("{dial}: step down")
  expect tab.attribute(dial, "aria-valuetext") == "99% cured"
}

test "at 75%, plan A's three hardest courses are light, in the list, card, table and chart" {
  tab = open_at(75)
  expect courses(tab, :a) == ["4", "5", "6", "7", "8", "9", "10"]
  expect repair_rows(tab, side: :a).map(row => row.night) == List.filled(7, "4 Nov")
  expect repair_rows(tab, side: :a).map(row => row.cured)[..3] == ["96%", "86%", "82%"]
  expect charges(tab, :a)
    == List<Text>.filled(3, "1 light, £528") + List<Text>.filled(4, "2, £1,008")
  expect card(tab, :a) is Card {
    last_safe: "14 Sep",
    margin: "12 days too late",
    days: "29",
    rework_days: "11 of rework",
    cost: "£15,564",
    rework_cost: "£5,616 of rework",
    off_site: "15 May",
    ..,
  }

  expect season_row(tab, :a, :ordinary)
    is SeasonRow { last_safe: "14 Sep", repairs: "7", days: "29", cost: "£15,564", .. }
  for (day, cost) in [(94, "£9,246"), (95, "£14,868")] {
    tab.type("Calendar", "{day}")
    expect tab.texts(css(".costs b.plan-a")) == ["A: {cost}"]
  }
}

test "a course is light up to just its own percentage, and the dial is saved, restored and undone" {
  set_time_limit(120s)
  tab = open_at(82)
  expect card(tab, :a) is Card { days: "29", cost: "£15,564", off_site: "15 May", .. }
  expect frosted_on(tab, "4 Nov", "6") == ["82%, 1 light, £528"]
  tab.type(dial, "83")
  expect card(tab, :a) is Card { days: "30", cost: "£16,044", off_site: "16 May", .. }
  expect frosted_on(tab, "4 Nov", "6") == ["82%, 2, £1,008"]
  tab.type(dial, "50")
  tab.reload()
  expect card(tab, :a) is Card { days: "25", cost: "£13,644", off_site: "9 May", .. }
  expect repair_rows(tab, side: :a).map(row => row.days) == List.filled(7, "1 light")
  tab.click("Restore the estimates")
  expect tab.attribute(dial, "aria-valuetext") == "Never"
  expect card(tab, :a) is Card { days: "32", cost: "£17,004", .. }
  tab.click("Undo")
  expect tab.attribute(dial, "aria-valuetext") == "50% cured"
  expect card(tab, :a) is Card { days: "25", cost: "£13,644", off_site: "9 May", .. }
}

test "plan B's repairs go by the same dial" {
  tab = open_at(75)
  tab.click("Harsh")
  expect courses(tab, :b) == ["4", "5", "6", "7", "8"]
  expect repair_rows(tab, side: :b).map(row => row.night) == List.filled(5, "30 Oct")
  expect repair_rows(tab, side: :b).map(row => row.cured)[..3] == ["89%", "78%", "75%"]
  expect charges(tab, :b)
    == List<Text>.filled(3, "1 light, £540") + List<Text>.filled(2, "2, £1,020")
  expect card(tab, :b) is Card { days: "25", cost: "£15,264", off_site: "11 May", .. }
}

test "sorted by cost, both plans' light repairs come before their whole ones" {
  tab = open_at(75)
  tab.click("Harsh")
  sort_by(tab, "Rework cost")
  var expected = List<(Text, Text)>()
  for (rows, days, cost) in [
    (2, "1 light", "£528"), (3, "1 light", "£540"), (8, "2", "£1,008"), (2, "2", "£1,020"),
  ] {
    expected.grow_by(rows, (days, cost))
  }

  expect repair_rows(tab).map(row => (row.days, row.cost)) == expected
}

test "a light repair takes one day where a whole one takes three" {
  tab = open_at(75)
  tab.type("Length", "14")
  expect courses(tab, :a) == List.filled_by(9, i => "{i + 3}")
  expect charges(tab, :a)
    == List<Text>.filled(3, "1 light, £536") + List<Text>.filled(6, "3, £1,496")
  expect card(tab, :a) is Card { days: "42", cost: "£21,852", off_site: "29 May", .. }
}

test "a light repair still takes a day where a whole one takes just one" {
  tab = open_at(75)
  tab.type("A mason repoints", "6")
  expect charges(tab, :a) == List<Text>.filled(3, "1 light, £528") + List<Text>.filled(4, "1, £528")
  expect card(tab, :a) is Card { days: "25", rework_days: "7 of rework", .. }
}

test "a light repair that's frosted part-way starts over as a whole one" {
  tab = open_at(75)
  tab.type("Crew", "1")
  tab.click("Leave repairs until 1 May")
  expect frosted_on(tab, "4 Nov", "2") == ["96%, 2 light, £528"]
  tab.type("Calendar", "120")
  expect tab.has_text(css(".plan-a .tonight"), "29 Nov: raking out and repointing")
  expect frosted_on(tab, "30 Nov", "2") == ["0%, 3, £768"]
  expect tab.has_text(css(".rake-out .counts"), "Plan A has 17 repairs")
  expect card(tab, :a) is Card { days: "88", cost: "£23,304", off_site: "16 May", .. }
}

test "a repair that's frosted part-way is never light, however cured" {
  set_time_limit(120s)
  tab = open_at(75)
  tab.click("Leave repairs until 1 May")
  set_dials(tab, [
    ("Crew", 1), ("Height", 2), ("Frost covers", 0), ("NHL 3.5 needs", 2), ("Working week", 1),
  ])

  for percent in [75, 100] {
    tab.type(dial, "{percent}")
    expect frosted_on(tab, "20 Mar", "2") == ["76%, 1, £288"]
    expect card(tab, :a) is Card { days: "15", cost: "£3,936", .. }
  }
}

test "a course that's frosted while it's part-built needs a whole repair, however cured" {
  set_time_limit(120s)
  tab = open_at(75)
  set_dials(tab, [
    ("Run of weather", 10), ("No work below", 10), ("Start date", 42), ("Crew", 1),
    ("Frost covers", 0),
  ])
  tab.type("Mortar", "nhl5")

  // Course 9 has 4 of its 12 m that night. More is laid on 12 Apr, and there's a frost on 21 Apr.
  expect courses(tab, :a) == ["8", "9"]
  expect frosted_on(tab, "15 Nov", "8") == ["91%, 2 light, £540"]
  expect frosted_on(tab, "15 Nov", "9") == ["78%, 4, £1,020"]
  expect card(tab, :a) is Card { days: "42", cost: "£10,920", off_site: "30 May", .. }
  tab.type(dial, "100")
  expect card(tab, :a) is Card { days: "44", cost: "£11,400", .. }
  expect tab.has_text(css("#estimates"), "A part-built course needs a whole repair, however cured.")
}

test "light repairs change the odds' days and costs, but not their years or deadlines" {
  set_time_limit(120s)
  tab = open_tab("/")
  await_odds(tab)
  tab.type(dial, "75")
  expect offers(tab, :a)[0].line() == "Start on 25 Aug | 5 frosted, 55 good | £9,372 | £5,428 less"
  expect odds_summary(tab, :a) is OddsSummary {
    average_cost: "£14,800",
    average_days: "28.0",
    highest_cost: "£22,314",
    dearest_year: "in harsh run 16",
    deadline: "25 Aug",
    ..,
  }

  expect odds_summary(tab, :b) is OddsSummary {
    average_cost: "£12,633",
    average_days: "22.9",
    highest_cost: "£19,608",
    dearest_year: "in harsh run 5",
    deadline: "7 Sep",
    ..,
  }

  expect tab.has_text(css(".decision.plan-a .reasons"), ": 41 frosted")
  expect tab.has_text(css(".decision.plan-b .reasons"), ": 27 frosted")
}
