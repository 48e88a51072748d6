import test_tabs { BrowserTab, css, open_tab, role, wait }
import ../driving { await_odds, open_with, open_with_save }
import ../model/comparison { Scenario }
import ../model/plan { Plan }
import ../reading { OddsSummary, odds_summary }

with test_tabs

test "the page opens on each plan's averages and highest cost, over years that it says are made up" {
  set_time_limit(120s)
  tab = open_tab("/")
  await_odds(tab)
  expect tab.has_text(css(".odds"), "They're made up, and they count equally.")
  expect odds_summary(tab, :a) is OddsSummary {
    average_cost: "£15,312",
    average_days: "29.0",
    highest_cost: "£22,314",
    dearest_year: "in harsh run 16",
    ..,
  }

  expect odds_summary(tab, :b) is OddsSummary {
    average_cost: "£12,983",
    average_days: "23.7",
    highest_cost: "£19,680",
    dearest_year: "in harsh run 13",
    ..,
  }
}

test "a floor in any year makes both costs read at least" {
  set_time_limit(120s)
  tab = open_tab("/")
  tab.type("Mortar", "putty")
  tab.type("Start date", "10")
  await_odds(tab)
  expect odds_summary(tab, :a) is OddsSummary {
    average_cost: "at least £12,649",
    highest_cost: "at least £21,048",
    dearest_year: "in harsh run 16",
    ..,
  }
}

test "odds that are still to follow say so, for just the plans that have changed" {
  set_time_limit(120s)
  tab = open_tab("/")
  expect tab.texts(css(".odds .working")) == List.filled(2, "Working out the odds…")
  await_odds(tab)
  tab.click(role(:tab, "Plan B"))
  tab.type("Crew", "3")
  expect tab.count(css(".odds .plan-b :is(.working, .outdated)")) == 2
  expect tab.count(css(".odds .plan-a :is(.working, .outdated)")) == 0
  await_odds(tab)
  expect odds_summary(tab, :b).average_cost == "£13,665" and tab.count(css(".outdated")) == 0

  tab.type("A mason costs", "250")
  expect tab.count(css(".odds .working")) == 2
}

test "a change overtakes the odds that were being worked out, even from another tab" {
  set_time_limit(120s)
  tab = open_tab("/")
  turner = if each(true, false) { tab } else { open_tab("/") }
  turner.type("Start date", "40")
  wait(155ms)
  expect tab.count(css(".odds .plan-a .working")) == 1
  turner.type("Start date", "32")
  await_odds(tab)
  expect odds_summary(tab, :a).average_cost == "£10,651"
}

const risk_dial = "Bad years I can stand"

fn deadlines(tab: BrowserTab) -> List<Text> {
  Side.all.map(side => odds_summary(tab, side).deadline)
}

test "her risk is saved, and moves both deadlines" {
  set_time_limit(120s)
  tab = open_tab("/")
  await_odds(tab)
  expect tab.attribute(risk_dial, "aria-valuetext") == "6 of 60"
  expect tab.attribute(risk_dial, "min") == "0" and tab.attribute(risk_dial, "max") == "30"
  expect deadlines(tab) == ["25 Aug", "7 Sep"]
  tab.type(risk_dial, "27")
  tab.reload()
  await_odds(tab)
  expect tab.value(risk_dial) == "27" and odds_summary(tab, :b).deadline == "26 Sep"
  tab.type(risk_dial, "0")
  expect deadlines(tab) == ["22 Aug", "1 Sep"]
}

test "an older save opens at a risk of 6, to which only starting over goes back" {
  tab = open_with_save(`{"a":{"crew":5},"estimates":{"wage":300}}`)
  expect tab.value(risk_dial) == "6" and tab.value("Crew") == "5"
  tab.type(risk_dial, "11")
  tab.click("Restore the estimates")
  expect tab.value(risk_dial) == "11" and tab.value("A mason costs") == "240"
  tab.click("Start over")
  tab.click("Reset everything")
  expect tab.value(risk_dial) == "6"
}

test "snaps reach the odds, and the earlier days that exceed her risk are counted" {
  set_time_limit(120s)
  tab = open_tab("/")
  tab.click("Cold snap, 26 Sep to 2 Oct")
  await_odds(tab)
  expect tab.texts(css(".kinds li:first-child b")) == ["44 frosted", "30 frosted"]
  expect deadlines(tab) == ["10 Aug", "22 Aug"] and tab.count(css(".too-risky")) == 0

  tab.click("Clear 1 snap")
  tab.click("Cold snap, 8 Aug to 14 Aug")
  tab.type("Cold snap", "15")
  await_odds(tab)
  expect odds_summary(tab, :a).deadline == "25 Aug"
  expect tab.texts(css(".plan-a .too-risky")) == ["5 earlier days exceed your risk"]
}

test "having no deadline isn't in the plan's color" {
  set_time_limit(120s)
  tab = open_with(Scenario { a: Plan { length: 17, crew: 1, start: 273 } })
  await_odds(tab)
  expect odds_summary(tab, :a) is OddsSummary {
    average_cost: "at least £13,061",
    highest_cost: "at least £13,086",
    dearest_year: "in harsh run 9",
    deadline: "None",
    deadline_note: "no start is within your risk",
    ..,
  }

  expect tab.count(css(".plan-a .too-risky")) == 0
  expect tab.attribute(css(".plan-a .deadline dt + dd"), "style") == "color: var(--frosted);"
  expect tab.attribute(css(".plan-b .deadline dt + dd"), "style") == "color: var(--plan);"
}

test "the odds and the advice fit a phone, a tablet and a laptop" {
  set_time_limit(120s)
  tab = open_with(Scenario { a: Plan { start: 10, mortar: :putty }, b: Plan { start: 32 } })
  await_odds(tab)
  for width in [360, 480, 768, 1000, 1220, 1440] {
    tab.resize(width, 800)
    expect not tab.overflows_horizontally(css("html, .odds, .summary dd, .decision"))
    expect tab.bounding_boxes(css("button.mark")).all(mark => mark.width >= 14.0)
  }
}

test "the panels of odds and advice keep their heights while they're outdated" {
  set_time_limit(120s)
  tab = open_tab("/")
  tab.resize(390, 800)
  await_odds(tab)
  panels = css(".odds, .decision")
  heights = tab.bounding_boxes(panels).map(panel => panel.height.round())
  tab.type("A mason costs", "300")
  expect tab.count(css(".odds .working")) == 2
  expect tab.bounding_boxes(panels).map(panel => panel.height.round()) == heights
}
