import test_tabs { css, open_tab, role }
import ../driving { open_with }
import ../model/comparison { Scenario }
import ../model/weather { Climate }
import ../reading { Card, card }

with test_tabs

test "a wall that the cold holds up is begun on the day of its first stone" {
  tab = open_tab("/")
  tab.click("Harsh")
  tab.type("Start date", "140")
  expect tab.attribute("Start date", "aria-valuetext") == "19 Dec"
  expect card(tab, :a).margin == "108 days too late"
  expect card(tab, :a).begun == "begun 9 Mar"
}

test "a wall that never gets a day warm enough to work on is not begun" {
  climate = Climate { snaps: List.filled_by(13, i => 39 + i), snap_depth: 20 }
  tab = open_with(Scenario { a: Plan { start: calendar.may_day }, climate })
  expect card(tab, :a) is Card { off_site: "After July", begun: "not begun", .. }
}

test "whatever the start, a card's wall is begun on the day that its ground course gets stone" {
  set_time_limit(120s)
  tab = open_tab("/")
  tab.click(each("Mild", "Ordinary", "Harsh"))
  tab.click("Cold snap, 26 Sep to 2 Oct")
  for start in 21..=calendar.may_day by 21 {
    tab.type("Start date", "{start}")
    for side in Side.all {
      bare = tab.attribute(css(".lane.plan-{side.name} .unlaid:first-of-type"), "width")
      day = bare?.to_int() else panic("the ground course is never bare")
      expect card(tab, side).begun == "begun {calendar.label(day)}"
    }
  }
}

test "a card says how many days before its last safe start aren't safe, if there are any" {
  tab = open_tab("/")
  expect tab.count(css(".earlier")) == 0
  tab.click(role(:tab, "Plan B"))
  tab.type("Frost covers", "27")
  tab.click("Mild")
  tab.type("Run of weather", "7")
  expect card(tab, :b) is Card { last_safe: "15 Nov", margin: "22 days to spare", .. }
  expect tab.texts(css(".plan-b .earlier")) == ["13 earlier days aren't safe"]

  // They're counted from 1 August, wherever the plan itself starts.
  tab.type("Start date", "273")
  expect tab.texts(css(".plan-b .earlier")) == ["13 earlier days aren't safe"]
}

test "having no safe start isn't in the plan's color, on its card or in the scoreboard" {
  tab = open_with(Scenario { a: Plan { length: 30, courses: 16, crew: 1 } })
  expect card(tab, :a).last_safe == "None" and card(tab, :b).last_safe != "None"
  for (side, color) in [(Side.a, "frosted"), (Side.b, "plan")] {
    for place in [
      ".plan-{side.name} .figures div:first-child dt + dd",
      ".scoreboard .plan-{side.name} b",
    ] {
      expect tab.attribute(css(place), "style") == "color: var(--{color});"
    }
  }
}

test "both cards name the year that they're for" {
  tab = open_tab("/")
  expect tab.texts(css(".plan-card .year")) == List.filled(2, "In ordinary run 1:")
  tab.click("Harsh")
  expect tab.texts(css(".plan-card .year")) == List.filled(2, "In harsh run 1:")
  tab.type("Run of weather", "20")
  expect tab.texts(css(".plan-card .year")) == List.filled(2, "In harsh run 20:")
}
