import test_tabs { open_tab, role }
import ../reading { Card, card, states, verdict }

with test_tabs

test "size, crew, mortar and start all reach the figures" {
  tab = open_tab("/")
  other = card(tab, :b)
  tab.type("Start date", "2")
  tab.type("Length", "10")
  tab.type("Height", "7")
  tab.type("Crew", "3")
  tab.type("Mortar", "nhl5")

  // 70 m at 12 m a day is six days, with a weekend after the fifth. That's 6 × £720 + 70 × £5.
  expect card(tab, :a) is Card {
    days: "6",
    rework_days: "0 of rework",
    cost: "£4,670",
    rework_cost: "£0 of rework",
    off_site: "10 Aug",
    begun: "begun 3 Aug",
    ..,
  }

  expect states(tab, :a) == List.filled(7, "hard")
  expect tab.is_visible("10 m · NHL 5 · 3 masons · 6 covers")
  expect tab.is_visible("1.05 m, 7 courses")
  expect tab.is_visible("3 to a course, so enough for 2 courses.")
  expect card(tab, :b) == other
}

test "the second tab edits plan B alone" {
  tab = open_tab("/")
  other = card(tab, :a)
  tab.click(role(:tab, "Plan B"))
  expect tab.value("Frost covers") == "12"
  tab.click("Frost covers: step down")

  // Eleven covers no longer reach the fourth course from the top.
  expect verdict(tab, :b) == "Rake out course 9"
  expect card(tab, :a) == other
}

test "a step stops at the end of its slider" {
  tab = open_tab("/")
  tab.click("Crew: step down")
  expect tab.value("Crew") == "1" and tab.is_disabled("Crew: step down")
}

test "copied plans fare alike in any weather, and the copy can be undone" {
  tab = open_tab("/")
  tab.click("Copy Plan B here")
  expect tab.is_disabled("Copy Plan B here")
  ordinary = card(tab, :a)
  tab.click("Harsh")
  harsh = card(tab, :a)
  expect harsh == card(tab, :b) and harsh != ordinary
  tab.type("Run of weather", "4")
  expect card(tab, :a) == card(tab, :b) and card(tab, :a) != harsh

  tab.click("Undo")
  expect tab.value("Frost covers") == "6" and tab.value("Run of weather") == "4"
}
