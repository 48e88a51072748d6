import test_tabs { css, open_tab, role }
import ../reading { figures, states }

with test_tabs

test "size, crew, mortar and start all reach the figures" {
  tab = open_tab("/")
  other = figures(tab, :b)
  tab.type("Start date", "2")
  tab.type("Length", "10")
  tab.type("Height", "7")
  tab.type("Crew", "3")
  tab.type("Mortar", "nhl5")

  // 70 m at 12 m a day is six days, with a weekend after the fifth. That's 6 × £720 + 70 × £5.
  expect figures(tab, :a)[2..]
    == ["6", "0 of rework", "£4,670", "£0 of rework", "10 Aug", "begun 3 Aug"]
  expect states(tab, :a) == List.filled(7, "hard")
  expect tab.is_visible("10 m · NHL 5 · 3 masons · 6 covers")
  expect tab.is_visible("1.05 m, 7 courses")
  expect tab.is_visible("3 to a course, so enough for 2 courses.")
  expect figures(tab, :b) == other
}

test "the second tab edits plan B alone" {
  tab = open_tab("/")
  other = figures(tab, :a)
  tab.click(role(:tab, "Plan B"))
  expect tab.value("Frost covers") == "12"
  tab.click("Frost covers: step down")

  // Eleven covers no longer reach the fourth course from the top.
  expect tab.texts(css(".plan-b .verdict")) == ["Rake out course 9"]
  expect figures(tab, :a) == other
}

test "a step stops at the end of its slider" {
  tab = open_tab("/")
  tab.click("Crew: step down")
  expect tab.value("Crew") == "1" and tab.is_disabled("Crew: step down")
}

test "copied plans fare alike in any weather, and the copy can be undone" {
  tab = open_tab("/")
  tab.click("Copy Plan B here")
  expect tab.is_disabled("Copy Plan B here")
  ordinary = figures(tab, :a)
  tab.click("Harsh")
  harsh = figures(tab, :a)
  expect harsh == figures(tab, :b) and harsh != ordinary
  tab.type("Run of weather", "4")
  expect figures(tab, :a) == figures(tab, :b) and figures(tab, :a) != harsh

  tab.click("Undo")
  expect tab.value("Frost covers") == "6" and tab.value("Run of weather") == "4"
}
