import test_tabs { open_tab }
import ../reading { figures }

with test_tabs

test "a wall that the cold holds up is begun on the day of its first stone" {
  tab = open_tab("/")
  tab.click("Harsh")
  tab.type("Start date", "140")
  expect tab.attribute("Start date", "aria-valuetext") == "19 Dec"
  expect figures(tab, "a")[1] == "108 days too late"
  expect figures(tab, "a")[7] == "begun 9 Mar"
}

test "one that never gets a day warm enough to work on is not begun" {
  tab = open_tab("/")
  snaps = List.filled_by(13, i => "{39 + i}").join(",")
  tab.store(:local, "scenario", `{"a":{"start":273},"climate":{"snaps":[` + snaps + "]}}")
  tab.reload()
  tab.type("Cold snap", "20")
  expect figures(tab, "a")[6..] == ["After July", "not begun"]
}
