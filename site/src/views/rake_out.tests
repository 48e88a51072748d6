import test_tabs { css, in_row, open_tab }
import ../reading { date, figures, open_long_walls, states }

with test_tabs

test "each frosted course is listed, and its rework is in the plan's days and cost" {
  tab = open_tab("/")
  expect tab.texts(css(".rake-out td:nth-child(2)")) == ["4", "5", "6", "7", "8", "9", "10"]

  // Two masons repoint 6 m a day, so a 12 m course is 2 × £480 of wages and 12 × £4 of mortar.
  expect tab.texts(css(".rake-out td"))[..7]
    == ["Plan A", "4", "4 Nov", "−0.7 °C", "96%", "2", "£1,008"]
  expect figures(tab, "a")[2..4] == ["32", "14 of rework"]
  expect figures(tab, "a")[5] == "£7,056 of rework"

  tab.click(in_row("96%", "4 Nov"))
  expect date(tab) == "4 Nov" and states(tab, "a")[2..4] == ["hard", "frosted tonight"]
}

test "the list says so when there's nothing to rake out" {
  tab = open_tab("/")
  tab.type("Start date", "0")
  expect tab.has_text(css(".rake-out"), "Neither plan loses a course")
}

test "each course is listed under its own plan" {
  tab = open_tab("/")
  tab.click("Harsh")
  expect tab.texts(css(".verdict")) == ["Rake out courses 1–10", "Rake out courses 4–8"]
  expect tab.texts(css(".rake-out tr:has(.plan-b) td:nth-child(2)")) == ["4", "5", "6", "7", "8"]
}

const more_follow = "More follow. Scroll down the list."

test "a long list says how many each plan has, and that more follow" {
  tab = open_long_walls()
  expect tab.texts(css(".rake-out .counts")) == ["Plan A has 7 repairs, and Plan B has 9 repairs."]
  expect tab.is_visible(more_follow)
}
