import test_tabs { BrowserTab, becomes_true, css, in_row, open_tab }
import ../driving { open_long_walls, open_with }
import ../model/comparison { Scenario }
import ../model/plan { Plan }
import ../reading { Card, RepairRow, card, date, rake_out_list, repair_rows, states, verdict }

with test_tabs

test "each frosted course is listed, and its rework is in the plan's days and cost" {
  tab = open_tab("/")
  expect repair_rows(tab).map(row => row.course) == ["4", "5", "6", "7", "8", "9", "10"]

  // Two masons repoint 6 m a day, so a 12 m course is 2 × £480 of wages and 12 × £4 of mortar.
  expect repair_rows(tab).first() == RepairRow {
    plan: "Plan A",
    course: "4",
    night: "4 Nov",
    low: "−0.7 °C",
    cured: "96%",
    days: "2",
    cost: "£1,008",
  }

  expect card(tab, :a)
    is Card { days: "32", rework_days: "14 of rework", rework_cost: "£7,056 of rework", .. }

  tab.click(in_row("96%", "4 Nov"))
  expect date(tab) == "4 Nov" and states(tab, :a)[2..4] == ["hard", "frosted tonight"]
}

test "the list says so when there's nothing to rake out" {
  tab = open_tab("/")
  tab.type("Start date", "0")
  expect tab.has_text(css(".rake-out"), "Neither plan loses a course")
}

test "each course is listed under its own plan" {
  tab = open_tab("/")
  tab.click("Harsh")
  expect tab.texts(css(".verdict")) == ["Rake out courses 1–10", "Rake out courses 4–8"]
  expect repair_rows(tab, side: :b).map(row => row.course) == ["4", "5", "6", "7", "8"]
}

test "picking a night in spring widens the calendar to the whole year" {
  tab = open_tab("/")
  tab.click("Harsh")
  tab.type("Start date", "140")
  expect verdict(tab, :a) == "Rake out courses 1–8"
  expect card(tab, :a) is Card { days: "34", cost: "£17,583", off_site: "30 May", .. }
  expect tab.attribute("To January", "aria-pressed") == "true"

  tab.click("18 Mar")
  expect tab.attribute("Whole year", "aria-pressed") == "true" and date(tab) == "18 Mar"
  expect states(tab, :a)[..3] == ["frosted tonight", "2%, covered", "0%, covered"]
}

const more_follow = "More follow. Scroll down the list."

test "a long list says how many each plan has, and that more follow" {
  tab = open_long_walls()
  expect tab.texts(css(".rake-out .counts")) == ["Plan A has 7 repairs, and Plan B has 9 repairs."]
  expect tab.is_visible(more_follow)
}

fn has_rows_below(tab: BrowserTab) -> Bool {
  (frame, rows) = (tab.bounding_box(css(rake_out_list)), tab.bounding_box(css(".rake-out table")))
  rows.y + rows.height > frame.y + frame.height + 1.0
}

test "a list of any length, scrolled anywhere, says that more follow just when they do" {
  set_time_limit(180s)

  // These walls lose every course, so their heights set the list's length.
  doomed = Plan { length: 2, courses: 6, start: 80, mortar: :putty, stock: 0 }
  tab = open_with(Scenario { a: doomed, b: doomed })
  tab.resize(each(390, 1050), 800)
  for courses in [3, 4, 16, 8, 12, 2, 12] {
    tab.type("Height", "{courses}")
    expect tab.is_visible(more_follow) == has_rows_below(tab)
    for distance in [2000.0, -30.0, 2000.0] {
      tab.scroll_by(css(rake_out_list), 0.0, distance)
      expect has_rows_below(tab) == (courses > 3 and distance < 0.0)
      expect becomes_true(1s, () => tab.is_visible(more_follow) == has_rows_below(tab))
    }

    expect tab.texts(css(".rake-out .counts"))
      == ["Plan A has {courses} repairs, and Plan B has 6 repairs."]
  }
}
