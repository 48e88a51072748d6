import test_tabs { css, open_tab }
import ../reading { card, verdict }

with test_tabs

test "a snap hits both plans, and a second press lifts it" {
  tab = open_tab("/")
  before = card(tab, :b)
  tab.type("Cold snap", "20")

  // By 3 October, five days at 8 m have laid three 12 m courses and begun the fourth. Plan A's
  // covers reach the top two of those, and plan B's reach them all.
  tab.click("Cold snap, 3 Oct to 9 Oct")
  tab.type("Calendar", "63")
  expect tab.texts(css(".plan-a .frosted .course-number")) == ["2", "1"]
  expect tab.count(css(".plan-b .course.frosted")) == 0
  expect tab.texts(css(".covers-used b")) == ["A: 6 of 6", "B: 12 of 12"]
  expect tab.count(css(".tonight span", text: "3 Oct: too cold to work")) == 2

  tab.click("Cold snap, 3 Oct to 9 Oct")
  expect tab.count(css(".course.frosted")) == 0 and card(tab, :b) == before
}

test "a snap can be dropped on the cursor's week, and all of them cleared" {
  tab = open_tab("/")
  expect tab.texts(css(".nights b")) == ["3.8 °C"]
  tab.click("Snap this week")
  expect tab.texts(css(".nights b")) == ["−4.2 °C"] and tab.is_visible("Lift this snap")
  expect tab.attribute("Cold snap, 17 Oct to 23 Oct", "aria-pressed") == "true"

  tab.click("Whole year")
  tab.click("Cold snap, 24 Jul to 30 Jul")
  tab.click("Clear 2 snaps")
  expect tab.texts(css(".nights b")) == ["3.8 °C"] and tab.is_disabled("No snaps")
}

test "a fifth snap, in May, can spoil a wall that waited for spring" {
  tab = open_tab("/")
  tab.type("Start date", "273")
  tab.type("Cold snap", "20")
  tab.click("Whole year")
  for week in ["1 Aug to 7 Aug", "3 Oct to 9 Oct", "2 Jan to 8 Jan", "24 Apr to 30 Apr"] {
    tab.click("Cold snap, {week}")
  }

  expect verdict(tab, :a) == "No frost damage"

  // The first week's work reaches the fourth course, and the covers reach the top two.
  tab.click("Cold snap, 8 May to 14 May")
  expect verdict(tab, :a) == "Rake out courses 1–2"
  expect tab.texts(css(".plan-a .wall .doomed")) == ["2", "1"]
  expect tab.count(css(`.weeks [aria-pressed="true"]`)) == 5
}
