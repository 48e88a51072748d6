import test_tabs { css, open_tab }
import ../reading { card, states }

with test_tabs

test "the walls share a scale, and a course is drawn as far as it has been laid" {
  tab = open_tab("/")
  tab.type("Length", "24")

  // Four days at 8 m are a course and a third of plan A's wall, and two and two thirds of plan B's.
  tab.type("Calendar", "59")
  meter = tab.bounding_box(css(".plan-a .course:last-child .bed")).width / 24.0
  drawn = tab.bounding_boxes(css(".bed svg")).map(box => (box.width / meter).round())
  expect drawn == [8.0, 24.0, 8.0, 12.0, 12.0]
}

test "a half-repointed course glows, and is lost to the next frost if it's uncovered" {
  tab = open_tab("/")
  tab.click("Whole year")
  tab.type("Calendar", "273")
  expect states(tab, :a)[3..5] == ["0%, in repair", "rake out"]
  expect tab.texts(css(".plan-a .tender .course-number")) == ["4"]

  // The first week of May repoints two courses and a half.
  tab.type("Frost covers", "0")
  tab.type("Cold snap", "20")
  tab.click("Cold snap, 8 May to 14 May")
  tab.type("Calendar", "280")
  expect states(tab, :a)[3..7]
    == ["frosted tonight", "frosted tonight", "frosted tonight", "rake out"]

  // Nine courses were lost in autumn, at two days each, and now the first five days' repairs are.
  expect card(tab, :a).rework_days == "23 of rework"
}

test "the key says that its pink 7 is a course's number" {
  expect open_tab("/").texts(css(".wall-key li:has(.doomed)"))
    == ["A pink course number, such as 7, means that course is frosted at some time this year"]
}
