import test_tabs { css, open_tab }

with test_tabs

test "the walls share a scale, and a course is drawn as far as it has been laid" {
  tab = open_tab("/")
  tab.type("Length", "24")

  // Four days at 8 m are a course and a third of plan A's wall, and two and two thirds of plan B's.
  tab.type("Calendar", "59")
  meter = tab.bounding_box(css(".plan-a .course:last-child .bed")).width / 24.0
  drawn = tab.bounding_boxes(css(".bed svg")).map(box => (box.width / meter).round())
  expect drawn == [8.0, 24.0, 8.0, 12.0, 12.0]
}
