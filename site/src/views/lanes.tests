import test_tabs { css, open_tab }

with test_tabs

test "a lane counts its own wall's courses on the chosen day" {
  tab = open_tab("/")
  tab.type("Calendar", "95")
  expect tab.texts(css(".lane small")) == ["2 tender, 3 hard, 7 frosted", "4 tender, 8 hard"]
  tab.type("Calendar", "55")
  expect tab.texts(css(".lane small")) == ["Not begun", "Not begun"]
}

test "a lane draws the frosted courses, and the days of laying and rework" {
  tab = open_tab("/")

  // Course 4 is the ninth from the top, and is frosted from 4 November until its repair on 1 May.
  expect tab.count(css(`.lane.plan-a .frosted[x="95"]`)) == 7
  expect tab.attribute(css(`.lane.plan-a .frosted[y="8"]`), "width") == "178"

  // Eighteen days of laying are three weeks and three days, and fourteen of rework two and four.
  expect tab.count(css(`.lane.plan-a .laying[width="5"]`)) == 3
  expect tab.attribute(css(`.lane.plan-a .laying[width="3"]`), "x") == "77"
  expect tab.attribute(css(`.lane.plan-a .repairing[width="4"]`), "x") == "287"
  expect tab.count(css(".lane.plan-b .repairing")) == 0
}
