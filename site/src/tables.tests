// Both tables keep all their columns in sight, from 1,000 px up.
import test_tabs { BrowserTab, css }
import ./reading { open_long_walls }

with test_tabs

fn expect_columns_in_sight(tab: BrowserTab) {
  expect not tab.overflows_horizontally(css("html"))
  for panel in [".seasons", ".rake-out"] {
    frame = tab.bounding_box(css(panel))
    headers = tab.bounding_boxes(css("{panel} th"))
    expect headers.size == 7 and headers.all(it => it.x + it.width <= frame.x + frame.width)
    expect not tab.overflows_horizontally(css("{panel} :is(div:has(table), th, th *, td)"))
  }
}

test "the days and the cost are in sight in a window that's just wide enough for two columns" {
  tab = open_long_walls()
  tab.resize(each(1000, 1050, 1100), 800)
  expect_columns_in_sight(tab)
}
