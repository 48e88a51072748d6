// Both tables keep all their columns in sight, from 1,000 px up.
import test_tabs { BrowserTab, css }
import ./model/comparison { Scenario }
import ./model/estimates { Estimates }
import ./model/plan { Plan }
import ./model/weather { Climate }
import ./reading { open_long_walls, open_with }

with test_tabs

fn expect_columns_in_sight(tab: BrowserTab) {
  expect not tab.overflows_horizontally(css("html"))
  for panel in [".seasons", ".rake-out"] {
    frame = tab.bounding_box(css(panel))
    headers = tab.bounding_boxes(css("{panel} th"))
    expect headers.size == 7 and headers.all(it => it.x + it.width <= frame.x + frame.width)
    expect not tab.overflows_horizontally(css("{panel} :is(div:has(table), th, th *, td)"))
  }
}

test "the days and the cost are in sight in a window that's just wide enough for two columns" {
  tab = open_long_walls()
  tab.resize(each(1000, 1050, 1100), 800)
  expect_columns_in_sight(tab)
}

// The largest wall at the highest prices, which is repointed and lost again all winter.
const dearest = Scenario {
  a: Plan { length: 30, courses: 16, start: 60, crew: 6, stock: 0, repairs_at_once: true },
  b: Plan { length: 30, courses: 16, start: 60, crew: 1, stock: 0, repairs_at_once: true },
  climate: Climate { season: :harsh, snaps: [11, 51], snap_depth: 20 },
  estimates: Estimates {
    nhl35_days: 60,
    frost: 3,
    coldest_work: 0,
    work_week: 7,
    laying_pace: 12,
    repair_pace: 1,
    wage: 500,
    nhl35_price: 20,
  },
}

test "so is all of every column at any greater width, with short figures or the longest" {
  set_time_limit(180s)
  tab = open_with(each(Scenario {}, dearest))
  for width in List.filled_by(17, i => 1000 + i * 25) + [1600, 1920, 2560] {
    tab.resize(width, 800)
    expect_columns_in_sight(tab)
  }
}
