// Both tables keep all their columns in sight, from 1,000 px up, and the rake-out list does on a
// phone too.
import test_tabs { BrowserTab, becomes_true, css }
import ./driving { open_long_walls, open_with }
import ./model/calendar
import ./model/comparison { Comparison, Scenario }
import ./model/estimates { Estimates }
import ./model/plan { Plan }
import ./model/weather { Climate }
import ./reading { rake_out_list, repair_rows }

with test_tabs

fn expect_columns_in_sight(tab: BrowserTab) {
  expect not tab.overflows_horizontally(css("html"))
  for panel in [".seasons", ".rake-out"] {
    frame = tab.bounding_box(css(panel))
    headers = tab.bounding_boxes(css("{panel} th"))
    expect headers.size == 7 and headers.all(it => it.x + it.width <= frame.x + frame.width)
    expect not tab.overflows_horizontally(css("{panel} :is(div:has(table), th, th *, td)"))
  }
}

test "both tables' days and costs are in sight in a window just wide enough for two columns" {
  tab = open_long_walls()
  tab.resize(each(1000, 1050, 1100), 800)
  expect_columns_in_sight(tab)
}

// The largest wall at the highest prices, which is repointed and lost again all winter.
const dearest = Scenario {
  a: Plan { length: 30, courses: 16, start: 60, crew: 6, stock: 0, repairs_at_once: true },
  b: Plan { length: 30, courses: 16, start: 60, crew: 1, stock: 0, repairs_at_once: true },
  climate: Climate { season: :harsh, snaps: [11, 51], snap_depth: 20 },
  estimates: Estimates {
    nhl35_days: 60,
    frost: 3,
    coldest_work: 0,
    work_week: 7,
    laying_pace: 12,
    repair_pace: 1,
    wage: 500,
    nhl35_price: 20,
  },
}

test "from 1,000 px up, every column of both tables is in sight, with short figures or the longest" {
  set_time_limit(180s)
  tab = open_with(each(Scenario {}, dearest))
  for width in List.filled_by(17, i => 1000 + i * 25) + [1600, 1920, 2560] {
    tab.resize(width, 800)
    expect_columns_in_sight(tab)
  }
}

test "on a phone or a tablet, all of each repair is in sight without scrolling sideways" {
  set_time_limit(180s)
  var scenario = each(Scenario {}, dearest)
  scenario.estimates.light_repair_from = 50
  tab = open_with(scenario)
  for width in [360, 390, 768, 769] {
    tab.resize(width, 800)
    frame = tab.bounding_box(css(".rake-out"))
    cells = tab.bounding_boxes(css(".rake-out tr:has(.plan-tag) td"))
    expect cells.size >= 7 * 4 and cells.size % 7 == 0
    expect cells.all(it => it.x >= frame.x and it.x + it.width <= frame.x + frame.width)
    expect not tab.overflows_horizontally(css("html, {rake_out_list}, .rake-out td"))
  }
}

test "the last repair of a very long list can be reached on a phone" {
  set_time_limit(120s)
  tab = open_with(dearest)
  tab.resize(390, 800)
  last = Comparison(dearest).of(:b).diary.frostings().last() else panic("nothing is frosted")
  tab.scroll_by(css(rake_out_list), 0.0, 100_000.0)
  expect becomes_true(1s, () => tab.is_visible("That's the end of the list."))
  row = repair_rows(tab).last() else panic("the list is empty")
  expect row.plan == "Plan B" and row.course == "{last.course + 1}"
  expect row.night == calendar.label(last.day)
}
