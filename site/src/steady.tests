// A dial stays where it is on the screen while she uses it, and while the odds follow.
import test_tabs { BoundingBox, BrowserTab, css, open_tab }
import ./driving { await_odds, bring_to, open_touch_screen, open_with }
import ./model/comparison { Scenario, Side }
import ./model/plan { Plan }
import ./reading { Card, card }

with test_tabs

fn expect_at(tab: BrowserTab, target: Str, place: BoundingBox) {
  now = tab.bounding_box(target)
  expect (now.y - place.y).abs() <= 2.0
  expect (now.x - place.x).abs() <= 2.0 and (now.width - place.width).abs() <= 2.0
}

// Presses one spot on the screen again and again, with a finger or the mouse.
fn press_in_place(tab: BrowserTab, button: Str, times: Int, is_finger: Bool) {
  await_odds(tab)
  place = tab.bounding_box(button)
  if not is_finger { tab.hover(button) }
  for _ in 0..times {
    if is_finger {
      tab.tap(button)
    } else {
      tab.pointer_down()
      tab.pointer_up()
    }

    expect_at(tab, button, place)
    await_odds(tab)
    expect_at(tab, button, place)
  }
}

test "two presses at one spot both raise the same estimate" {
  set_time_limit(120s)
  is_phone = each(false, true)
  tab = if is_phone { open_touch_screen(390, 844) } else { open_tab("/") }
  if not is_phone { tab.resize(1440, 900) }
  await_odds(tab)
  tab.click("All figures are estimates. See the rules")
  press_in_place(tab, "Full speed from: step up", 2, is_phone)
  expect tab.value("Full speed from") == "17" and tab.value("Curing stops at") == "4"
  expect Side.all.map(side => card(tab, side).cost) == ["£18,054", "£12,186"]
  expect Side.all.map(side => card(tab, side).last_safe) == ["11 Sep", "23 Sep"]
}

test "six taps at one spot on a tablet all shorten the same mortar's days" {
  set_time_limit(240s)
  tab = open_touch_screen(820, 1180)
  await_odds(tab)
  bring_to(tab, "NHL 3.5 needs", 590.0)
  press_in_place(tab, "NHL 3.5 needs: step down", 6, true)
  expect tab.value("NHL 3.5 needs") == "8" and tab.value("Lime putty needs") == "35"
  expect card(tab, :a) is Card { days: "20", cost: "£10,428", .. }
}

test "no dial moves as it's turned to either end and back, in any layout" {
  set_time_limit(300s)
  tab = open_tab("/")
  tab.resize(each(390, 820, 1440), 900)
  await_odds(tab)
  for dial in tab.texts(css(".dial .name")) {
    bring_to(tab, dial, 400.0)
    place = tab.bounding_box(dial)
    for setting in [
      tab.attribute(dial, "min") else "",
      tab.attribute(dial, "max") else "",
      tab.value(dial),
    ] {
      tab.type(dial, setting)
      expect_at(tab, dial, place)
    }
  }
}

test "the calendar stays still when the day's work takes a second line on the cards above it" {
  set_time_limit(120s)
  tab = open_tab("/")
  tab.resize(590, 1100)
  tab.click("Whole year")
  tab.scroll_by("Calendar", 0.0, -9000.0)
  (place, walls) = (tab.bounding_box("Calendar"), tab.bounding_box(css("#walls")))
  tab.type("Calendar", "273")
  expect tab.bounding_box(css("#walls")).height > walls.height + 10.0
  expect_at(tab, "Calendar", place)
}

// Its cost is a floor, which makes its card and the scoreboard taller than a shorter wall's.
const late = Plan { length: 30, crew: 1, courses: 8, start: 273, stock: 120 }

// Each is a window's size, how far the page is scrolled from the dial, and the dial.
const tight_spots: List<(Int, Int, F64, Text)> = [
  // The page is at its top, so it can't scroll up when the cards shrink.
  (820, 1500, -9000.0, "Length"),
  // The settings' own box is at its end, and so is the page.
  (1366, 650, 9000.0, "Length"),
  // The whole page is in sight, so it can't scroll at all.
  (1920, 4400, 0.0, "A mason lays"),
]

test "a dial stays still where there's no room to scroll, at once and when the odds arrive" {
  set_time_limit(300s)
  (width, height, scrolled, dial) = tight_spots[each(0..tight_spots.size)]
  tab = open_with(Scenario { a: late })
  tab.resize(width, height)
  await_odds(tab)
  for _ in 0..2 { tab.scroll_by(dial, 0.0, scrolled) }
  place = tab.bounding_box(dial)
  for setting in ["2", "12", tab.value(dial)] {
    tab.type(dial, setting)
    expect_at(tab, dial, place)
    await_odds(tab)
    expect_at(tab, dial, place)
  }
}

test "the odds don't pull the page after a dial that she has scrolled away from" {
  set_time_limit(120s)
  tab = open_tab("/")
  await_odds(tab)
  tab.type("NHL 3.5 needs", "1")
  tab.scroll_by("NHL 3.5 needs", 0.0, -9000.0)
  place = tab.bounding_box(css("#walls"))
  expect tab.count(css(".working")) > 0
  await_odds(tab)
  expect_at(tab, css("#walls"), place)
}
