// A finger that scrolls the page changes nothing, and one that drags sideways does.
import test_tabs { BrowserTab, css }
import ./driving { bring_to, open_touch_screen }
import ./reading { card, date }

with test_tabs

const charts = ".scrubber"

// Puts a finger on the target, `across` of the way along it, and moves it to each offset in turn.
// Returns how far the page has scrolled.
//
// Chromium scrolls to where it guesses the finger to be, by its speed. On a busy machine that can
// fall short by half of the last stretch, so a path has to go well past the scroll that's expected.
fn swipe(tab: BrowserTab, target: Str, across: F64, path: [(F64, F64)]) -> F64 {
  bring_to(tab, target, 420.0)
  box = tab.bounding_box(target)

  // On a whole pixel, so that rounding can't tip a diagonal toward sideways.
  x = (box.x + box.width * across).round() - box.x
  y = (box.y + min(box.height / 2.0, 20.0)).round() - box.y
  tab.finger_down(target, x, y)
  (page, landed) = (tab.bounding_box(css(".desk")), tab.bounding_box(target))
  for (right, down) in path {
    // The offsets are on the screen, but the target moves with the page.
    carried = tab.bounding_box(target).y - landed.y
    tab.finger_move(target, x + right, y + down - carried)
  }

  tab.finger_up()
  page.y - tab.bounding_box(css(".desk")).y
}

// How far along its track the knob of "Start date" is at 26 September.
const knob = 0.225

test "a swipe up from a dial's track, its knob or the charts only scrolls" {
  set_time_limit(120s)
  tab = open_touch_screen(390, 844)
  tab.type("A mason costs", "180")
  expect swipe(tab, "A mason costs", 0.87, [(0.0, -200.0), (0.0, -290.0)]) > 200.0
  expect tab.value("A mason costs") == "180" and card(tab, :a).cost == "£13,164"
  tab.reload()
  expect tab.value("A mason costs") == "180" and card(tab, :a).cost == "£13,164"

  expect swipe(tab, "Start date", knob, [(6.0, -200.0), (6.0, -290.0)]) > 200.0
  expect tab.attribute("Start date", "aria-valuetext") == "26 Sep"
  expect swipe(tab, css(charts), 0.8, [(0.0, -200.0), (0.0, -290.0)]) > 200.0
  expect date(tab) == "19 Oct"
}

test "a sideways drag turns a dial, and takes the day on show across the charts" {
  set_time_limit(120s)
  tab = open_touch_screen(390, 844)
  expect swipe(tab, "Start date", knob, [(60.0, 0.0)]).abs() < 60.0
  start = tab.value("Start date")
  expect 115 <= (start.to_int() else 0) <= 130
  tab.reload()
  expect tab.value("Start date") == start

  day = tab.bounding_box(css(charts)).width / 182.0
  tab.finger_down(css(charts), day * 100.5, 20.0)
  tab.finger_move(css(charts), day * 31.5, 20.0)
  expect date(tab) == "1 Sep"
  tab.finger_move(css(charts), day * 92.5, 40.0)
  expect date(tab) == "1 Nov"
  tab.finger_up()
  expect date(tab) == "1 Nov"
}

test "a tap on a dial's track or a nudge of its knob changes nothing, and a drag goes to its end" {
  set_time_limit(120s)
  tab = open_touch_screen(390, 844)
  knob_at_12_m = 10.0 / 28.0
  _ = swipe(tab, "Length", 0.95, [])
  _ = swipe(tab, "Length", knob_at_12_m, [(12.0, 0.0)])
  expect tab.attribute("Length", "aria-valuetext") == "12 m" and tab.value("Length") == "12"
  expect tab.stored(:local, "scenario") is none
  _ = swipe(tab, "Length", knob_at_12_m, [(200.0, 0.0)])
  expect tab.attribute("Length", "aria-valuetext") == "30 m"
}

test "a tap on the calendar's track changes nothing, and a drag goes to its end" {
  set_time_limit(120s)
  tab = open_touch_screen(390, 844)
  _ = swipe(tab, "Calendar", 0.95, [])
  expect date(tab) == "19 Oct"
  _ = swipe(tab, "Calendar", 79.0 / 181.0, [(-170.0, 0.0)])
  expect date(tab) == "1 Aug"
}

// Straight, at the flattest slope that still scrolls, after a sideways wobble, and turning sideways
// once the page is moving. Each goes as far down as the screen allows from the last dial.
const scrolls: List<List<(F64, F64)>> = [
  [(0.0, 32.0), (0.0, 60.0)],
  [(-32.0, 32.0), (-60.0, 60.0)],
  [(7.0, 0.0), (7.0, 32.0), (7.0, 60.0)],
  [(0.0, 24.0), (-90.0, 42.0), (-90.0, 60.0)],
]

test "no scroll changes a setting or the day, whichever slider or chart it begins on" {
  set_time_limit(300s)
  tab = open_touch_screen(390, 844)
  names = tab.texts(css(".dial .name")) + ["Calendar"]
  expect names.size == tab.count(css("input[type=range]"))
  before = names.map(name => tab.value(name))
  for i, target in names + [css(charts)] {
    // The dials are all alike, so they take turns with the paths.
    paths = if i >= names.size - 2 { scrolls } else { [scrolls[i % scrolls.size]] }
    for path in paths { expect swipe(tab, target, 0.6, path) < -10.0 }
    expect tab.stored(:local, "scenario") is none and date(tab) == "19 Oct"
  }

  expect names.map(name => tab.value(name)) == before
}

test "after a scroll, the keyboard, the mouse and taps all still work" {
  set_time_limit(120s)
  tab = open_touch_screen(390, 844)
  expect swipe(tab, "Crew", 0.6, [(0.0, -90.0)]) > 10.0
  tab.press_in("Crew", "right")
  expect tab.value("Crew") == "3"
  tab.tap("Crew: step up")
  expect tab.value("Crew") == "4"
  tab.point_at("Crew", 3.0, 8.0)
  tab.pointer_down()
  tab.pointer_up()
  expect tab.value("Crew") == "1"

  _ = swipe(tab, css(charts), 31.5 / 182.0, [])
  expect date(tab) == "1 Sep"
}
