// A finger that scrolls the page changes nothing, and one that drags sideways does.
import test_tabs { BrowserTab, css }
import ./reading { bring_to, date, figures, open_touch_screen }

with test_tabs

const charts = ".scrubber"

// Puts a finger on the target, `across` of the way along it, and moves it to each offset in turn.
// Returns how far the page has scrolled.
fn swipe(tab: BrowserTab, target: Str, across: F64, path: [(F64, F64)]) -> F64 {
  bring_to(tab, target, 420.0)
  (box, page) = (tab.bounding_box(target), tab.bounding_box(css(".desk")))
  (x, y) = (box.width * across, min(box.height / 2.0, 20.0))
  tab.finger_down(target, x, y)
  for (right, down) in path { tab.finger_move(target, x + right, y + down) }
  tab.finger_up()
  page.y - tab.bounding_box(css(".desk")).y
}

// How far along its track the knob of "Start date" is at 26 September.
const knob = 0.225

test "a swipe up from a dial's track, its knob or the charts only scrolls" {
  set_time_limit(120s)
  tab = open_touch_screen(390, 844)
  tab.type("A mason costs", "180")
  expect swipe(tab, "A mason costs", 0.87, [(0.0, -250.0)]) > 200.0
  expect tab.value("A mason costs") == "180" and figures(tab, "a")[4] == "£13,164"
  tab.reload()
  expect tab.value("A mason costs") == "180" and figures(tab, "a")[4] == "£13,164"

  expect swipe(tab, "Start date", knob, [(6.0, -250.0)]) > 200.0
  expect tab.attribute("Start date", "aria-valuetext") == "26 Sep"
  expect swipe(tab, css(charts), 0.8, [(0.0, -250.0)]) > 200.0
  expect date(tab) == "19 Oct"
}

test "a sideways drag turns a dial, and takes the day on show across the charts" {
  set_time_limit(120s)
  tab = open_touch_screen(390, 844)
  expect swipe(tab, "Start date", knob, [(60.0, 0.0)]).abs() < 60.0
  start = tab.value("Start date")
  expect 115 <= (start.to_int() else 0) <= 130
  tab.reload()
  expect tab.value("Start date") == start

  day = tab.bounding_box(css(charts)).width / 182.0
  tab.finger_down(css(charts), day * 100.5, 20.0)
  tab.finger_move(css(charts), day * 31.5, 20.0)
  expect date(tab) == "1 Sep"
  tab.finger_move(css(charts), day * 92.5, 40.0)
  expect date(tab) == "1 Nov"
  tab.finger_up()
  expect date(tab) == "1 Nov"
}

// Straight, at the flattest slope that still scrolls, after a sideways wobble, and turning sideways
// once the page is moving.
const scrolls: List<List<(F64, F64)>> = [
  [(0.0, 90.0)],
  [(-60.0, 60.0)],
  [(13.0, 0.0), (13.0, 90.0)],
  [(0.0, 40.0), (-90.0, 50.0)],
]

test "no scroll changes a setting or the day, whichever slider or chart it begins on" {
  set_time_limit(300s)
  tab = open_touch_screen(390, 844)
  names = tab.texts(css(".dial .name")) + ["Calendar"]
  expect names.size == tab.count(css("input[type=range]"))
  before = names.map(name => tab.value(name))
  for i, target in names + [css(charts)] {
    // The dials are all alike, so they take turns with the paths.
    paths = if i >= names.size - 2 { scrolls } else { [scrolls[i % scrolls.size]] }
    for path in paths { expect swipe(tab, target, 0.6, path) < -10.0 }
    expect tab.stored(:local, "scenario") is none and date(tab) == "19 Oct"
  }

  expect names.map(name => tab.value(name)) == before
}
