import test_tabs { BrowserTab, css, open_tab, wait }
import ../driving { open_touch_screen }
import ../model/weather { Climate }
import ../reading { card, date, path, states }

with test_tabs

// What the chart with this class reads on the day on show.
fn readings(tab: BrowserTab, chart: Str) -> List<Text> { tab.texts(css(".{chart} b")) }

test "the calendar moves the walls and every chart's reading together" {
  tab = open_tab("/")

  // The first day's work is £480 of wages, and 8 m of mortar at £4 or £5.
  tab.type("Calendar", "56")
  expect date(tab) == "26 Sep" and states(tab, :a)[..2] == ["0% cured", "not laid"]
  expect readings(tab, "covers-used") == ["A: 0 of 6", "B: 0 of 12"]
  expect readings(tab, "costs") == ["A: £512", "B: £520"]

  tab.type("Calendar", "95")
  expect readings(tab, "nights") == ["−0.7 °C"]
  expect readings(tab, "covers-used") == ["A: 6 of 6", "B: 12 of 12"]
  expect tab.texts(css(".tonight .low")) == ["Frost, −0.7 °C", "Frost, −0.7 °C"]
  expect tab.texts(css(".plan-a .covers .cover")) == ["1", "2", "3", "4", "5", "6"]
}

test "the night chart draws the chosen season, with a bar on each frost" {
  tab = open_tab("/")
  tab.click("Harsh")
  year = Climate { season: :harsh }.year()[..182]
  points = List.filled_by(182, day => "{day}.5 {-year[day].low}")
  expect path(tab, ".nights .series") == "M{points.join("L")}"
  expect tab.count(css(".nights .frost")) == year.count(weather => weather.low <= 0)
}

test "each plan's lines are drawn from its own covers and costs" {
  tab = open_tab("/")
  expect path(tab, ".costs .plan-a .series").starts_with("M0 0H56V-512H57V-1024")
  expect path(tab, ".costs .plan-b .series").starts_with("M0 0H56V-520H57V-1040")
  expect path(tab, ".covers-used .plan-a .limit") == "M0 -6H182"

  cold = Climate {}.year().find_where(weather => weather.low <= 20) else 0
  expect path(tab, ".covers-used .plan-a .series").starts_with("M0 0H{cold}V-6H")
  expect path(tab, ".covers-used .plan-b .series").starts_with("M0 0H{cold}V-12H")
}

test "going back to the shorter span brings the cursor into it" {
  tab = open_tab("/")
  tab.click("Whole year")
  tab.type("Calendar", "363")
  expect date(tab) == "30 Jul" and states(tab, :a) == List.filled(12, "hard")
  expect readings(tab, "costs") == ["A: {card(tab, :a).cost}", "B: {card(tab, :b).cost}"]
  tab.click("To January")
  expect date(tab) == "29 Jan" and tab.value("Calendar") == "181"
}

test "playing moves a day at a time, until it's paused or the calendar is moved" {
  set_time_limit(120s)
  tab = open_tab("/")
  tab.click("Play")
  wait(400ms)
  tab.click("Pause")
  wait(1s)
  expect date(tab) == "22 Oct"

  tab.click("Play")
  tab.type("Calendar", "10")
  wait(1s)
  expect date(tab) == "11 Aug" and tab.is_visible("Play")
}

test "playing stops at the end, and then starts over" {
  tab = open_tab("/")
  tab.type("Calendar", "179")
  tab.click("Play")
  wait(2s)
  expect date(tab) == "29 Jan"
  tab.click("Play")
  expect date(tab) == "1 Aug"
}

test "dragging on the charts follows the pointer, stops at the edge, and ends when it's let go" {
  tab = open_tab("/")
  tab.resize(1440, 1100)
  charts = css(".scrubber")
  day = tab.bounding_box(charts).width / 182.0
  tab.point_at(charts, day * 31.5, 20.0)
  expect date(tab) == "19 Oct"
  tab.pointer_down()
  expect date(tab) == "1 Sep"
  expect (tab.bounding_box(css(".needle")).x - tab.bounding_box(charts).x - day * 31.5).abs() < 1.0
  tab.point_at(charts, -40.0, 20.0)
  expect date(tab) == "1 Aug"
  tab.pointer_up()
  tab.point_at(charts, day * 61.5, 20.0)
  expect date(tab) == "1 Aug"
}

test "a touch that the browser takes over doesn't leave the cursor held" {
  tab = open_touch_screen(1440, 1100)
  tab.finger_down(css(".scrubber"), 2.0, 20.0)
  tab.cancel_touch()
  tab.point_at(css(".scrubber"), 300.0, 20.0)
  expect date(tab) == "19 Oct"
}

test "the charts' lines meet their axes where they should" {
  tab = open_tab("/")

  // At two covers to a course, all ten come into use.
  tab.type("A cover's length", "6")
  tab.type("Frost covers", "10")
  stock = tab.bounding_box(css(".covers-used .plan-a .series"))
  ten = tab.bounding_box(css(".covers-used .tick", text: "10"))
  expect (stock.y - ten.y).abs() < 2.0

  tab.type("Calendar", "92")
  november = tab.bounding_box(css(".ruler .month", text: "Nov"))
  half_day = tab.bounding_box(css(".scrubber")).width / 364.0
  expect (tab.bounding_box(css(".needle")).x - november.x - half_day).abs() < 1.0

  tab.type("Frost at or below", "-2")
  expect path(tab, ".nights .limit") == "M0 20H182"
}

test "the night chart keeps a scale under a deep cold snap" {
  tab = open_tab("/")
  tab.type("Cold snap", "20")
  tab.click("Snap this week")
  expect tab.texts(css(".nights .tick")) == ["−10 °C", "0 °C", "10 °C"]
}

test "the day's mean, dampness and curing follow the calendar, the snaps and the estimates" {
  tab = open_tab("/")
  curing = css(".nights .curing small")
  expect date(tab) == "19 Oct"
  expect tab.texts(curing) == ["Mean 8.6 °C, dry", "Gives 29% of a curing day"]
  tab.type("Calendar", "80")
  expect tab.texts(curing) == ["Mean 9.7 °C, damp", "Gives 51% of a curing day"]
  tab.click("Snap this week")
  expect tab.texts(curing) == ["Mean 1.7 °C, damp", "Gives 0% of a curing day"]

  // 1.7 °C is 11% of the way from 0 °C to 15 °C.
  tab.type("Curing stops at", "0")
  expect tab.texts(curing) == ["Mean 1.7 °C, damp", "Gives 11% of a curing day"]
}

test "the day's mean and curing aren't cut off on a phone, and keep clear of the chart's scale" {
  tab = open_tab("/")
  tab.type("Full speed from", "10")
  tab.type("A dry day is worth", "100")
  tab.type("Calendar", "0")
  expect tab.is_visible("Gives 100% of a curing day")
  for width in [360, 701, 1366] {
    tab.resize(width, 800)
    expect not tab.overflows_horizontally(css(".nights .legend"))
    marks = tab.bounding_boxes(css(".nights .tick span"))
    for words in tab.bounding_boxes(css(".curing small")) {
      expect not marks.any(mark => mark.overlaps(words))
    }
  }
}
