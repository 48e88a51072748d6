// A dial stays where it is on the screen while she uses it, and while the odds follow.
import test_tabs { BoundingBox, BrowserTab, css, open_tab }
import ./reading { await_odds, bring_to, figures, open_touch_screen }

with test_tabs

fn expect_at(tab: BrowserTab, target: Str, place: BoundingBox) {
  now = tab.bounding_box(target)
  expect (now.y - place.y).abs() <= 2.0
  expect (now.x - place.x).abs() <= 2.0 and (now.width - place.width).abs() <= 2.0
}

// Presses one spot on the screen again and again, with a finger or the mouse.
fn press_in_place(tab: BrowserTab, button: Str, times: Int, is_finger: Bool) {
  await_odds(tab)
  place = tab.bounding_box(button)
  if not is_finger { tab.hover(button) }
  for _ in 0..times {
    if is_finger {
      tab.tap(button)
    } else {
      tab.pointer_down()
      tab.pointer_up()
    }

    expect_at(tab, button, place)
    await_odds(tab)
    expect_at(tab, button, place)
  }
}

test "two presses at one spot both raise the same estimate" {
  set_time_limit(120s)
  is_phone = each(false, true)
  tab = if is_phone { open_touch_screen(390, 844) } else { open_tab("/") }
  if not is_phone { tab.resize(1440, 900) }
  await_odds(tab)
  tab.click("All figures are estimates. See the rules")
  press_in_place(tab, "Full speed from: step up", 2, is_phone)
  expect tab.value("Full speed from") == "17" and tab.value("Curing stops at") == "4"
  expect ["a", "b"].map(side => figures(tab, side)[4]) == ["£18,054", "£12,186"]
  expect ["a", "b"].map(side => figures(tab, side)[0]) == ["11 Sep", "23 Sep"]
}

test "and six taps on a tablet all shorten the same mortar's days" {
  set_time_limit(240s)
  tab = open_touch_screen(820, 1180)
  await_odds(tab)
  bring_to(tab, "NHL 3.5 needs", 590.0)
  press_in_place(tab, "NHL 3.5 needs: step down", 6, true)
  expect tab.value("NHL 3.5 needs") == "8" and tab.value("Lime putty needs") == "35"
  expect figures(tab, "a")[2] == "20" and figures(tab, "a")[4] == "£10,428"
}
