import test_tabs { becomes_true, css, open_tab }
import ./driving { await_odds, open_with }

with test_tabs

// Every dial of plan A and of the estimates differs from what an offer would put there. Plan B
// already waits for spring, so only plan A is offered that.
const own_settings = Scenario {
  a: Plan { length: 9, courses: 5, start: 20, crew: 3, stock: 8 },
  b: Plan { start: 273 },
  estimates: Estimates {
    stall: 5,
    ideal: 16,
    dry_share: 80,
    nhl5_days: 8,
    nhl35_days: 13,
    nhl2_days: 20,
    putty_days: 30,
    frost: 1,
    cover_margin: 3,
    cover_length: 5,
    coldest_work: 4,
    work_week: 6,
    laying_pace: 5,
    repair_pace: 4,
    light_repair_from: 80,
    wage: 200,
    cover_price: 2,
    nhl5_price: 9,
    nhl35_price: 8,
    nhl2_price: 7,
    putty_price: 6,
  },
}

test "undoing a new start keeps the length that she has set since" {
  set_time_limit(120s)
  tab = open_tab("/")
  await_odds(tab)
  tab.click("Start on 25 Aug")
  tab.type("Length", "20")
  tab.click("Undo")
  expect tab.value("Start date") == "56" and tab.value("Length") == "20"
}

test "any Undo puts back what it changed, and keeps each dial that either tab has turned since" {
  set_time_limit(240s)
  offer = each("Wait until 1 May", "Copy Plan B here", "Restore the estimates")
  half = each(0, 1)
  tab = open_with(own_settings)
  dials = tab.texts(css(".dial .name"))
  var expected = dials.map(dial => tab.value(dial))
  if offer == "Wait until 1 May" { await_odds(tab) }
  turner = if half == 0 { tab } else { open_tab("/") }
  tab.click(offer)
  for i in half..dials.size by 2 {
    expected[i] = tab.attribute(dials[i], "min") else panic("{dials[i]} has no min")
    turner.type(dials[i], expected[i])
  }

  tab.click("Undo")
  expect dials.map(dial => tab.value(dial)) == expected
}

test "starting over leaves nothing to undo" {
  tab = open_tab("/")
  tab.type("Length", "20")
  tab.type("A mason costs", "300")
  tab.click(each("Copy Plan B here", "Restore the estimates"))
  expect tab.is_visible("Undo")
  tab.click("Start over")
  tab.click("Reset everything")
  expect becomes_true(1s, () => not tab.is_visible("Undo"))
}
