import test_tabs { becomes_true, css, open_tab }
import ./driving { await_odds, open_with_save }
import ./reading { Card, answer, card, date, odds_summary, reasons, states, verdict }

with test_tabs

test "the page opens on two plans, only one of which survives the first frost" {
  tab = open_tab("/")
  tab.type("Calendar", "95")
  expect tab.texts(css(".plan-a .state")).has("frosted tonight")
  expect verdict(tab, :b) == "No frost damage"
  tab.type("Calendar", "0")
  expect tab.texts(css(".state")) == List.filled(24, "not laid")
}

test "the example in README.md runs as shown" {
  set_time_limit(120s)
  tab = open_tab("/")
  expect verdict(tab, :a) == "Rake out courses 4–10" and verdict(tab, :b) == "No frost damage"
  expect card(tab, :a) is Card { days: "32", cost: "£17,004", .. }
  expect card(tab, :b) is Card { days: "18", cost: "£9,858", .. }

  tab.type("Calendar", "95")
  expect date(tab) == "4 Nov" and states(tab, :a).count(state => state == "frosted tonight") == 7

  tab.click("Harsh")
  expect verdict(tab, :b) == "Rake out courses 4–8"

  expect reasons(tab, :a).contains(": 41 frosted") and reasons(tab, :b).contains(": 27 frosted")
  expect tab.value("Bad years I can stand") == "6"
  expect answer(tab, :a) == "Not like this." and answer(tab, :b) == "It's a gamble."

  tab.click("Start on 25 Aug")
  expect answer(tab, :a) == "Take it on." and reasons(tab, :a).contains(": 5 frosted")
  expect odds_summary(tab, :a).average_cost == "£9,436"
}

test "plans, weather and estimates outlast a reload, until she starts over" {
  set_time_limit(120s)
  tab = open_tab("/")
  opening = card(tab, :a)
  tab.type("Crew", "4")
  tab.type("A mason costs", "300")
  tab.click("Snap this week")
  changed = card(tab, :a)
  tab.reload()
  tab.click("Start over")
  tab.press("escape")
  expect card(tab, :a) == changed and changed != opening

  tab.click("Start over")
  tab.click("Reset everything")
  expect card(tab, :a) == opening
}

test "two tabs keep each other's changes" {
  (first, second) = (open_tab("/"), open_tab("/"))
  first.type("Crew", "4")
  second.type("Length", "20")
  expect becomes_true(2s, () => first.value("Length") == "20" and second.value("Crew") == "4")
}

test "a saved plan that's out of range is set aside" {
  tab = open_with_save(`{"a":{"crew":5}}`)
  expect tab.value("Crew") == "5"
  tab.store(:local, "scenario", `{"a":{"crew":0}}`)
  tab.reload()
  expect tab.value("Crew") == "2"
}

test "settings that were saved before mortar had price dials still open, at the old prices" {
  plan = `{"length":12,"courses":12,"start":273,"crew":2,"mortar":"putty","stock":40,`
    + `"repairs_at_once":false}`
  climate = `{"season":"mild","pattern":1,"snaps":[3],"snap_depth":8}`
  estimates = `{"stall":4,"ideal":15,"dry_share":70,"nhl5_days":9,"nhl35_days":14,"nhl2_days":21,`
    + `"putty_days":30,"frost":0,"cover_margin":2,"cover_length":4,"coldest_work":5,`
    + `"work_week":5,"laying_pace":4,"repair_pace":3,"wage":300,"cover_price":1}`
  saved =
    `{"a":` + plan + `,"b":` + plan + `,"climate":` + climate + `,"estimates":` + estimates + "}"
  tab = open_with_save(saved)

  // The wall is 18 × £600 + 144 × £3.
  expect card(tab, :a).cost == "£11,232" and tab.value("Lime putty needs") == "30"
}

test "the model still works when nothing can be saved" {
  tab = open_tab("/")
  tab.set_storage_full(true)
  tab.type("Start date", "0")
  tab.type("Crew", "4")
  expect card(tab, :a).days == "9"
}

test "the page fits a phone, a tablet and a small laptop" {
  tab = open_tab("/")
  tab.resize(each(360, 768, 1024), 800)
  tab.click("Whole year")
  expect not tab.overflows_horizontally(css("html"))
}

test "every dial can go to its end" {
  set_time_limit(120s)
  limit = each("min", "max")
  tab = open_tab("/")
  for dial in tab.texts(css(".dial .name")) {
    end = tab.attribute(dial, limit) else panic("{dial} has no {limit}")
    tab.type(dial, end)
    expect tab.value(dial) == end
  }

  // At the least, 4 m at 1 m a day. At the most, 480 m at 72 m a day, which isn't hard by 30 July.
  expect card(tab, :a).days == (if limit == "min" { "4" } else { "at least 7" })
}

test "random use breaks nothing" {
  set_time_limit(480s)
  tab = open_tab("/")
  await_odds(tab)
  tab.run_random_steps(80)
}
