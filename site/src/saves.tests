// Settings that touch every part of the page, as she sets them and as they're saved.
import test_tabs { BrowserTab, open_tab }
import ./driving { open_with_save, set_dials }
import ./reading { Card, OddsSummary, Offer, card, odds_summary, offers, repair_rows }

with test_tabs

// The page saved exactly this. It has to go on opening, so don't update it to suit a change.
const saved = `{"a":{"length":20,"courses":12,"start":20,"crew":1,"mortar":"nhl2","stock":10,`
  + `"repairs_at_once":true},`
  + `"b":{"length":12,"courses":12,"start":56,"crew":2,"mortar":"nhl5","stock":12,`
  + `"repairs_at_once":false},`
  + `"climate":{"season":"harsh","pattern":7,"snaps":[11],"snap_depth":12},`
  + `"estimates":{"stall":4,"ideal":15,"dry_share":70,"nhl5_days":9,"nhl35_days":14,"nhl2_days":21,`
  + `"putty_days":35,"frost":0,"cover_margin":2,"cover_length":4,"coldest_work":5,"work_week":5,`
  + `"laying_pace":4,"repair_pace":3,"light_repair_from":60,"wage":240,"cover_price":1,`
  + `"nhl5_price":5,"nhl35_price":4,"nhl2_price":4,"putty_price":3},`
  + `"risk":10}`

fn expect_figures(tab: BrowserTab) {
  repairs = repair_rows(tab, side: :a)
  expect repairs.size == 9 and repairs.count(row => row.days.ends_with("light")) == 2
  expect card(tab, :a)
    is Card { days: "at least 115", cost: "at least £31,050", off_site: "6 Jul", .. }
  expect card(tab, :b) is Card { days: "34", cost: "£19,644", .. }
  expect offers(tab, :a).map(Offer.line) == ["Wait until 1 May | 60 not hard | at least £15,366"]
  expect odds_summary(tab, :a) is OddsSummary {
    average_cost: "at least £35,217",
    average_days: "at least 132.5",
    highest_cost: "at least £42,210",
    dearest_year: "in mild run 7",
    deadline: "None",
    ..,
  }
}

test "a long wall that's repaired through a harsh winter has only floors, and is saved" {
  set_time_limit(120s)
  tab = open_tab("/")
  tab.click("Harsh")
  set_dials(tab, [("Run of weather", 7), ("Cold snap", 12)])
  tab.click("Snap this week")
  set_dials(tab, [
    ("A light repair from", 60), ("Bad years I can stand", 10), ("Length", 20), ("Start date", 20),
    ("Crew", 1), ("Frost covers", 10),
  ])
  tab.type("Mortar", "nhl2")
  tab.click("Leave repairs until 1 May")
  expect_figures(tab)
  expect tab.stored(:local, "scenario") == saved
}

test "a save of that long wall in its harsh winter opens with the same figures" {
  set_time_limit(120s)
  tab = open_with_save(saved)
  expect_figures(tab)
  expect tab.value("Bad years I can stand") == "10"
}
