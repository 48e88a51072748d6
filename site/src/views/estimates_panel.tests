import test_tabs { css, open_tab }
import ../driving { set_dials }
import ../reading { Card, Offer, card, offers, repair_rows, states }

with test_tabs

test "every rule is labeled as an estimate, and the curing bars follow their dials" {
  tab = open_tab("/")
  expect tab.texts(css(".rule .badge")) == List.filled(5, "Estimate")
  tab.type("Curing stops at", "6")
  tab.type("Full speed from", "16")
  expect tab.texts(css(".worth li"))
    == ["0% 4 °C", "20% 8 °C", "60% 12 °C", "100% 16 °C", "100% 20 °C"]
}

test "a wall worked out by hand from the mason's own estimates" {
  tab = open_tab("/")

  // Each day of early August is now a whole curing day, and the crew lays one course a day.
  set_dials(tab, [
    ("Start date", 0), ("Height", 7), ("Full speed from", 10), ("A dry day is worth", 100),
    ("NHL 3.5 needs", 5), ("A mason lays", 6), ("Working week", 7), ("A mason repoints", 2),
    ("A mason costs", 100), ("A cover's length", 6), ("Using a cover", 3), ("Cold snap", 20),
  ])

  tab.type("Calendar", "6")
  expect states(tab, :a)
    == ["hard", "hard", "80% cured", "60% cured", "40% cured", "20% cured", "0% cured"]
  expect tab.attribute(css(".plan-a .course:first-child"), "style")?.contains("--glow: 100%")
    == true
  expect tab.attribute(css(".plan-a .course:nth-child(5)"), "style")?.contains("--glow: 40%")
    == true

  tab.click("Cold snap, 8 Aug to 14 Aug")
  tab.type("Calendar", "8")
  expect states(tab, :a)[1..]
    == ["hard", "rake out", "rake out", "40%, covered", "20%, covered", "0%, covered"]

  // Building is 7 × £200 + 84 × £4, covers are 7 × 6 × £3, and rework is 2 × (3 × £200 + 12 × £4).
  expect card(tab, :a) is Card {
    days: "13",
    rework_days: "6 of rework",
    cost: "£3,158",
    rework_cost: "£1,296 of rework",
    off_site: "6 May",
    ..,
  }

  expect tab.texts(css(".scoreboard .plan-a > *"))
    == ["A: last safe {card(tab, :a).last_safe}", "2 repairs, £3,158 in all"]
  tab.click("Leave repairs until 1 May")
  expect card(tab, :a) is Card {
    days: "13",
    rework_days: "6 of rework",
    cost: "£3,158",
    rework_cost: "£1,296 of rework",
    off_site: "20 Aug",
    ..,
  }
}

test "the temperature dials decide what counts as frost, cover weather and working weather" {
  tab = open_tab("/")

  // The night of 19 October is 3.8 °C, after a day of 8.6 °C, and 4 November's is −0.7 °C.
  tab.type("Cover up within", "4")
  expect tab.texts(css(".covers-used b")) == ["A: 6 of 6", "B: 12 of 12"]
  tab.type("No work below", "9")
  expect tab.has_text(css(".plan-a .tonight"), "too cold to work")
  tab.type("Calendar", "95")
  tab.type("Frost at or below", "-1")
  expect tab.has_text(css(".plan-a .tonight"), "No frost")
    and tab.count(css(".course.frosted")) == 0
}

test "restoring the estimates leaves the plans alone, and can be undone" {
  tab = open_tab("/")
  expect tab.is_disabled("Restore the estimates")
  tab.type("Lime putty needs", "50")
  tab.type("Crew", "5")
  tab.click("Restore the estimates")
  expect tab.value("Lime putty needs") == "35" and tab.value("Crew") == "5"
  tab.click("Undo")
  expect tab.value("Lime putty needs") == "50"
}

test "each mortar hardens by its own dial" {
  tab = open_tab("/")

  // The first course is finished on 2 August, and has collected five whole days by the 7th.
  set_dials(tab, [
    ("Start date", 0), ("Full speed from", 10), ("A dry day is worth", 100), ("Calendar", 6),
    ("NHL 5 needs", 10), ("NHL 3.5 needs", 20), ("NHL 2 needs", 25), ("Lime putty needs", 50),
  ])

  for (mortar, percent) in [("nhl5", 50), ("nhl35", 25), ("nhl2", 20), ("putty", 10)] {
    tab.type("Mortar", mortar)
    expect states(tab, :a)[0] == "{percent}% cured"
  }
}

test "a mortar's price is charged for building and rework, and is saved, restored and undone" {
  set_time_limit(120s)
  tab = open_tab("/")
  tab.type("NHL 3.5 costs", "10")
  tab.reload()
  expect card(tab, :a) is Card {
    days: "32",
    rework_days: "14 of rework",
    cost: "£18,372",
    rework_cost: "£7,560 of rework",
    ..,
  }

  expect repair_rows(tab).map(row => row.cost) == List.filled(7, "£1,080")
  expect offers(tab, :a).last() is some(Offer { label: "Wait until 1 May", cost: "£10,103", .. })
  expect card(tab, :b).cost == "£9,858"
  tab.click("Restore the estimates")
  expect card(tab, :a).cost == "£17,004"
  tab.click("Undo")
  expect card(tab, :a).cost == "£18,372"
}

test "each mortar is priced by its own dial, from £1 to £20, in both plans" {
  tab = open_tab("/")
  dials = Mortar.all.map(mortar => "{mortar.label} costs")
  expect dials.map(dial => tab.value(dial)) == ["5", "4", "4", "3"]
  for i, dial in dials {
    expect tab.attribute(dial, "min") == "1" and tab.attribute(dial, "max") == "20"
    tab.type(dial, ["20", "10", "7", "1"][i])
  }

  // The first day's work is £480 of wages and 8 m of mortar. Plan B keeps its NHL 5.
  tab.type("Calendar", "56")
  for (mortar, cost) in [("nhl5", 640), ("nhl35", 560), ("nhl2", 536), ("putty", 488)] {
    tab.type("Mortar", mortar)
    expect tab.texts(css(".costs b")) == ["A: £{cost}", "B: £640"]
  }
}
