import test_tabs { css, open_tab }
import ../reading { Card, SeasonRow, card, season_rows, verdict }

with test_tabs

// Part of a plan's strip of starting days, in the ordinary season's row.
fn ordinary_strip(side: Side, part: Str) -> Text {
  row = ".seasons tbody tr:nth-child({Int(Season.ordinary) * 2 + Int(side) + 1})"
  css("{row} .{part}")
}

test "each row agrees with the plan's card in that season" {
  tab = open_tab("/")
  tab.click("Snap this week")
  rows = season_rows(tab)
  var from_cards = List<SeasonRow>()
  for season in Season.all {
    tab.click(season.label)
    for side in Side.all {
      shown = card(tab, side)
      from_cards.push(SeasonRow {
        season: season.label,
        plan: side.label,
        last_safe: shown.last_safe,
        repairs: "{tab.count(css(".plan-card.plan-{side.name} .doomed"))}",
        days: shown.days,
        cost: shown.cost,
      })
    }
  }

  expect rows == from_cards
}

test "starting on the last safe day loses nothing, and a day later loses a course" {
  tab = open_tab("/")
  expect card(tab, :a) is Card { last_safe: "14 Sep", margin: "12 days too late", .. }
  expect tab.attribute(ordinary_strip(:a, "safe"), "width") == "45"

  tab.type("Start date", "44")
  expect verdict(tab, :a) == "No frost damage"
  expect tab.attribute(ordinary_strip(:a, "start"), "x") == "44"
  expect tab.attribute(ordinary_strip(:b, "start"), "x") == "56"
  tab.click("Start date: step up")
  expect tab.has_text(css(".plan-a .verdict"), "Rake out")
}
