import test_tabs { css, open_tab }
import ../reading { Card, card, verdict }

with test_tabs

fn row(number: Int) -> Text { ".seasons tbody tr:nth-child({number})" }

test "each row agrees with the plan's card in that season" {
  tab = open_tab("/")
  tab.click("Snap this week")
  rows = List.filled_by(6, i => tab.texts(css("{row(i + 1)} td")))
  for i, season in Season.all {
    tab.click(season.label)
    for j, side in Side.all {
      (cells, shown) = (rows[i * 2 + j], card(tab, side))
      repairs = tab.count(css(".plan-card.plan-{side.name} .doomed"))
      expect cells[0] == season.label and cells[1] == side.label
      expect cells[3..] == [shown.last_safe, "{repairs}", shown.days, shown.cost]
    }
  }
}

test "starting on the last safe day loses nothing, and a day later loses a course" {
  tab = open_tab("/")
  expect card(tab, :a) is Card { last_safe: "14 Sep", margin: "12 days too late", .. }
  expect tab.attribute(css("{row(3)} .safe"), "width") == "45"

  tab.type("Start date", "44")
  expect verdict(tab, :a) == "No frost damage"
  expect tab.attribute(css("{row(3)} .start"), "x") == "44"
  expect tab.attribute(css("{row(4)} .start"), "x") == "56"
  tab.click("Start date: step up")
  expect tab.has_text(css(".plan-a .verdict"), "Rake out")
}
