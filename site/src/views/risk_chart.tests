import test_tabs { css, open_tab }
import ../driving { await_odds, open_with }
import ../model/comparison { Scenario, Side }
import ../model/plan { Plan }
import ../reading { path }

with test_tabs

fn line(side: Side, name: Str) -> Text { ".plan-{side.name} .risk-chart path.{name}" }

test "each chart has its own plan's bad years, her risk, her start and the deadline" {
  set_time_limit(120s)
  tab = open_tab("/")
  tab.type("Start date", "32")
  await_odds(tab)
  for side in Side.all {
    expect path(tab, line(side, "series"))
      == plot.steps(Forecast(Scenario {}.prospect(side)).bad_by_start)
  }

  names = ["risk", "start", "deadline"]
  expect names.map(name => path(tab, line(:a, name))) == ["M0 -6H153", "M32.5 0V-60", "M24.5 0V-60"]
  expect tab.texts(css(".plan-a .risk-chart li"))
    == ["Your risk, 6", "Your start, 2 Sep", "Deadline, 25 Aug"]
  tab.type("Bad years I can stand", "27")
  expect names.map(name => path(tab, line(:b, name)))
    == ["M0 -27H153", "M56.5 0V-60", "M56.5 0V-60"]
}

test "a chart says when her start is past its end, and marks no deadline if there's none" {
  set_time_limit(120s)
  tab = open_with(Scenario { a: Plan { length: 17, crew: 1, start: 153 }, b: Plan { start: 152 } })
  await_odds(tab)
  expect tab.texts(css(".plan-a .risk-chart li"))
    == ["Your risk, 6", "Your start, 1 Jan, is past the chart's end →"]
  expect tab.count(css(".plan-a .risk-chart path:is(.start, .deadline)")) == 0
  expect path(tab, line(:b, "start")) == "M152.5 0V-60"
}
