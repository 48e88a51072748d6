import ./comparison { Scenario, Side }
import ./weather { Climate }

fn forecasts(scenario: Scenario) -> List<Forecast> {
  Side.all.map(side => Forecast(scenario.prospect(side)))
}

fn Forecast.date(self, risk: Risk) -> Text { calendar.label(@deadline(risk) else return "None") }

test "the deadline moves with her risk" {
  both = forecasts(Scenario {})
  expect both.map(it => it.date(6)) == ["25 Aug", "7 Sep"]
  expect both.map(it => it.date(0)) == ["22 Aug", "1 Sep"]
  expect both[1].date(27) == "26 Sep" and both[1].date(26) == "25 Sep"
  expect both.map(it => it.earlier_too_risky(6)) == [0, 0]
}

test "a snap falls on all sixty years" {
  both = forecasts(Scenario { climate: Climate { snaps: [8] } })
  expect both.map(it => it.odds.count(:frosted)) == [44, 30]
  expect both.map(it => it.date(6)) == ["10 Aug", "22 Aug"]
}

test "an early snap leaves the deadline, and spoils days before it" {
  forecast = Forecast(Scenario { climate: Climate { snaps: [1], snap_depth: 15 } }.prospect(:a))
  expect forecast.date(6) == "25 Aug" and forecast.earlier_too_risky(6) == 5
}

test "there may be no deadline, and then no day is earlier than it" {
  forecast = Forecast(Scenario { a: Plan { mortar: :putty } }.prospect(:a))
  expect forecast.deadline(6) is none and forecast.earlier_too_risky(6) == 0
}
