import ./comparison { Scenario }
import ./plan { Plan }

test "the dial changes what the sixty years cost, but not their kinds or any start's bad years" {
  set_time_limit(120s)
  var scenario = Scenario { a: Plan { start: 56, crew: 1, repairs_at_once: each(false, true) } }
  whole = Forecast(scenario.prospect(:a))
  scenario.estimates.light_repair_from = each(50, 90)
  light = Forecast(scenario.prospect(:a))
  expect light.odds.average().pounds != whole.odds.average().pounds
  expect light.odds.trials.map(it => it.kind) == whole.odds.trials.map(it => it.kind)
  expect light.bad_by_start == whole.bad_by_start
}
