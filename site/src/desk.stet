// What the mason has set, and what follows from it.
import ./model/comparison { Comparison, Scenario, Side }
import ./model/plan { Plan }

pub var scenario = Scenario {}

pub live compared = Comparison(@scenario)

pub fn change(make_change: pure fn(edit Scenario)) { make_change(edit @scenario) }

pub fn change_plan(side: Side, make_change: pure fn(edit Plan)) {
  change(it => make_change(edit it.plan(side)))
}
