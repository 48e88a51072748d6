// What the mason has set, and what follows from it.
import storage
import widgets/dialog
import widgets/toasts
import ./model/comparison { Comparison, Scenario, Side }
import ./model/estimates { Estimates }
import ./model/plan { Plan }
import ./model/prospect { number_of }
import ./model/undo
import ./model/weather { Season }

live saved = storage.slot("scenario", Scenario {})

pub live scenario = @saved.value
pub live seasons = Season.all.map(season => Comparison(@scenario.in_season(season)))
pub live compared = @seasons[Int(@scenario.climate.season)]
pub live year_on_show = number_of(@scenario.climate.season, @scenario.climate.pattern)

pub fn change(make_change: pure fn(edit Scenario)) { @saved.change(make_change) }

pub fn change_plan(side: Side, make_change: pure fn(edit Plan)) {
  change(it => make_change(edit it.plan(side)))
}

pub action replace_plan(side: Side, plan: Plan, notice: Text) {
  overlap if running

  before = copy @scenario.plan(side)
  change(it => it.plan(side) = plan)
  if await toasts.show_with_button(notice, "Undo") {
    change(it => it.plan(side) = undo.in_plan(it.plan(side), before, plan))
  }
}

pub action restore_estimates() {
  overlap if running

  before = copy @scenario.estimates
  change(it => it.estimates = Estimates {})
  if await toasts.show_with_button("The estimates have been restored.", "Undo") {
    change(it => it.estimates = undo.in_estimates(it.estimates, before, Estimates {}))
  }
}

pub action start_over() {
  skip if running

  detail = "Both plans, the weather, your risk and the estimates go back to how they began."
  if await dialog.confirm(
    "Start over?",
    detail: detail,
    accept: "Reset everything",
    is_destructive: true,
  ) {
    replace_plan.stop()
    restore_estimates.stop()
    @saved.set(Scenario {})
  }
}
