// The odds and the advice take too long to work out as a dial turns, so they follow from a worker.
import worker
import ./desk
import ./model/advice { Advice }
import ./model/comparison { Side }
import ./model/forecast { Forecast }

// Stopping a job ends its worker, so none is begun while a dial is still on the move.
const settling_time = 150ms

// The odds and then the advice may each wait this long for a worker, and are due within 15 seconds.
const loading_time = 3s

// All that arrives late for one plan. Add any new result here, where steady.stet watches for it.
pub data Results { forecast: Forecast? = none, advice: Advice? = none }

pub var results = Map<Side, Results>()

// The last one to be worked out, which may be for settings that she has changed since.
pub fn latest(side: Side) -> Forecast? { @results.get(side)?.forecast }

pub fn current(side: Side) -> Forecast? {
  forecast = try latest(side)
  if forecast.prospect == desk.scenario.prospect(side) { forecast } else { none }
}

pub fn latest_advice(side: Side) -> Advice? { @results.get(side)?.advice }

pub fn is_advice_current(side: Side) -> Bool {
  given = latest_advice(side) else return false
  given.forecast.prospect == desk.scenario.prospect(side) and given.risk == desk.scenario.risk
}

// If no worker can be loaded in time, as on a weak signal, the page pauses to do the work itself.
// Only the loading is timed, so that a long job on a slow phone still leaves the dials free.
fn work_out<R: Owned + Copy>(job: pure fn() -> R uses nothing) -> R {
  var loaded = await race(
    () => await worker.keep(() => true),
    () => {
      await sleep(loading_time)
      none
    },
  ) else return job()
  await loaded.run(_ => job())
}

// This draws nothing. It keeps one plan's forecast and advice up to date.
pub view Forecaster(side: Side) {
  live prospect = desk.scenario.prospect(side)
  live risk = desk.scenario.risk
  live ready = current(side)

  task work_out_odds {
    restart on @prospect

    asked = copy @prospect
    await sleep(settling_time)
    forecast = await work_out(() => Forecast(asked))
    @results.get_or_insert(side, Results {}).forecast = forecast
  }

  task work_out_advice {
    restart on @ready, @risk

    (forecast, limit) = (copy @ready else return, @risk)
    await sleep(settling_time)
    given = await work_out(() => Advice(forecast, limit))
    @results.get_or_insert(side, Results {}).advice = given
  }
}
