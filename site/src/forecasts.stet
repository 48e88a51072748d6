// The odds take too long to work out as a dial turns, so they follow later, from a worker.
import worker
import ./desk
import ./model/comparison { Side }
import ./model/forecast { Forecast }

// Stopping a job ends its worker, so none is begun while a dial is still on the move.
const settling_time = 150ms

var forecasts = Map<Side, Forecast>()

// The last one to be worked out, which may be for settings that she has changed since.
pub fn latest(side: Side) -> Forecast? { @forecasts.get(side) }

pub fn current(side: Side) -> Forecast? {
  forecast = try latest(side)
  if forecast.prospect == desk.scenario.prospect(side) { forecast } else { none }
}

// This draws nothing. It keeps one plan's forecast up to date.
pub view Forecaster(side: Side) {
  live prospect = desk.scenario.prospect(side)

  task work_out_odds {
    restart on @prospect

    await sleep(settling_time)
    asked = copy @prospect

    // If no worker can be loaded, as when the signal has gone, a pause is better than no odds.
    forecast = await worker.run(() => Forecast(asked)) else Forecast(asked)
    @forecasts[side] = forecast
  }
}
