// The odds and the advice take too long to work out as a dial turns, so they follow from a worker.
import worker
import ./desk
import ./model/advice { Advice }
import ./model/comparison { Side }
import ./model/forecast { Forecast }
import ./steady

// Stopping a job ends its worker, so none is begun while a dial is still on the move.
const settling_time = 150ms

var forecasts = Map<Side, Forecast>()
var advised = Map<Side, Advice>()

// The last one to be worked out, which may be for settings that she has changed since.
pub fn latest(side: Side) -> Forecast? { @forecasts.get(side) }

pub fn current(side: Side) -> Forecast? {
  forecast = try latest(side)
  if forecast.prospect == desk.scenario.prospect(side) { forecast } else { none }
}

pub fn latest_advice(side: Side) -> Advice? { @advised.get(side) }

pub fn is_advice_current(side: Side) -> Bool {
  given = latest_advice(side) else return false
  given.forecast.prospect == desk.scenario.prospect(side) and given.risk == desk.scenario.risk
}

// This draws nothing. It keeps one plan's forecast and advice up to date. If no worker can be
// loaded, as when the signal has gone, the page pauses to do the work itself.
pub view Forecaster(side: Side) {
  live prospect = desk.scenario.prospect(side)
  live risk = desk.scenario.risk
  live ready = current(side)

  task work_out_odds {
    restart on @prospect

    asked = copy @prospect
    await sleep(settling_time)
    forecast = await worker.run(() => Forecast(asked)) else Forecast(asked)
    steady.hold_dial()
    @forecasts[side] = forecast
  }

  task work_out_advice {
    restart on @ready, @risk

    (forecast, limit) = (copy @ready else return, @risk)
    await sleep(settling_time)
    given = await worker.run(() => Advice(forecast, limit)) else Advice(forecast, limit)
    steady.hold_dial()
    @advised[side] = given
  }
}
