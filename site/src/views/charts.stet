// The charts of night temperature, covers in use and cost, each beside its reading for the day.
import ../cursor
import ../desk
import ../model/bill
import ../model/comparison { Side }
import ../model/curing
import ../model/entry { Entry }
import ../words
import ./plot { Scale }

pub view NightChart() {
  live estimates = desk.scenario.estimates
  live lows = desk.compared.year[..cursor.days_shown].map(weather => weather.low)
  live frost = @estimates.frost * 10
  live scale = Scale(@lows + [@frost - 20])
  live today = desk.compared.year[cursor.day]

  <div class="track nights">
    <div class="legend">
      <h3>"Night temperature"</h3>
      <b>{words.degrees(@today.low)}</b>
      <small>"Blue bars are frosts."</small>
      <p class="curing">
        <small>
          "Mean {words.degrees(@today.mean)}, {if @today.is_damp { "damp" } else { "dry" }}"
        </small>
        <small>"Gives {curing.gain(@today, @estimates)}% of a curing day"</small>
      </p>
    </div>
    <Plot label="Each night's lowest temperature" scale={@scale} unit={:degrees}>
      for day, low in @lows key day {
        if @estimates.is_frost(low) {
          <rect
            class="frost"
            x={day}
            y={-@scale.top}
            width="1"
            height={@scale.top - @scale.bottom}
          />
        }
      }
      <path class="limit" d="M0 {-@frost}H{cursor.days_shown}"/>
      <path class="series" d={plot.line(@lows)}/>
    </Plot>
  </div>
}

fn covers_in_use(side: Side) -> List<Int> {
  desk.compared.of(side).diary.entries[..cursor.days_shown].map(Entry.covers_in_use)
}

pub view CoverChart() {
  live scale = Scale(Side.all.map(side => desk.scenario.plan(side).stock))

  <div class="track covers-used">
    <div class="legend">
      <h3>"Covers in use"</h3>
      for side in Side.all {
        used = desk.compared.of(side).diary.entries[cursor.day].covers_in_use()
        <b class="plan-{side.name}">"{side.letter}: {used} of {desk.scenario.plan(side).stock}"</b>
      }
    </div>
    <Plot label="Covers in use each night, and each plan's stock" scale={@scale} unit={:count}>
      for side in Side.all.reversed() {
        <g class="plan-{side.name}">
          <path class="limit" d="M0 {-desk.scenario.plan(side).stock}H{cursor.days_shown}"/>
          <Steps values={covers_in_use(side)}/>
        </g>
      }
    </Plot>
  </div>
}

fn costs(side: Side) -> List<Int> {
  List.filled_by(cursor.days_shown, day => bill.up_to(desk.compared.of(side).diary, day).cost())
}

pub view CostChart() {
  live scale = Scale(Side.all.map(side => desk.compared.of(side).bill.cost()))

  <div class="track costs">
    <div class="legend">
      <h3>"Cost so far"</h3>
      for side in Side.all {
        cost = bill.up_to(desk.compared.of(side).diary, cursor.day).cost()
        <b class="plan-{side.name}">"{side.letter}: {words.pounds(cost)}"</b>
      }
    </div>
    <Plot label="Each plan's running cost" scale={@scale} unit={:pounds}>
      for side in Side.all.reversed() {
        <g class="plan-{side.name}"><Steps values={costs(side)}/></g>
      }
    </Plot>
  </div>
}

view Steps(values: [Int]) {
  live path = plot.steps(values)

  <path class="area" d="{@path}V0H0Z"/>
  <path class="series" d={@path}/>
}

type Unit = degrees | count | pounds

fn Unit.label(self, value: Int) -> Text {
  match self {
    :degrees => words.degrees(value).replace(".0", "")
    :count => "{value}"
    :pounds => words.pounds(value)
  }
}

view Plot(label: Str, scale: Scale, unit: Unit, children: view()) {
  <div class="plot">
    <svg
      viewBox="0 {-scale.top} {cursor.days_shown} {scale.top - scale.bottom}"
      preserveAspectRatio="none"
      role="img"
      aria-label={label}
    >
      children()
    </svg>
    for tick in scale.ticks() {
      <div class="tick" style.bottom="{scale.up(tick)}%" aria-hidden="true">
        <span>{unit.label(tick)}</span>
      </div>
    }
  </div>
}
