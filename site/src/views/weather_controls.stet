import ../desk
import ../model/weather { Season }
import ./dial { Dial }
import ./snaps { SnapButtons }

pub view WeatherControls() {
  climate = desk.scenario.climate

  <section class="panel controls" aria-label="Weather">
    <h2>"Weather " <small>"made up, and the same for both"</small></h2>
    <div class="segmented" role="group" aria-label="Season">
      for season in Season.all {
        <button
          aria-pressed={season == climate.season}
          on.click={desk.change(it => it.climate.season = season)}
        >
          {season.label}
        </button>
      }
    </div>
    <Dial
      label="Run of weather"
      number={climate.pattern}
      least={1}
      most={20}
      reading="{climate.pattern} of 20"
      on.turn={desk.change(it => it.climate.pattern = value)}
    />
    <Dial
      label="Cold snap"
      number={climate.snap_depth}
      least={2}
      most={20}
      reading="{climate.snap_depth} °C colder"
      on.turn={desk.change(it => it.climate.snap_depth = value)}
    />
    <SnapButtons/>
  </section>
}
