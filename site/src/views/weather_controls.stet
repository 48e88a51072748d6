import ../desk
import ../model/weather { Pattern, Season, SnapDepth, pattern_count }
import ./dial { Dial, range_of }
import ./snaps { SnapButtons }

pub view WeatherControls() {
  climate = desk.scenario.climate

  <section class="panel controls" aria-label="Weather">
    <h2>"Weather " <small>"made up, and the same for both"</small></h2>
    <div class="segmented" role="group" aria-label="Season">
      for season in Season.all {
        <button
          aria-pressed={season == climate.season}
          on.click={desk.change(it => it.climate.season = season)}
        >
          {season.label}
        </button>
      }
    </div>
    <Dial
      label="Run of weather"
      number={climate.pattern}
      range={range_of<Pattern>}
      reading="{climate.pattern} of {pattern_count}"
      on.turn={desk.change(it => it.climate.pattern = value)}
    />
    <Dial
      label="Cold snap"
      number={climate.snap_depth}
      range={range_of<SnapDepth>}
      reading="{climate.snap_depth} °C colder"
      on.turn={desk.change(it => it.climate.snap_depth = value)}
    />
    <SnapButtons/>
  </section>
}
