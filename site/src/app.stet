import widgets/dialog
import widgets/toasts
import widgets/tooltips
import ./desk
import ./forecasts { Forecaster }
import ./model/comparison { Side }
import ./steady  // Importing it starts its tasks.
import ./views/decision { Decision }
import ./views/estimates_panel { EstimatesPanel }
import ./views/odds_panel { OddsPanel }
import ./views/plan_card { PlanCard }
import ./views/plan_controls { PlanControls }
import ./views/rake_out { RakeOutList }
import ./views/scoreboard { Scoreboard }
import ./views/seasons { SeasonTable }
import ./views/timeline { Timeline }
import ./views/wall
import ./views/weather_controls { WeatherControls }

view Page() {
  <div class="desk dark">
    <header class="masthead">
      <h1>"Lime Work Before Frost"</h1>
      <p>"One more wall this autumn, or leave it until spring?"</p>
      <a href="#estimates">"All figures are estimates. See the rules"</a>
      <button class="small ghost" on.click={desk.start_over()}>"Start over"</button>
    </header>
    <aside aria-label="Settings">
      <WeatherControls/>
      <PlanControls/>
      <Scoreboard/>
    </aside>
    <main>
      <div id="walls">
        for side in Side.all { <PlanCard side={side}/> }
      </div>
      <wall.Key/>
      <Timeline/>
      <OddsPanel/>
      <div class="pair">
        for side in Side.all { <Decision side={side}/> }
      </div>
      <SeasonTable/>
      <RakeOutList/>
      <EstimatesPanel/>
    </main>
    for side in Side.all { <Forecaster side={side}/> }
    <dialog.ConfirmDialog/>
    <toasts.ToastList/>
    <tooltips.Tooltips/>
  </div>
}
