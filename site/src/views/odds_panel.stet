// Both plans over all sixty years.
import ../forecasts
import ../model/comparison { Side }
import ../model/forecast { Forecast }
import ../words
import ./marks { Marks }

pub view OddsPanel() {
  <section class="panel report odds" aria-label="The odds">
    <header>
      <div>
        <h2>"The odds"</h2>
        <p class="hint">
          "The sixty years are the 20 runs in each of the three seasons, all with your cold snaps "
          "and estimates. They're made up, and they count equally."
        </p>
      </div>
    </header>
    <div class="sides">
      for side in Side.all { <PlanOdds side={side}/> }
    </div>
  </section>
}

view PlanOdds(side: Side) {
  live is_current = forecasts.current(side) is not none

  <section class="side plan-{side.name}" aria-label="Odds for {side.label}">
    <div class="heading">
      <h3 class="plan-tag">{side.label}</h3>
      <span role="status">
        if not @is_current { <span class="working">"Working out the odds…"</span> }
      </span>
    </div>
    // The last odds stay, faded, so that the dials below them don't move as she turns one.
    if forecasts.latest(side) is some(forecast) {
      <div class="results" class.outdated={not @is_current} aria-busy={not @is_current}>
        <Marks side={side} odds={forecast.odds}/>
        <Summary forecast={forecast}/>
      </div>
    }
  </section>
}

view Summary(forecast: Forecast) {
  odds = forecast.odds
  tenths = odds.average_tenths()

  <dl class="summary">
    <div><dt>"Average cost"</dt><dd>{words.cost(odds.average_cost())}</dd></div>
    <div><dt>"Average working days"</dt><dd>"{tenths / 10}.{tenths % 10}"</dd></div>
    <div>
      <dt>"Highest cost"</dt>
      <dd>{words.cost(odds.highest_cost())}</dd>
      <dd>"in {words.year(odds.dearest_year())}"</dd>
    </div>
  </dl>
}
