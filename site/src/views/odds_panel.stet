// Both plans over all sixty years.
import ../desk
import ../forecasts
import ../model/calendar
import ../model/comparison { Side }
import ../model/forecast { Forecast, Risk }
import ../model/prospect { year_count }
import ../words
import ./dial { Dial, range_of }
import ./marks { Marks }
import ./risk_chart { RiskChart }

pub view OddsPanel() {
  <section class="panel report odds" aria-label="The odds">
    <header>
      <div>
        <h2>"The odds"</h2>
        <p class="hint">
          "The sixty years are the 20 runs in each of the three seasons, all with your cold snaps "
          "and estimates. They're made up, and they count equally. Press a mark to put its year on show."
        </p>
      </div>
      <div>
        <Dial
          label="Bad years I can stand"
          number={desk.scenario.risk}
          range={range_of<Risk>}
          reading="{desk.scenario.risk} of {year_count}"
          on.turn={desk.change(it => it.risk = value)}
        />
        <p class="hint">"This is your risk, for both plans."</p>
      </div>
    </header>
    <div class="sides">
      for side in Side.all { <PlanOdds side={side}/> }
    </div>
  </section>
}

view PlanOdds(side: Side) {
  live is_current = forecasts.current(side) is not none
  live latest = forecasts.latest(side)

  <section class="side plan-{side.name}" aria-label="Odds for {side.label}">
    <div class="heading">
      <h3 class="plan-tag">{side.label}</h3>
      <span role="status">
        if not @is_current { <span class="working">"Working out the odds…"</span> }
      </span>
    </div>
    // The last odds stay, faded, so that the panel doesn't empty and fill again at each change.
    if @latest is some(forecast) {
      <div class="results" class.outdated={not @is_current} aria-busy={not @is_current}>
        <Marks side={side} odds={forecast.odds}/>
        <Summary forecast={forecast} risk={desk.scenario.risk}/>
        <RiskChart forecast={forecast} risk={desk.scenario.risk}/>
      </div>
    }
  </section>
}

view Summary(forecast: Forecast, risk: Risk) {
  odds = forecast.odds
  average = odds.average()
  (deadline, too_risky) = (forecast.deadline(risk), forecast.earlier_too_risky(risk))

  <dl class="readout summary">
    <div><dt>"Average cost"</dt><dd>{words.cost(average)}</dd></div>
    <div><dt>"Average working days"</dt><dd>{words.days(average)}</dd></div>
    <div>
      <dt>"Highest cost"</dt>
      <dd>{words.cost(odds.highest())}</dd>
      <dd>"in {words.year(odds.dearest_year())}"</dd>
    </div>
    <div class="deadline">
      <dt>"Deadline"</dt>
      <dd style.color={words.deadline_color(deadline)}>
        if deadline is some(day) { {calendar.label(day)} } else { "None" }
      </dd>
      <dd>
        if deadline is none {
          "no start is within your risk"
        } else {
          "the latest start within your risk"
        }
      </dd>
      if too_risky > 0 {
        <dd class="too-risky">
          "{too_risky.with_noun("earlier day exceeds", "earlier days exceed")} your risk"
        </dd>
      }
    </div>
  </dl>
}
