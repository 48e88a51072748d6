// A plan's bad years from each starting day, against her risk.
import ../model/calendar { new_year }
import ../model/forecast { Forecast, Risk }
import ../model/prospect { year_count }
import ./months { MonthLabels }
import ./plot

pub view RiskChart(forecast: Forecast, risk: Risk) {
  live path = plot.steps(forecast.bad_by_start)

  (start, deadline) = (forecast.prospect.job.plan.start, forecast.deadline(risk))
  within = forecast.bad_by_start.count(bad => bad <= risk)

  <figure class="risk-chart">
    <figcaption class="hint">"Bad years for each starting day"</figcaption>
    <div
      class="frame"
      role="img"
      aria-label="{within} of {new_year} starting days are within your risk"
    >
      for years in 0..=year_count by 20 {
        <div class="level" style.bottom="{F64(years * 100) / F64(year_count)}%">
          <span>"{years}"</span>
        </div>
      }
      <MonthLabels days={new_year}/>
      <svg
        viewBox="0 {-year_count} {new_year} {year_count}"
        preserveAspectRatio="none"
        aria-hidden="true"
      >
        <path class="area" d="{@path}V0H0Z"/>
        <path class="series" d={@path}/>
        <path class="risk" d="M0 {-risk}H{new_year}"/>
        if deadline is some(day) { <path class="deadline" d="M{day}.5 0V{-year_count}"/> }
        if start < new_year { <path class="start" d="M{start}.5 0V{-year_count}"/> }
      </svg>
    </div>
    <ul class="key" aria-label="Key to the bad years">
      <li><i class="risk"></i>"Your risk, {risk}"</li>
      <li>
        if start < new_year {
          <i class="start"></i>
          "Your start, {calendar.label(start)}"
        } else {
          "Your start, {calendar.label(start)}, is past the chart's end →"
        }
      </li>
      if deadline is some(day) {
        <li><i class="deadline"></i>"Deadline, {calendar.label(day)}"</li>
      }
    </ul>
  </figure>
}
