// The page's answer for one plan, and what else the mason could do.
import ../desk
import ../forecasts
import ../model/advice { Answer, Remedy, Suggestion }
import ../model/calendar
import ../model/comparison { Side }
import ../model/forecast { Forecast }
import ../model/prospect { year_count }
import ../words

pub view Decision(side: Side) {
  <section
    class="panel report decision plan-{side.name}"
    aria-label="Advice for {side.label}"
    tabindex="-1"
  >
    <h2><span class="plan-tag">{side.label}</span>" Take it on, or wait?"</h2>
    <Verdict side={side}/>
    <Suggestions side={side}/>
  </section>
}

view Verdict(side: Side) {
  live current = forecasts.current(side)

  risk = desk.scenario.risk

  if @current is some(forecast) {
    answer = advice.answer(forecast.odds, risk)
    <p class="answer" style.color={color(answer)}>{wording(answer)}</p>
  } else {
    <p class="answer working">"Working out the advice…"</p>
  }
  if forecasts.latest(side) is some(forecast) {
    <p class="reasons" class.outdated={@current is none}>
      "Of the {year_count} years: {words.counts(forecast.odds).join(", ")}. "
      "That's {forecast.odds.bad_years()} bad, and you can stand {risk}."
    </p>
  }
}

table wording(answer: Answer) -> Str {
  :not_like_this   => "Not like this."
  :gamble          => "It's a gamble."
  :too_soon_to_say => "Too soon to say."
  :not_by_new_year => "Don't count on a wall before the new year."
  :take_it_on      => "Take it on."
}

table color(answer: Answer) -> Literal {
  :not_like_this              => "var(--frosted)"
  :gamble or :too_soon_to_say => "var(--doubtful)"
  :not_by_new_year            => "var(--foreground)"
  :take_it_on                 => "var(--safe)"
}

fn label(remedy: Remedy) -> Text {
  match remedy {
    :start_on(day) => "Start on {calendar.label(day)}"
    :stock(stock) => "Stock {stock.with_noun("cover", "covers")}"
    :crew(crew) => "Use {crew} masons"
    :mortar(mortar) => "Use {mortar.label}"
    :wait_for_spring => "Wait until 1 May"
  }
}

view Suggestions(side: Side) {
  live is_current = forecasts.is_advice_current(side)
  live latest = forecasts.latest_advice(side)

  if not @is_current {
    <p class="hint"><span class="working">"Working out the suggestions…"</span></p>
  } else if @latest?.suggestions.is_empty() == true {
    <p class="hint">
      "No autumn start, larger stock, larger crew or other mortar would bring it within your risk by itself."
    </p>
  } else {
    <p class="hint">"The sixty years and their average cost, with one change:"</p>
  }
  if @latest is some(given) {
    // A new key replaces the buttons, so that one that has the focus hands it to the panel.
    <ul key={@is_current} class.outdated={not @is_current}>
      for suggestion in given.suggestions key label(suggestion.remedy) {
        <Alternative
          side={side}
          suggestion={suggestion}
          forecast={given.forecast}
          is_current={@is_current}
        />
      }
    </ul>
  }
}

view Alternative(side: Side, suggestion: Suggestion, forecast: Forecast, is_current: Bool) {
  live quote = suggestion.odds.average()
  live saving = @quote.saving_on(forecast.odds.average())

  fn adopt(click: PointerEvent) {
    // The list may change before the second half of a double click, which lands on another remedy.
    if click.click_count > 1 or not forecasts.is_advice_current(side) { return }
    changed = suggestion.remedy.applied_to(forecast.prospect.job)
    desk.replace_plan(side, changed.plan, "{side.label}: {label(suggestion.remedy)}.")
  }

  <li>
    <button class="small" disabled={not is_current} on.click={adopt(event)}>
      {label(suggestion.remedy)}
    </button>
    <span class="tally">
      for i, count in words.counts(suggestion.odds) key i {
        if i > 0 { ", " }
        <span>{count}</span>
      }
    </span>
    <span class="price">
      <b>{words.cost(@quote)}</b>
      if @saving is some(saving) { <small>{difference(saving)}</small> }
    </span>
    if suggestion.remedy is :stock(stock) {
      extra = stock - forecast.prospect.job.plan.stock
      <small class="purchase">
        "Buying {extra.with_noun("more cover", "more covers")} isn't in the price."
      </small>
    }
  </li>
}

fn difference(saving: Int) -> Text {
  if saving == 0 { return "the same" }
  "{words.pounds(saving.abs())} {if saving > 0 { "less" } else { "more" }}"
}

expect [1200, 0, -5].map(difference) == ["£1,200 less", "the same", "£5 more"]
