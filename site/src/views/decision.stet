// The page's answer for one plan, and what else the mason could do.
import ../desk
import ../forecasts
import ../model/advice { Answer, Remedy }
import ../model/bill
import ../model/calendar
import ../model/comparison { Side }
import ../model/prospect { year_count }
import ../words

pub view Decision(side: Side) {
  live remedies = advice.remedies(desk.compared.of(side))

  <section
    class="panel report decision plan-{side.name}"
    aria-label="Advice for {side.label}"
    tabindex="-1"
  >
    <h2><span class="plan-tag">{side.label}</span>" Take it on, or wait?"</h2>
    <Verdict side={side}/>
    if not @remedies.is_empty() {
      <p class="hint">"With one change, in this {desk.scenario.climate.season.name} season:"</p>
      <ul>
        for remedy in @remedies key label(remedy) { <Alternative side={side} remedy={remedy}/> }
      </ul>
    }
  </section>
}

view Verdict(side: Side) {
  live current = forecasts.current(side)

  risk = desk.scenario.risk

  if @current is some(forecast) {
    answer = advice.answer(forecast.odds, risk)
    <p class="answer" style.color={color(answer)}>{wording(answer)}</p>
  } else {
    <p class="answer working">"Working out the advice…"</p>
  }
  if forecasts.latest(side) is some(forecast) {
    <p class="reasons" class.outdated={@current is none}>
      "Of the {year_count} years: {words.counts(forecast.odds)}. "
      "That's {forecast.odds.bad_years()} bad, and you can stand {risk}."
    </p>
  }
}

table wording(answer: Answer) -> Str {
  :not_like_this   => "Not like this."
  :gamble          => "It's a gamble."
  :too_soon_to_say => "Too soon to say."
  :not_by_new_year => "Don't count on a wall before the new year."
  :take_it_on      => "Take it on."
}

table color(answer: Answer) -> Literal {
  :not_like_this              => "var(--frosted)"
  :gamble or :too_soon_to_say => "var(--doubtful)"
  :not_by_new_year            => "var(--foreground)"
  :take_it_on                 => "var(--safe)"
}

fn label(remedy: Remedy) -> Text {
  match remedy {
    :start_on(day) => "Start on {calendar.label(day)}"
    :stock(stock) => "Stock {stock.with_noun("cover", "covers")}"
    :wait_for_spring => "Wait until 1 May"
  }
}

view Alternative(side: Side, remedy: Remedy) {
  live tried = remedy.tried_on(desk.compared.of(side).diary)
  live quote = bill.quote(@tried)
  live saving = @quote.saving_on(bill.quote(desk.compared.of(side).diary))

  fn adopt(click: PointerEvent) {
    // The list changes at once, so the second half of a double click lands on another remedy.
    if click.click_count > 1 { return }
    desk.replace_plan(side, @tried.job.plan, "{side.label}: {label(remedy)}.")
  }

  <li>
    <button class="small" on.click={adopt(event)}>{label(remedy)}</button>
    <span>{words.verdict(@tried)}<small>"Off site: {words.last_day(@tried)}"</small></span>
    <span class="price">
      <b>{words.cost(@quote)}</b>
      if @saving is some(saving) { <small>{difference(saving)}</small> }
    </span>
    if remedy is :stock(stock) {
      extra = stock - desk.scenario.plan(side).stock
      <small class="purchase">
        "Buying {extra.with_noun("more cover", "more covers")} isn't in the price."
      </small>
    }
  </li>
}

fn difference(saving: Int) -> Text {
  if saving == 0 { return "the same" }
  "{words.pounds(saving.abs())} {if saving > 0 { "less" } else { "more" }}"
}

expect [1200, 0, -5].map(difference) == ["£1,200 less", "the same", "£5 more"]
