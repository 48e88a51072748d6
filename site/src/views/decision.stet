// The page's answer for one plan, and what else the mason could do.
import ../desk
import ../model/advice { Answer, Remedy }
import ../model/bill
import ../model/calendar
import ../model/comparison { Side }
import ../model/weather { Season }
import ../words

pub view Decision(side: Side) {
  live answer = advice.answer(desk.seasons, side)
  live remedies = advice.remedies(desk.compared.of(side))

  <section
    class="panel report decision plan-{side.name}"
    aria-label="Advice for {side.label}"
    tabindex="-1"
  >
    <h2><span class="plan-tag">{side.label}</span>" Take it on, or wait?"</h2>
    <p class="answer" style.color={color(@answer)}>{wording(@answer, side)}</p>
    if not @remedies.is_empty() {
      <p class="hint">"With one change, in this {desk.scenario.climate.season.name} season:"</p>
      <ul>
        for remedy in @remedies key label(remedy) { <Alternative side={side} remedy={remedy}/> }
      </ul>
    }
  </section>
}

fn wording(answer: Answer, side: Side) -> Text {
  match answer {
    :not_like_this => "Not like this. It loses courses in all three seasons."
    :gamble => "It's a gamble. It loses courses if the season is {harmful_seasons(side)}."
    :too_soon_to_say => {
      "Too soon to say. It may not all be hard by {words.year_end}, when this model stops, "
        + "so next autumn's frosts could still find it."
    }
    :not_by_new_year =>
      "It takes no damage in any season, but don't count on a wall before the new year."
    :take_it_on => "Take it on. In this run of weather, it's safe in all three seasons."
  }
}

table color(answer: Answer) -> Literal {
  :not_like_this              => "var(--frosted)"
  :gamble or :too_soon_to_say => "var(--doubtful)"
  :not_by_new_year            => "var(--foreground)"
  :take_it_on                 => "var(--safe)"
}

fn harmful_seasons(side: Side) -> Text {
  harmful = Season.all.filter(season => advice.loses_courses(desk.seasons[Int(season)].of(side)))
  harmful.map(season => season.name).join(" or ")
}

fn label(remedy: Remedy) -> Text {
  match remedy {
    :start_on(day) => "Start on {calendar.label(day)}"
    :stock(stock) => "Stock {stock.with_noun("cover", "covers")}"
    :wait_for_spring => "Wait until 1 May"
  }
}

view Alternative(side: Side, remedy: Remedy) {
  live tried = remedy.tried_on(desk.compared.of(side).diary)
  live quote = bill.quote(@tried)
  live saving = @quote.saving_on(bill.quote(desk.compared.of(side).diary))

  fn adopt(click: PointerEvent) {
    // The list changes at once, so the second half of a double click lands on another remedy.
    if click.click_count > 1 { return }
    desk.replace_plan(side, @tried.job.plan, "{side.label}: {label(remedy)}.")
  }

  <li>
    <button class="small" on.click={adopt(event)}>{label(remedy)}</button>
    <span>{words.verdict(@tried)}<small>"Off site: {words.last_day(@tried)}"</small></span>
    <span class="price">
      <b>{words.cost(@quote)}</b>
      if @saving is some(saving) { <small>{difference(saving)}</small> }
    </span>
    if remedy is :stock(stock) {
      extra = stock - desk.scenario.plan(side).stock
      <small class="purchase">
        "Buying {extra.with_noun("more cover", "more covers")} isn't in the price."
      </small>
    }
  </li>
}

fn difference(saving: Int) -> Text {
  if saving == 0 { return "the same" }
  "{words.pounds(saving.abs())} {if saving > 0 { "less" } else { "more" }}"
}

expect [1200, 0, -5].map(difference) == ["£1,200 less", "the same", "£5 more"]
