// One plan's verdict for the year, above its wall as that stands on the chosen day.
import ../cursor
import ../desk
import ../model/calendar
import ../model/comparison { Outlook, Side }
import ../model/crew { Work }
import ../model/diary { Diary }
import ../model/plan { Plan }
import ../model/starts
import ../words
import ./wall { Wall }

pub view PlanCard(side: Side) {
  live outlook = desk.compared.of(side)

  <section class="panel plan-card plan-{side.name}" aria-label="How {side.label} fares">
    <header>
      <h2 class="plan-tag">{side.label}</h2>
      <p class="verdict" class.bad={@outlook.diary.totals().frostings > 0}>
        {words.verdict(@outlook.diary)}
      </p>
      <p class="hint recipe">{recipe(@outlook.diary.job.plan)}</p>
    </header>
    <p class="hint year">"In " <b>{words.year(desk.year_on_show)}</b> ":"</p>
    <Figures outlook={@outlook}/>
    <Site diary={@outlook.diary}/>
  </section>
}

fn recipe(plan: Plan) -> Text {
  crew = plan.crew.with_noun("mason", "masons")
  "{plan.length} m · {plan.mortar.label} · {crew} · {plan.stock.with_noun("cover", "covers")}"
}

view Figures(outlook: Outlook) {
  (bill, quote) = (outlook.bill, outlook.quote)
  unsafe_days = starts.earlier_unsafe(outlook.starts)

  <dl class="readout figures">
    <div>
      <dt>"Last safe start"</dt>
      <dd style.color={words.deadline_color(starts.last_safe(outlook.starts))}>
        {words.last_safe(outlook.starts)}
      </dd>
      <dd>{words.margin(outlook.diary.job.plan.start, outlook.starts)}</dd>
      if unsafe_days > 0 {
        <dd class="earlier">
          "{unsafe_days.with_noun("earlier day isn't", "earlier days aren't")} safe"
        </dd>
      }
    </div>
    <div>
      <dt>"Working days"</dt>
      <dd>{words.days(quote)}</dd>
      <dd class.bad={bill.rework_days > 0}>"{bill.rework_days} of rework"</dd>
    </div>
    <div>
      <dt>"Cost"</dt>
      <dd class.floor={not quote.is_final}>{words.cost(quote)}</dd>
      <dd class.bad={bill.rework > 0}>"{words.pounds(bill.rework)} of rework"</dd>
    </div>
    <div>
      <dt>"Off site"</dt>
      <dd>{words.last_day(outlook.diary)}</dd>
      <dd>{words.begun(outlook.diary)}</dd>
    </div>
  </dl>
}

view Site(diary: Diary) {
  low = diary.year[cursor.day].low
  is_frost = diary.job.estimates.is_frost(low)
  (a, b) = (desk.scenario.a, desk.scenario.b)

  <div class="site" class.freezing={is_frost}>
    <p class="tonight">
      <span>"{calendar.label(cursor.day)}: {activity(diary.entries[cursor.day].work)}"</span>
      <span class="low">"{if is_frost { "Frost" } else { "No frost" }}, {words.degrees(low)}"</span>
    </p>
    <Wall
      diary={diary}
      day={cursor.day}
      frame_meters={max(a.length, b.length)}
      frame_courses={max(a.courses, b.courses)}
    />
  </div>
}

table activity(work: Work) -> Str {
  :idle      => "no work today"
  :day_off   => "a day off"
  :too_cold  => "too cold to work"
  :laying    => "laying stone"
  :repairing => "raking out and repointing"
}
