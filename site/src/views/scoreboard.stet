// This stays in sight while she scrolls down to change an estimate, so that she sees what it does.
import ../desk
import ../model/comparison { Side }
import ../model/starts
import ../words

pub view Scoreboard() {
  <section class="panel scoreboard" aria-label="At a glance">
    for side in Side.all {
      outlook = desk.compared.of(side)
      repairs = outlook.diary.totals().frostings
      <p class="plan-{side.name}">
        <b style.color={words.deadline_color(starts.last_safe(outlook.starts))}>
          "{side.letter}: "
          if outlook.starts.has(:safe) {
            "last safe {words.last_safe(outlook.starts)}"
          } else {
            "no safe start"
          }
        </b>
        <span class.bad={repairs > 0}>
          "{repairs.with_noun("repair", "repairs")}, {words.cost(outlook.quote)} in all"
        </span>
      </p>
    }
  </section>
}
