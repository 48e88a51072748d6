// A plan's whole year at a glance: a thread for each course, over a row of the crew's working days.
import ../cursor
import ../desk
import ../model/comparison { Side }
import ./plot
import ./wall { Look, look }

pub view Lane(side: Side) {
  live entries = desk.compared.of(side).diary.entries
  live courses = desk.scenario.plan(side).courses
  live looks = @entries[cursor.day].courses.map(look)

  <div class="track lane plan-{side.name}">
    <div class="legend">
      <h3><b>{side.label}</b>" courses and crew"</h3>
      <small>{summary(@looks)}</small>
    </div>
    <svg
      viewBox="0 0 {cursor.days_shown} {@courses + 3}"
      preserveAspectRatio="none"
      role="img"
      aria-label="When each of {side.label}'s courses is tender, hard or frosted"
    >
      for course in 0..@courses {
        for stretch in plot.stretches(@entries.map(entry => look(entry.courses[course])))
            key stretch.first {
          <rect
            class={stretch.value.name}
            x={stretch.first}
            y={@courses - 1 - course}
            width={stretch.days}
            height="0.75"
          />
        }
      }
      for stretch in plot.stretches(@entries.map(entry => entry.work)) key stretch.first {
        if stretch.value is :laying | :repairing {
          <rect
            class={stretch.value.name}
            x={stretch.first}
            y={@courses + 1}
            width={stretch.days}
            height="2"
          />
        }
      }
    </svg>
  </div>
}

fn summary(looks: [Look]) -> Text {
  present = [Look.tender, Look.hard, Look.frosted].filter(kind => looks.has(kind))
  if present.is_empty() { return "Not begun" }
  present.map(kind => "{looks.count(other => other == kind)} {kind.name}").join(", ")
}
