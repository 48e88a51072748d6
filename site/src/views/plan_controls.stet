// The settings of whichever plan is being edited.
import widgets/tabs
import ../desk
import ../model/calendar
import ../model/comparison { Side }
import ../model/plan { CourseCount, Crew, Meters, Mortar, Plan, StartDay, Stock, course_height_cm }
import ./dial { Dial, range_of }

var editing = Side.a

pub view PlanControls() {
  <section class="panel controls plan-{@editing.name}" aria-label="Plans">
    <tabs.Tabs
      id="plans"
      aria-label="Plan to edit"
      items={Side.all}
      selected={@editing}
      on.select={@editing = value}
    >
      view label(side) { {side.label} }
    </tabs.Tabs>
    <tabs.Panel id="plans" class="controls"><Settings side={@editing}/></tabs.Panel>
  </section>
}

view Settings(side: Side) {
  live job = desk.compared.of(side).diary.job
  live plan = @job.plan
  live height = F64(@plan.courses * course_height_cm) / 100.0

  <Dial
    label="Start date"
    number={@plan.start}
    range={range_of<StartDay>}
    reading={calendar.label(@plan.start)}
    on.turn={desk.change_plan(side, it => it.start = value)}
  />
  <Dial
    label="Length"
    number={@plan.length}
    range={range_of<Meters>}
    reading="{@plan.length} m"
    on.turn={desk.change_plan(side, it => it.length = value)}
  />
  <Dial
    label="Height"
    number={@plan.courses}
    range={range_of<CourseCount>}
    reading="{@height.to_fixed(2)} m, {@plan.courses} courses"
    on.turn={desk.change_plan(side, it => it.courses = value)}
  />
  <Dial
    label="Crew"
    number={@plan.crew}
    range={range_of<Crew>}
    reading={@plan.crew.with_noun("mason", "masons")}
    on.turn={desk.change_plan(side, it => it.crew = value)}
  />
  <div>
    <Dial
      label="Frost covers"
      number={@plan.stock}
      range={range_of<Stock>}
      reading="{@plan.stock} in stock"
      on.turn={desk.change_plan(side, it => it.stock = value)}
    />
    protected = @plan.stock / @job.covers_a_course()
    <p class="hint">
      "{@job.covers_a_course()} to a course, so enough for {protected.with_noun("course", "courses")}."
    </p>
  </div>
  <label>
    "Mortar"
    <select value={@plan.mortar} on.change={desk.change_plan(side, it => it.mortar = value)}>
      for mortar in Mortar.all {
        days = @job.estimates.curing_days(mortar)
        <option value={mortar.name}>
          "{mortar.label}: about {days.with_noun("curing day", "curing days")}"
        </option>
      }
    </select>
  </label>
  <label>
    <input
      type="checkbox"
      role="switch"
      checked={not @plan.repairs_at_once}
      on.change={desk.change_plan(side, it => it.repairs_at_once = not checked)}
    />
    "Leave repairs until 1 May"
  </label>
  <button class="small" disabled={desk.scenario.a == desk.scenario.b} on.click={copy_other(side)}>
    "Copy {side.other().label} here"
  </button>
}

fn copy_other(side: Side) {
  other = side.other()
  desk.replace_plan(side, desk.scenario.plan(other), "{side.label} now matches {other.label}.")
}
