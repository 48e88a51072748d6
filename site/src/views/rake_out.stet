// Every course that would need raking out, and why.
import fields
import extra/data_table
import ../cursor
import ../desk
import ../model/bill
import ../model/calendar { Day }
import ../model/comparison { Side }
import ../model/diary { Diary }
import ../words

// A longer list scrolls, in a box that cuts the next row in half.
const rows_in_sight = 9

data Repair {
  side: Side,
  course: Int,
  night: Day,
  low: Int,
  cured: Int,
  days: Int,
  is_light: Bool,
  cost: Int,
}

pub Repair is fields.Fields

fn repairs(side: Side, diary: Diary) -> List<Repair> {
  diary.frostings().map(frosting => Repair {
    side,
    course: frosting.course + 1,
    night: frosting.day,
    low: diary.year[frosting.day].low,
    cured: diary.job.percent_cured(frosting.cure),
    days: frosting.days_lost,
    is_light: frosting.is_light,
    cost: bill.rework_cost(frosting.days_lost, 1, diary.job),
  })
}

fn show(night: Day) {
  cursor.go_to(night)
  Window.scroll_into_view("walls")
}

fn count(side: Side) -> Text {
  frostings = desk.compared.of(side).diary.totals().frostings
  "{side.label} has {frostings.with_noun("repair", "repairs")}"
}

pub view RakeOutList() {
  // The list's length when she scrolled to its end, or 0 if she's further up. It may have grown
  // since.
  var rows_reached = 0

  live rows = Side.all.flat_map(side => repairs(side, desk.compared.of(side).diary))
  live columns = [
    data_table.column("side", "Plan"),
    data_table.column("course", "Course"),
    data_table.column("night", "Frosted on"),
    data_table.column("low", "That night"),
    data_table.column("cured", "Cured"),
    data_table.column("days", "Rework days"),
    data_table.column("cost", "Rework cost"),
  ]
  live table = data_table.table(
    @rows,
    row => "{row.side.name} {row.course} {row.night}",
    @columns,
    is_paged: false,
  )

  <section class="panel report rake-out" aria-label="Courses to rake out">
    <h2>
      "Courses to rake out "
      <small>"Frost found these tender and uncovered. Pick a date to see that night."</small>
    </h2>
    if not @rows.is_empty() { <p class="counts">"{count(:a)}, and {count(:b)}."</p> }
    <data_table.Table
      table={@table}
      label="Frosted courses"
      empty="Neither plan loses a course in this weather. Try a harsher season, or a cold snap."
      style.max-height={if @rows.size > rows_in_sight { "27rem" } else { "none" }}
      on.scroll={@rows_reached = if event.distance_to_bottom < 2.0 { @rows.size } else { 0 }}
    >
      view cell(row, field) {
        match field {
          "side" => <span class="plan-tag plan-{row.side.name}">{row.side.label}</span>
          "night" => <button class="link" on.click={show(row.night)}>
            {calendar.label(row.night)}
          </button>
          "low" => "{words.degrees(row.low)}"
          "cured" => "{row.cured}%"
          "days" => if row.is_light { "{row.days} light" } else { "{row.days}" }
          "cost" => "{words.pounds(row.cost)}"
          else => "{@table.cell_text(row, field)}"
        }
      }
    </data_table.Table>
    if @rows.size > rows_in_sight {
      <p class="more">
        if @rows.size > @rows_reached {
          "More follow. Scroll down the list."
        } else {
          "That's the end of the list."
        }
      </p>
    }
  </section>
}
