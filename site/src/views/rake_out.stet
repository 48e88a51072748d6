// Every course that would need raking out, and why.
import fields
import extra/data_table
import ../cursor
import ../desk
import ../model/bill
import ../model/calendar { Day }
import ../model/comparison { Side }
import ../model/diary { Diary }
import ../words

data Repair { side: Side, course: Int, night: Day, low: Int, cured: Int, days: Int, cost: Int }

pub Repair is fields.Fields

fn repairs(side: Side, diary: Diary) -> List<Repair> {
  diary.frostings().map(frosting => Repair {
    side,
    course: frosting.course + 1,
    night: frosting.day,
    low: diary.year[frosting.day].low,
    cured: diary.job.percent_cured(frosting.cure),
    days: frosting.days_lost,
    cost: bill.rework_cost(frosting.days_lost, 1, diary.job),
  })
}

fn show(night: Day) {
  cursor.go_to(night)
  Window.scroll_into_view("walls")
}

pub view RakeOutList() {
  live rows = Side.all.flat_map(side => repairs(side, desk.compared.of(side).diary))
  live columns = [
    data_table.column("side", "Plan"),
    data_table.column("course", "Course"),
    data_table.column("night", "Frosted on"),
    data_table.column("low", "That night"),
    data_table.column("cured", "Cured"),
    data_table.column("days", "Rework days"),
    data_table.column("cost", "Rework cost"),
  ]
  live table = data_table.table(
    @rows,
    row => "{row.side.name} {row.course} {row.night}",
    @columns,
    is_paged: false,
  )

  <section class="panel report rake-out" aria-label="Courses to rake out">
    <h2>
      "Courses to rake out "
      <small>"Frost found these tender and uncovered. Pick a date to see that night."</small>
    </h2>
    <data_table.Table
      table={@table}
      label="Frosted courses"
      empty="Neither plan loses a course in this weather. Try a harsher season, or a cold snap."
      cards={false}
      style.max-height="26rem"
    >
      view cell(row, field) {
        match field {
          "side" => <span class="plan-tag plan-{row.side.name}">{row.side.label}</span>
          "night" => <button class="link" on.click={show(row.night)}>
            {calendar.label(row.night)}
          </button>
          "low" => "{words.degrees(row.low)}"
          "cured" => "{row.cured}%"
          "cost" => "{words.pounds(row.cost)}"
          else => "{@table.cell_text(row, field)}"
        }
      }
    </data_table.Table>
  </section>
}
