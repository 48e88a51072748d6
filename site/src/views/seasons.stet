// Both plans in all three seasons, since she can't know which one she'll get.
import fields
import extra/data_table
import ../desk
import ../model/bill { Quote }
import ../model/calendar { new_year }
import ../model/comparison { Side }
import ../model/ending { Outcome }
import ../model/starts
import ../model/weather { Season }
import ../words
import ./months { MonthLabels }
import ./plot

data Row { season: Season, side: Side, last_safe: Int?, repairs: Int, quote: Quote<Int> }

pub Row is fields.Fields

fn row_for(season: Season, side: Side) -> Row {
  outlook = desk.seasons[Int(season)].of(side)
  Row {
    season,
    side,
    last_safe: starts.last_safe(outlook.starts),
    repairs: outlook.diary.totals().frostings,
    quote: outlook.quote,
  }
}

pub view SeasonTable() {
  live rows = Season.all.flat_map(season => Side.all.map(side => row_for(season, side)))
  live columns = [
    data_table.column("season", "Season"),
    data_table.column("side", "Plan"),
    data_table.column("strip", "Each starting day", has_data: false),
    data_table.column("last_safe", "Last safe start"),
    data_table.column("repairs", "Repairs"),
    data_table.column("quote.days", "Days", cell_class: "wrap"),
    data_table.column("quote.pounds", "Cost", cell_class: "wrap"),
  ]
  live table = data_table.table(@rows, row => "{row.season.name} {row.side.name}", @columns)

  <section class="panel report seasons" aria-label="Every season">
    <h2>
      "Every season " <small>"Each has the same run of weather and the same cold snaps."</small>
    </h2>
    <data_table.Table table={@table} label="Both plans in each season">
      view cell(row, field) {
        outcomes = desk.seasons[Int(row.season)].of(row.side).starts
        match field {
          "season" => "{row.season.label}"
          "side" => <span class="plan-tag plan-{row.side.name}">{row.side.label}</span>
          "strip" => <Strip outcomes={outcomes} start={desk.scenario.plan(row.side).start}/>
          "last_safe" => <b>{words.last_safe(outcomes)}</b>
          "repairs" => <span class.bad={row.repairs > 0}>"{row.repairs}"</span>
          "quote.days" => "{words.days(row.quote)}"
          "quote.pounds" => "{words.cost(row.quote)}"
          else => "{@table.cell_text(row, field)}"
        }
      }
    </data_table.Table>
    <ul class="key" aria-label="Key to the starting days">
      <li><i class="safe"></i>"Safe: no damage, and up by 31 Dec"</li>
      <li><i class="frosted"></i>"Loses a course"</li>
      <li><i class="unfinished"></i>"No damage, but not up in time"</li>
      <li><i class="start"></i>"The plan's own start"</li>
    </ul>
  </section>
}

view Strip(outcomes: [Outcome], start: Int) {
  safe = outcomes.count(outcome => outcome == :safe)

  <div class="strip" role="img" aria-label="{safe} of {new_year} starting days are safe">
    <svg viewBox="0 0 {new_year} 10" preserveAspectRatio="none" aria-hidden="true">
      for stretch in plot.stretches(outcomes) key stretch.first {
        <rect class={stretch.value.name} x={stretch.first} y="1" width={stretch.days} height="8"/>
      }
      <rect class="start" x={start} width="1" height="10"/>
    </svg>
    <MonthLabels days={new_year}/>
  </div>
}
