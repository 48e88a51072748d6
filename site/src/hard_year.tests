// The other page tests stay near the opening plans. These take two plans that differ in everything,
// in a year with many snaps, and check that the views pass on all that the model says.
import test_tabs { BrowserTab, css }
import ./driving { open_with }
import ./model/bill
import ./model/calendar { year_days }
import ./model/comparison { Scenario, Side }
import ./model/diary { Diary }
import ./model/entry { Entry }
import ./model/estimates { Estimates }
import ./model/job { Job }
import ./model/plan { Plan }
import ./model/starts
import ./model/weather { Climate, Season }
import ./reading { card, path, repair_rows, season_row, states }

with test_tabs

// Plan A is the largest wall with the largest stock. Plan B is a low one that's repaired all
// winter.
const hard_year = Scenario {
  a: Plan { length: 30, courses: 16, start: 50, crew: 6, mortar: :putty, stock: 120 },
  b: Plan {
    length: 5,
    courses: 4,
    start: 75,
    crew: 1,
    mortar: :nhl2,
    stock: 4,
    repairs_at_once: true,
  },
  climate: Climate { season: :mild, pattern: 3, snaps: [44, 38, 35, 15, 12], snap_depth: 12 },
  estimates: Estimates { cover_length: 2, cover_price: 3, coldest_work: 2, frost: 1 },
}

fn open_hard_year() -> BrowserTab {
  tab = open_with(hard_year)
  tab.click("Whole year")
  tab
}

fn diary_of(side: Side, season: Season = :mild) -> Diary {
  job = Job { plan: hard_year.plan(side), estimates: hard_year.estimates }
  Diary(job, Climate { ..hard_year.climate, season }.year())
}

// Reads a path such as "M0 0H2V-6H4" back into a value for each day.
fn charted(tab: BrowserTab, chart: Str, side: Side) -> List<Int> {
  line = path(tab, ".{chart} .plan-{side.name} .series")
  var values = List<Int>()
  for step in line.replace("M0 ", "").split('V') {
    (height, until) = step.cut('H')
    value = -(height.to_int() else panic("no height"))
    values.grow_by((until?.to_int() else panic("no end")) - values.size, value)
  }

  values
}

test "the charts draw every cover and every repair" {
  tab = open_hard_year()
  for side in Side.all {
    diary = diary_of(side)
    costs = List.filled_by(year_days, day => bill.up_to(diary, day).cost())
    expect charted(tab, "costs", side) == costs
    expect charted(tab, "covers-used", side) == diary.entries.map(Entry.covers_in_use)
  }

  expect charted(tab, "covers-used", :a).max() == 120
  year = hard_year.climate.year()
  points = List.filled_by(year_days, day => "{day}.5 {-year[day].low}")
  expect path(tab, ".nights .series") == "M{points.join("L")}"
  expect tab.count(css(".nights .frost")) == year.count(weather => weather.low <= 10)
}

test "a course that's lost again is listed, counted and priced again" {
  tab = open_hard_year()
  expect diary_of(:b).totals().frostings > 3 * hard_year.b.courses
  for side in Side.all {
    diary = diary_of(side)
    (lost, total) = (diary.frostings(), bill.total(diary))
    rows = repair_rows(tab, side: side)
    expect rows.map(row => row.course) == lost.map(it => "{it.course + 1}")
    expect rows.map(row => row.night) == lost.map(it => calendar.label(it.day))
    expect rows.sum(row => number(row.days)) == total.rework_days
    expect rows.sum(row => number(row.cost)) == total.rework
    shown = card(tab, side)
    expect number(shown.days) == total.days() and number(shown.rework_days) == total.rework_days
    expect number(shown.cost) == total.cost() and number(shown.rework_cost) == total.rework
    expect tab.texts(css(".scoreboard .plan-{side.name} span"))
      == ["{lost.size} repairs, £{total.cost().with_commas()} in all"]
  }
}

// The number that begins a text such as "£1,008 of rework".
fn number(text: Text) -> Int {
  text.cut(' ').0.replace("£", "").replace(",", "").to_int() else panic("{text} isn't a number")
}

test "each wall shows its own damage and covers, with no cover in two places" {
  set_time_limit(120s)
  tab = open_hard_year()
  for side in Side.all {
    diary = diary_of(side)
    lost = diary.frostings()
    wall = ".plan-{side.name} .wall"
    for day in [lost[0].day, lost[0].day + 1, lost[lost.size - 1].day, 250] {
      tab.type("Calendar", "{day}")
      entry = diary.entries[day]
      shown = states(tab, side)
      expect shown.map(state => state == "frosted tonight")
        == entry.courses.map(it => it.is_damaged)
      expect shown.map(state => state == "rake out")
        == entry.courses.map(it => it.stage is :frosted(_))
      expect shown.map(state => state == "hard") == entry.courses.map(it => it.stage is :hard)
      expect tab.count(css("{wall} .tender"))
        == entry.courses.count(it => it.stage.is_tender() and not it.is_damaged)
      for i, course in entry.courses {
        expect tab.count(css("{wall} li:nth-last-child({i + 1}) .cover")) == course.cover_count()
      }

      used = entry.covers_in_use()
      expect tab.texts(css("{wall} .cover")) == List.filled_by(used, i => "{i + 1}")
      expect tab.texts(css(":is(.covers-used, .costs) b.plan-{side.name}")) == [
        "{side.letter}: {used} of {diary.job.plan.stock}",
        "{side.letter}: £{bill.up_to(diary, day).cost().with_commas()}",
      ]
    }
  }
}

test "each loss begins a frosted stretch on its own course's thread" {
  tab = open_hard_year()
  for side in Side.all {
    courses = hard_year.plan(side).courses
    lane = ".lane.plan-{side.name}"
    expect tab.count(css("{lane} .unlaid")) == courses

    // A course that's lost on the night of its repointing stays in the stretch that it was in.
    diary = diary_of(side)
    lost = diary.frostings().filter(it => {
      before = diary.entries[it.day - 1].courses[it.course]
      before.stage.is_tender() and not before.is_damaged
    })

    expect tab.count(css("{lane} .frosted")) == lost.size
    for it in lost {
      expect tab.count(css("{lane} .frosted[x='{it.day}'][y='{courses - 1 - it.course}']")) == 1
    }
  }
}

test "every season's row has all of the snaps" {
  tab = open_hard_year()
  for season in Season.all {
    for side in Side.all {
      diary = diary_of(side, season: season)
      total = bill.total(diary)
      last_safe = starts.last_safe(starts.outcomes(diary.job, diary.year))
      row = season_row(tab, side, season)
      expect row.last_safe == if last_safe is some(day) { calendar.label(day) } else { "None" }
      expect number(row.repairs) == diary.totals().frostings
      is_hard = diary.entries[calendar.last_day].courses.all(it => it.stage is :hard)
      floor = if is_hard { "" } else { "at least " }
      expect row.days == "{floor}{total.days()}"
      expect row.cost == "{floor}£{total.cost().with_commas()}"
    }
  }
}
