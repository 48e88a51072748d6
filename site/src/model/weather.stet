// Made-up weather. It depends on a Climate alone, and knows nothing of any plan.
import random
import ./calendar { Day, Week, year_days }

// Temperatures are in tenths of a degree Celsius.
pub data Weather { low: Int, mean: Int, is_damp: Bool }
pub type Year = List<Weather> where it.size == year_days

pub table Season | label: Str | shift: Int {
  mild           | "Mild"     | 20
  ordinary       | "Ordinary" | 0
  harsh          | "Harsh"    | -25
}

pub const pattern_count = 20

pub type Pattern = Int where 1 <= it <= pattern_count
pub type SnapDepth = Int where 2 <= it <= 20

pub data Climate {
  season: Season = :ordinary,
  // This chooses where the warm, cold and damp spells fall.
  pattern: Pattern = 1,
  snaps: List<Week> = [],
  // A cold snap takes this many whole degrees off each day and night of its week.
  snap_depth: SnapDepth = 8,
}

pub fn Climate.toggle_snap(edit self, week: Week) {
  claim every other: Week {
    @snaps.has(other) == ((old @snaps).has(other) != (other == week))
  }

  if @snaps.has(week) { @snaps.retain(other => other != week) } else { @snaps.push(week) }
}

pub fn Climate.year(self) -> Year {
  claim never panics

  // Every snap chills all seven days of its week, and changes nothing else.
  spec usual = usual_year(@season, @pattern)
  claim every day in 0..year_days {
    drop = if @snaps.has(day / 7) { @snap_depth * 10 } else { 0 }
    result[day].low == usual[day].low - drop
      and result[day].mean == usual[day].mean - drop
      and result[day].is_damp == usual[day].is_damp
  }

  with_snaps(usual_year(@season, @pattern), @snaps, @snap_depth)
}

fn with_snaps(usual: Year, snaps: [Week], depth: SnapDepth) -> Year {
  List.filled_by(year_days, day => {
    drop = if snaps.has(day / 7) { depth * 10 } else { 0 }
    Weather { ..usual[day], low: usual[day].low - drop, mean: usual[day].mean - drop }
  })
}

// The seasons of one pattern share their spells, so a harsher one is colder on every day.
fn usual_year(season: Season, pattern: Pattern) -> Year {
  claim every weather in result { -200 <= weather.low < weather.mean <= 300 }

  var dice = random.new(pattern), days = List<Weather>()
  var spell = 0, is_damp = false
  for day in 0..year_days {
    invariant -88 <= spell <= 88

    spell = spell * 3 / 4 + dice.below(45) - 22
    is_damp = dice.below(100) < (if is_damp { 65 } else { 30 })
    mean = normal_mean(day) + season.shift + spell

    // Cloud keeps a damp night warmer than a clear one.
    days.push(Weather { low: mean - (if is_damp { 28 } else { 48 }), mean, is_damp })
  }

  days
}

// The mean temperature of an upland valley, every four weeks from 1 August.
const normals = [160, 150, 123, 88, 54, 33, 25, 30, 48, 76, 108, 136, 155, 160]

fn normal_mean(day: Day) -> Int {
  (before, after) = (normals[day / 28], normals[day / 28 + 1])
  before + (after - before) * (day % 28) / 28
}
