// Two plans, put through one year of weather.
import json { Json }
import ./bill { Bill }
import ./diary { Diary }
import ./estimates { Estimates }
import ./job { Job }
import ./plan { Plan }
import ./starts { Outcome }
import ./weather { Climate, Season, Year }

pub table Side | label: Str | letter: Str {
  a            | "Plan A"   | "A"
  b            | "Plan B"   | "B"
}

pub fn Side.other(self) -> Side {
  if self == :a { :b } else { :a }
}

// All that the mason can set. The page opens on the same wall, begun on 26 September in two ways.
pub data Scenario {
  a: Plan = Plan { start: 56 },
  b: Plan = Plan { start: 56, mortar: :nhl5, stock: 12 },
  climate: Climate = Climate {},
  estimates: Estimates = Estimates {},
}

pub Scenario is Json

pub fn Scenario.plan(self, side: Side) -> edit Plan {
  if side == :a { @a } else { @b }
}

pub fn Scenario.in_season(self, season: Season) -> Scenario {
  // The three seasons share the plans, the estimates, the run of weather and the cold snaps.
  claim result.climate.season == season
  claim self
    == Scenario { ..result, climate: Climate { ..result.climate, season: @climate.season } }

  Scenario { ..self, climate: Climate { ..@climate, season } }
}

// How one plan fares, and how it would have fared from each other starting day.
pub data Outlook { diary: Diary, bill: Bill, starts: List<Outcome> }

fn outlook(job: Job, year: Year) -> Outlook {
  diary = Diary(job, year)
  Outlook { bill: bill.total(diary), starts: starts.outcomes(diary.job, diary.year), diary }
}

pub type Comparison { pub readonly year: Year, a: Outlook, b: Outlook }
  // Compared plans face identical weather, which is also the weather that's charted.
  claim @a.diary.year == @year and @b.diary.year == @year

pub fn Comparison.new(scenario: Scenario) -> Comparison {
  claim result.year == scenario.climate.year()
  claim result.a.diary.job == Job { plan: scenario.a, estimates: scenario.estimates }
  claim result.b.diary.job == Job { plan: scenario.b, estimates: scenario.estimates }

  year = scenario.climate.year()
  a = outlook(Job { plan: scenario.a, estimates: scenario.estimates }, year)
  b = outlook(Job { plan: scenario.b, estimates: scenario.estimates }, year)
  Comparison { year, a, b }
}

pub fn Comparison.of(self, side: Side) -> read Outlook {
  if side == :a { @a } else { @b }
}
