// Two plans, put through one year of weather.
import json { Json }
import ./bill { Bill, Quote }
import ./calendar { new_year }
import ./diary { Diary }
import ./ending { Outcome, outcome_of }
import ./entry { Entry }
import ./estimates { Estimates }
import ./forecast { Forecast, Risk }
import ./job { Job }
import ./plan { Plan }
import ./prospect { Prospect, YearNumber, number_of, run_of, season_of }
import ./starts { are_outcomes_of }
import ./trial { Trial }
import ./weather { Climate, Season, Year }

pub table Side | label: Str | letter: Str {
  a            | "Plan A"   | "A"
  b            | "Plan B"   | "B"
}

pub fn Side.other(self) -> Side {
  if self == :a { :b } else { :a }
}

// All that the mason can set. The page opens on the same wall, begun on 26 September in two ways.
pub data Scenario {
  a: Plan = Plan { start: 56 },
  b: Plan = Plan { start: 56, mortar: :nhl5, stock: 12 },
  climate: Climate = Climate {},
  estimates: Estimates = Estimates {},
  risk: Risk = 6,
}

pub Scenario is Json

pub fn Scenario.plan(self, side: Side) -> edit Plan {
  if side == :a { @a } else { @b }
}

pub fn Scenario.in_season(self, season: Season) -> Scenario {
  // The three seasons share the plans, the estimates, the run of weather and the cold snaps.
  claim result.climate.season == season
  claim self
    == Scenario { ..result, climate: Climate { ..result.climate, season: @climate.season } }

  Scenario { ..self, climate: Climate { ..@climate, season } }
}

pub fn Scenario.prospect(self, side: Side) -> Prospect {
  job = Job { plan: @plan(side), estimates: @estimates }
  Prospect { job, snaps: @climate.snaps, snap_depth: @climate.snap_depth }
}

// The same settings, with one of the sixty years on show.
pub fn Scenario.showing(take self, number: YearNumber) -> Scenario {
  claim number_of(result.climate.season, result.climate.pattern) == number

  // Which year is on show never changes what the odds and the advice are worked out from.
  claim every side: Side { result.prospect(side) == (old self).prospect(side) }

  Scenario {
    ..self,
    climate: Climate { ..@climate, season: season_of(number), pattern: run_of(number) },
  }
}

// How one plan fares, and how it would have fared from each other starting day.
pub type Outlook {
  pub readonly diary: Diary,
  pub readonly bill: Bill,
  pub readonly quote: Quote<Int>,
  pub readonly starts: List<Outcome>,
}
  // The bill, the quote and the starting days are about the diary's own job, in its own weather.
  claim @bill.charges_for(@diary.job.days_to_lay(), @diary.entries, @diary.job)
  claim bill.quote(@diary) returns _ and @quote == bill.quote(@diary)
  claim are_outcomes_of(@starts, @diary.job, @diary.year)
  claim if @diary.job.plan.start < new_year { @starts[@diary.job.plan.start] == outcome_of(@diary) }

fn outlook(job: Job, year: Year) -> Outlook {
  diary = Diary(job, year)
  Outlook {
    bill: bill.total(diary),
    quote: bill.quote(diary),
    starts: starts.outcomes(job, year),
    diary,
  }
}

// A start is never called safe if the wall loses a course, or still lacks one on 31 December.
pub proof fn a_safe_start_builds_a_sound_wall(shown: Outlook) {
  require shown.starts.get(shown.diary.job.plan.start) == :safe

  spec entries = shown.diary.entries
  claim every entry in entries {
    every course in entry.courses { not course.is_damaged }
  }

  claim every course in entries[new_year - 1].courses { course.stage is not :unlaid }
  claim shown.diary.is_built_by(new_year - 1)

  // No night's damage can hide in a total of zero.
  prove every entry in entries { entry.damaged_count() <= entries.sum(Entry.damaged_count) }
}

pub type Comparison { pub readonly year: Year, a: Outlook, b: Outlook }
  // Compared plans face identical weather, which is also the weather that's charted.
  claim @a.diary.year == @year and @b.diary.year == @year

pub fn Comparison.new(scenario: Scenario) -> Comparison {
  claim never panics
  claim terminates
  claim result.year == scenario.climate.year()
  claim result.a.diary.job == Job { plan: scenario.a, estimates: scenario.estimates }
  claim result.b.diary.job == Job { plan: scenario.b, estimates: scenario.estimates }

  year = scenario.climate.year()
  a = outlook(Job { plan: scenario.a, estimates: scenario.estimates }, year)
  b = outlook(Job { plan: scenario.b, estimates: scenario.estimates }, year)
  Comparison { year, a, b }
}

pub fn Comparison.of(self, side: Side) -> read Outlook {
  if side == :a { @a } else { @b }
}

// From the settings through to what a view is given: in any season, a plan's diary and its starting
// days are its own, in a year that has nothing to do with which plan it is.
pub proof fn each_plan_faces_the_chosen_weather(scenario: Scenario, season: Season, side: Side) {
  spec plan = match side {
    :a => scenario.a
    :b => scenario.b
  }

  spec job = Job { plan, estimates: scenario.estimates }
  spec year = Climate { ..scenario.climate, season }.year()
  spec shown = Comparison(scenario.in_season(season)).of(side)

  claim shown.diary.job == job and shown.diary.year == year
  claim are_outcomes_of(shown.starts, job, year)
}

pub proof fn both_plans_face_the_same_sixty_years(scenario: Scenario) {
  claim scenario.prospect(:a).years() == scenario.prospect(:b).years()
}

// Each of the sixty has the kind, days and cost that a plan's card is given with that year on show.
pub proof fn the_odds_agree_with_the_cards(
  scenario: Scenario,
  side: Side,
  number: YearNumber,
  worked_out: Forecast,
) {
  require worked_out.prospect == scenario.prospect(side)

  spec shown = Comparison(scenario.showing(number).in_season(season_of(number))).of(side)
  claim worked_out.odds.trials[number].sums_up(shown.diary)

  prove shown.diary.job == worked_out.prospect.job
  prove shown.diary.year == worked_out.prospect.years()[number]
  prove Diary(shown.diary.job, shown.diary.year) returns _
  prove shown.diary == Diary(shown.diary.job, shown.diary.year)
  prove worked_out.odds.trials[number] == Trial(shown.diary.job, shown.diary.year)
}
