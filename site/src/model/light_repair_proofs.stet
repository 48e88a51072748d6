// Proofs of what the estimate for light repairs may change, and what it never does. The rule itself
// is `Job.is_repair_light`, in job.stet.
import ./bill { rework_cost }
import ./calendar { Day, last_day, new_year }
import ./comparison { Outlook }
import ./diary { Diary, entry_before }
import ./ending { kind_of, outcome_of }
import ./entry { Entry }
import ./estimates { Estimates }
import ./forecast { Forecast, Risk }
import ./job { Job }
import ./night { Course }
import ./odds { bad_years_of }
import ./plan { StartDay }
import ./prospect { Prospect, Years }
import ./starts { starting_on }
import ./weather { Weather, Year }

// Each frost adds just the days that the rule gives, by the percentage that the list shows.
pub proof fn each_frost_adds_its_own_days(course: Course, job: Job) {
  require course.is_damaged

  spec whole = job.days_a_repair()
  spec added = course.days_lost(job)
  claim match course.stage {
    :tender(cure)
        if course.is_complete and job.percent_cured(cure) >= job.estimates.light_repair_from => {
      added == max(whole / 2, 1)
    }
    :in_repair(_, still_to_do) => added == whole - still_to_do
    :tender(_) => added == whole
    else => true
  }
}

// At "Never", every frost leaves a whole repair, and adds the days that it always did.
pub proof fn never_means_never(diary: Diary, day: Day, course: Course) {
  require diary.job.estimates.light_repair_from == 100
  require diary.entries[day].courses.has(course) and course.is_damaged

  claim not diary.job.is_repair_light(course)
  claim diary.job.days_to_mend(course) == diary.job.days_a_repair()
  claim course.days_lost(diary.job) == diary.job.days_a_repair() - course.stage.repair_days_left()
}

// No frost takes longer to mend, or costs more, than a whole repair. Nor is any free.
pub proof fn no_repair_outdoes_a_whole_one(diary: Diary, day: Day, course: Course) {
  require diary.entries[day].courses.has(course) and course.is_damaged

  spec job = diary.job
  claim 1 <= course.days_lost(job) <= job.days_a_repair()
  claim 0 < rework_cost(course.days_lost(job), 1, job) <= rework_cost(job.days_a_repair(), 1, job)
}

spec fn differ_only_in_the_dial(one: Job, other: Job) -> Bool {
  one.plan == other.plan
    and other.estimates
      == Estimates { ..one.estimates, light_repair_from: other.estimates.light_repair_from }
}

proof fn a_sound_day_is_the_same(before: Entry, day: Day, weather: Weather, one: Job, other: Job) {
  require differ_only_in_the_dial(one, other)
  require before.fits(one) and before.tally.is_within(day)
  require every course in before.courses { not course.is_damaged }

  spec (a, b) = (before.next(day, weather, one), before.next(day, weather, other))
  claim a.courses == b.courses and a.work == b.work

  prove identical(before.stages_next_day(weather, one), before.stages_next_day(weather, other))
  prove a.work == b.work and a.tally.laying_days == b.tally.laying_days
  prove every i, course in a.courses { course.is_complete == b.courses[i].is_complete }
  prove every i, course in a.courses { course.stage == b.courses[i].stage }
}

// Until the first frost there's nothing to repair, so two such diaries are the same up to it.
proof fn the_same_until_a_frost(one: Diary, other: Diary, day: Day) {
  require differ_only_in_the_dial(one.job, other.job) and one.year == other.year
  decreases day

  spec (a, b) = (one.entries[day], other.entries[day])
  claim (a.tally.frostings == 0) == (b.tally.frostings == 0)
  claim if a.tally.frostings == 0 {
    a == b and every course in a.courses { not course.is_damaged }
  }

  if day > 0 { the_same_until_a_frost(one, other, day - 1) }
  spec before = entry_before(one.entries, day, one.job)
  if day >= one.job.plan.start and before.tally.frostings == 0 {
    prove before == entry_before(other.entries, day, other.job)
    prove b == before.next(day, one.year[day], other.job)
    a_sound_day_is_the_same(before, day, one.year[day], one.job, other.job)
    prove a.tally.frostings == a.damaged_count() and b.tally.frostings == a.damaged_count()
  }
}

// A year's kind, and whether its start was safe, are the same wherever the dial is.
pub proof fn the_dial_changes_no_year(one: Diary, other: Diary) {
  require differ_only_in_the_dial(one.job, other.job) and one.year == other.year

  claim outcome_of(one) == outcome_of(other) and kind_of(one) == kind_of(other)

  the_same_until_a_frost(one, other, new_year - 1)
  the_same_until_a_frost(one, other, last_day)
}

// Playing a year never panics, but a proof has to be told that it doesn't run out of memory.
spec fn can_be_played(job: Job, year: Year) -> Bool {
  Diary(job, year) returns _ and ending.kind(job, year) returns _
}

// So every starting day fares the same, and the last safe one can't move.
pub proof fn the_dial_moves_no_safe_start(one: Outlook, other: Outlook) {
  require differ_only_in_the_dial(one.diary.job, other.diary.job)
  require one.diary.year == other.diary.year
  require every start in 0..new_year {
    can_be_played(starting_on(one.diary.job, start), one.diary.year)
      and can_be_played(starting_on(other.diary.job, start), one.diary.year)
  }

  claim one.starts == other.starts
  claim starts.last_safe(one.starts) == starts.last_safe(other.starts)

  spec (a, b, year) = (one.diary.job, other.diary.job, one.diary.year)
  prove every start in 0..new_year { one.starts[start] == other.starts[start] } by {
    the_dial_changes_no_year(Diary(starting_on(a, start), year), Diary(starting_on(b, start), year))
  }
}

spec fn both_can_be_played(one: Job, other: Job, years: Years) -> Bool {
  every year in years { can_be_played(one, year) and can_be_played(other, year) }
}

proof fn the_kind_is_the_same(one: Job, other: Job, year: Year) {
  require differ_only_in_the_dial(one, other)
  require can_be_played(one, year) and can_be_played(other, year)

  claim ending.kind(one, year) == ending.kind(other, year)

  the_same_until_a_frost(Diary(one, year), Diary(other, year), new_year - 1)
  the_same_until_a_frost(Diary(one, year), Diary(other, year), last_day)
}

proof fn the_kinds_are_the_same(one: Job, other: Job, years: Years) {
  require differ_only_in_the_dial(one, other) and both_can_be_played(one, other, years)

  claim every year in years { ending.kind(one, year) == ending.kind(other, year) }
  claim bad_years_of(one, years) == bad_years_of(other, years)

  prove every year in years { ending.kind(one, year) == ending.kind(other, year) } by {
    the_kind_is_the_same(one, other, year)
  }
}

// Nor does the kind of any of the sixty years change, or the deadline at any risk.
pub proof fn the_dial_moves_no_deadline(one: Forecast, other: Forecast, risk: Risk) {
  require differ_only_in_the_dial(one.prospect.job, other.prospect.job)
  require other.prospect == Prospect { ..one.prospect, job: other.prospect.job }
  require every start: StartDay {
    both_can_be_played(
      starting_on(one.prospect.job, start),
      starting_on(other.prospect.job, start),
      one.prospect.years(),
    )
  }

  claim every i, it in one.odds.trials { it.kind == other.odds.trials[i].kind }
  claim one.bad_by_start == other.bad_by_start
  claim one.deadline(risk) == other.deadline(risk)

  spec (a, b, years) = (one.prospect.job, other.prospect.job, one.prospect.years())
  prove other.prospect.years() == years
  the_kinds_are_the_same(a, b, years)
  prove every start in 0..new_year { one.bad_by_start[start] == other.bad_by_start[start] } by {
    the_kinds_are_the_same(starting_on(a, start), starting_on(b, start), years)
  }
}
