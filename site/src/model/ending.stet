// How a year ends for a job, found by the quick run that the starting days and the odds rest on.
//
// The page asks two things of a year. Its Outcome says whether the start was safe, and its Kind is
// how the odds count it. Neither follows from the other, so both are read from its Ending.
import ./calendar { last_day, new_year, year_days }
import ./diary { Diary, entry_before }
import ./entry { Entry, bare_site }
import ./job { Job }
import ./weather { Year }

// A wall that loses no course may or may not be up by 31 December, and hard by 30 July.
table Ending        | outcome: Outcome | kind: Kind {
  frosted           | :frosted         | :frosted
  late_and_not_hard | :unfinished      | :not_hard
  up_but_not_hard   | :safe            | :not_hard
  late_but_hard     | :unfinished      | :late
  up_and_hard       | :safe            | :good
}

// A start so late that the crew hardly lays a stone takes no damage, but it builds no wall either.
// So a start is only safe if the wall is also up by the new year.
pub type Outcome = safe | frosted | unfinished

// A year is the first of these that fits. All but the last are bad years.
pub table Kind | label: Str {
  frosted      | "frosted"
  not_hard     | "not hard"
  late         | "late"
  good         | "good"
}

pub fn outcome(job: Job, year: Year) -> Outcome {
  claim never panics
  claim if Diary(job, year) returns whole { result == outcome_of(whole) }

  play(job, year).outcome
}

pub fn kind(job: Job, year: Year) -> Kind {
  claim never panics
  claim if Diary(job, year) returns whole { result == kind_of(whole) }

  play(job, year).kind
}

// This runs thousands of times for each change, so it keeps no diary, and stops as soon as it
// knows.
fn play(job: Job, year: Year) -> Ending {
  claim never panics
  claim if Diary(job, year) returns whole { result == ending_of(whole) }

  var entry = bare_site(job), is_up_in_time = false
  for day in job.plan.start..year_days {
    invariant entry.fits(job) and entry.tally.is_within(day)
    invariant entry.tally.frostings == 0 and not entry.is_settled(job)
    invariant if Diary(job, year) returns whole { entry == entry_before(whole.entries, day, job) }
    invariant if Diary(job, year) returns whole {
      so_far = entry_before(whole.entries, min(day, new_year), job)
      is_up_in_time == (so_far.tally.laying_days == job.days_to_lay())
    }

    entry = entry.next(day, year[day], job)

    // The year's last entry follows from this one, which is why it's safe to stop early.
    prove if Diary(job, year) returns whole {
      entry == whole.entries[day] and entry.leads_to(whole.entries[last_day], job)
    }

    if entry.tally.frostings > 0 { return :frosted }
    if day < new_year and entry.tally.laying_days >= job.days_to_lay() { is_up_in_time = true }
    if entry.is_settled(job) {
      return if is_up_in_time { :up_and_hard } else { :late_but_hard }
    }
  }

  prove if Diary(job, year) returns whole { entry == whole.entries[last_day] }
  if is_up_in_time { :up_but_not_hard } else { :late_and_not_hard }
}

// These three say the same of a whole diary, without the table or the quick run, which they check.

pub spec fn outcome_of(diary: Diary) -> Outcome {
  if diary.totals().frostings > 0 { return :frosted }
  is_up = diary.entries[new_year - 1].tally.laying_days == diary.job.days_to_lay()
  if is_up { :safe } else { :unfinished }
}

pub spec fn kind_of(diary: Diary) -> Kind {
  if diary.entries.sum(Entry.damaged_count) > 0 { return :frosted }
  is_hard = every course in diary.entries[last_day].courses { course.stage is :hard }
  if not (diary.is_built_by(last_day) and is_hard) { return :not_hard }
  if diary.is_built_by(new_year - 1) { :good } else { :late }
}

spec fn ending_of(diary: Diary) -> Ending {
  is_hard = diary.entries[last_day].is_settled(diary.job)
  match outcome_of(diary) {
    :frosted => :frosted
    :safe => if is_hard { :up_and_hard } else { :up_but_not_hard }
    :unfinished => if is_hard { :late_but_hard } else { :late_and_not_hard }
  }
}
