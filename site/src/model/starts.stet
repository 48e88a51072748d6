// The same job tried on every starting day from 1 August to 31 December.
import ./calendar { last_day, new_year, year_days }
import ./diary { Diary, entry_before }
import ./entry { bare_site }
import ./job { Job }
import ./plan { Plan, StartDay }
import ./weather { Year }

// A start so late that the crew hardly lays a stone takes no damage, but it builds no wall either.
// So a start is only safe if the wall is also up by the new year.
pub type Outcome = safe | frosted | unfinished

pub spec fn outcome_of(diary: Diary) -> Outcome {
  if diary.totals().frostings > 0 { return :frosted }
  is_up = diary.entries[new_year - 1].tally.laying_days == diary.job.days_to_lay()
  if is_up { :safe } else { :unfinished }
}

// Each day has the outcome that this job's whole diary would have in this year, if begun that day.
pub spec fn are_outcomes_of(outcomes: [Outcome], job: Job, year: Year) -> Bool {
  outcomes.size == new_year and every start in 0..new_year {
    moved = Job { ..job, plan: Plan { ..job.plan, start } }
    if Diary(moved, year) returns whole { outcomes[start] == outcome_of(whole) }
  }
}

pub fn starting_on(job: Job, start: StartDay) -> Job {
  Job { ..job, plan: Plan { ..job.plan, start } }
}

// The outcome for each starting day.
pub fn outcomes(job: Job, year: Year) -> List<Outcome> {
  claim are_outcomes_of(result, job, year)
  claim if job.plan.start < new_year and Diary(job, year) returns whole {
    result[job.plan.start] == outcome_of(whole)
  }

  List.filled_by(new_year, start => outcome(starting_on(job, start), year))
}

pub fn last_safe(outcomes: [Outcome]) -> Int? {
  claim (result is none) == not outcomes.has(:safe)
  claim if result is some(day) {
    outcomes[day] == :safe and not outcomes[day + 1..].has(:safe)
  }

  outcomes.find_last_where(outcome => outcome == :safe)
}

// How many days before the last safe start aren't safe themselves.
pub fn earlier_unsafe(outcomes: [Outcome]) -> Int {
  claim result
    == if last_safe(outcomes) is some(last) {
      last + 1 - outcomes.count(outcome => outcome == :safe)
    } else {
      0
    }

  // She reads the last safe start as a deadline, so no unsafe day before a safe one goes
  // unmentioned.
  claim every later, outcome in outcomes {
    if result == 0 and outcome == :safe {
      every day in 0..later { outcomes[day] == :safe }
    }
  }

  last = last_safe(outcomes) else return 0
  outcomes[..last].count(outcome => outcome != :safe)
}

fn outcome(job: Job, year: Year) -> Outcome {
  claim never panics
  claim if Diary(job, year) returns whole { result == outcome_of(whole) }

  match ending(job, year) {
    :frosted => :frosted
    :spared(is_up_in_time, _) => if is_up_in_time { :safe } else { :unfinished }
  }
}

pub type Ending = frosted | spared(is_up_in_time: Bool, ends_hard: Bool)

spec fn ending_of(diary: Diary) -> Ending {
  if outcome_of(diary) == :frosted { return :frosted }
  :spared(outcome_of(diary) == :safe, diary.entries[last_day].is_settled(diary.job))
}

// This runs thousands of times for each change, so it keeps no diary, and stops as soon as it
// knows.
pub fn ending(job: Job, year: Year) -> Ending {
  claim never panics
  claim if Diary(job, year) returns whole { result == ending_of(whole) }

  var entry = bare_site(job), is_up_in_time = false
  for day in job.plan.start..year_days {
    invariant entry.fits(job) and entry.tally.is_within(day)
    invariant entry.tally.frostings == 0
    invariant if Diary(job, year) returns whole { entry == entry_before(whole.entries, day, job) }
    invariant if Diary(job, year) returns whole {
      so_far = entry_before(whole.entries, min(day, new_year), job)
      is_up_in_time == (so_far.tally.laying_days == job.days_to_lay())
    }

    entry = entry.next(day, year[day], job)

    // The year's last entry follows from this one, which is why it's safe to stop early.
    prove if Diary(job, year) returns whole {
      entry == whole.entries[day] and entry.leads_to(whole.entries[last_day], job)
    }

    if entry.tally.frostings > 0 { return :frosted }
    if day < new_year and entry.tally.laying_days >= job.days_to_lay() { is_up_in_time = true }
    if entry.is_settled(job) { return :spared(is_up_in_time, true) }
  }

  :spared(is_up_in_time, false)
}
