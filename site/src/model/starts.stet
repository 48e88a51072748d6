// The same job tried on every starting day from 1 August to 31 December.
import ./calendar { new_year }
import ./diary { Diary }
import ./ending { Outcome, outcome_of }
import ./job { Job }
import ./plan { Plan, StartDay }
import ./weather { Year }

// Each day has the outcome that this job's whole diary would have in this year, if begun that day.
pub spec fn are_outcomes_of(outcomes: [Outcome], job: Job, year: Year) -> Bool {
  outcomes.size == new_year and every start in 0..new_year {
    moved = Job { ..job, plan: Plan { ..job.plan, start } }
    if Diary(moved, year) returns whole { outcomes[start] == outcome_of(whole) }
  }
}

pub fn starting_on(job: Job, start: StartDay) -> Job {
  Job { ..job, plan: Plan { ..job.plan, start } }
}

// The outcome for each starting day.
pub fn outcomes(job: Job, year: Year) -> List<Outcome> {
  claim are_outcomes_of(result, job, year)
  claim if job.plan.start < new_year and Diary(job, year) returns whole {
    result[job.plan.start] == outcome_of(whole)
  }

  List.filled_by(new_year, start => ending.outcome(starting_on(job, start), year))
}

pub fn last_safe(outcomes: [Outcome]) -> Int? {
  claim (result is none) == not outcomes.has(:safe)
  claim if result is some(day) {
    outcomes[day] == :safe and not outcomes[day + 1..].has(:safe)
  }

  outcomes.find_last_where(outcome => outcome == :safe)
}

// How many days before the last safe start aren't safe themselves.
pub fn earlier_unsafe(outcomes: [Outcome]) -> Int {
  claim result
    == if last_safe(outcomes) is some(last) {
      last + 1 - outcomes.count(outcome => outcome == :safe)
    } else {
      0
    }

  // She reads the last safe start as a deadline, so no unsafe day before a safe one goes
  // unmentioned.
  claim every later, outcome in outcomes {
    if result == 0 and outcome == :safe {
      every day in 0..later { outcomes[day] == :safe }
    }
  }

  last = last_safe(outcomes) else return 0
  outcomes[..last].count(outcome => outcome != :safe)
}
