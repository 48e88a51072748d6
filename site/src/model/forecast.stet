// A plan's odds, and the bad years that it would have from each other starting day.
import ./calendar { new_year }
import ./job { Job }
import ./odds { Odds, bad_years_of, count_bad_years }
import ./plan { Plan, StartDay }
import ./prospect { Prospect }
import ./starts { starting_on }

pub const max_risk = 30

// The bad years, out of the sixty, that she can stand.
pub type Risk = Int where 0 <= it <= max_risk

pub type Forecast {
  pub readonly prospect: Prospect,
  pub readonly odds: Odds,
  // This has a count for each day from 1 August to 31 December.
  pub readonly bad_by_start: List<Int>,
}
  claim @odds.are_for(@prospect.job, @prospect.years())
  claim @odds.bad_years() == bad_years_of(@prospect.job, @prospect.years())
  claim @bad_by_start.size == new_year and every start in 0..new_year {
    moved = Job { ..@prospect.job, plan: Plan { ..@prospect.job.plan, start } }
    @bad_by_start[start] == bad_years_of(moved, @prospect.years())
  }

// This plays over 9,000 years, which takes seconds for the largest walls.
pub fn Forecast.new(prospect: Prospect) -> Forecast {
  claim never panics
  claim terminates
  claim result.prospect == prospect

  years = prospect.years()
  bad_by_start =
    List.filled_by(new_year, start => count_bad_years(starting_on(prospect.job, start), years))
  Forecast { prospect, odds: Odds(prospect.job, years), bad_by_start }
}

pub fn Forecast.deadline(self, risk: Risk) -> StartDay? {
  claim never panics
  claim if result is some(day) { day < new_year and @bad_by_start[day] <= risk }
  claim every later in (result else -1) + 1..new_year { @bad_by_start[later] > risk }

  StartDay.of(try @bad_by_start.find_last_where(bad => bad <= risk))
}

// How many days before the deadline exceed her risk themselves.
pub fn Forecast.earlier_too_risky(self, risk: Risk) -> Int {
  claim result
    == if @deadline(risk) is some(day) {
      day + 1 - @bad_by_start.count(bad => bad <= risk)
    } else {
      0
    }

  // Unless she's warned, she can start on any day before one that's within her risk.
  claim every later, bad in @bad_by_start {
    if result == 0 and bad <= risk {
      every day in 0..later { @bad_by_start[day] <= risk }
    }
  }

  deadline = @deadline(risk) else return 0
  @bad_by_start[..deadline].count(bad => bad > risk)
}
