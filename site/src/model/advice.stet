// Whether to take the wall on, and the single changes that might save it.
import ./calendar { may_day }
import ./forecast { Forecast, Risk }
import ./job { Job }
import ./odds { Odds, bad_years_of, count_bad_years }
import ./plan { Crew, Mortar, Plan, StartDay, Stock, max_crew, max_stock }
import ./prospect { Prospect, Years, year_count }

pub type Remedy = start_on(StartDay) | stock(Stock) | crew(Crew) | mortar(Mortar) | wait_for_spring

// The same job with this one change.
pub fn Remedy.applied_to(self, job: Job) -> Job {
  claim result.estimates == job.estimates

  spec before = job.plan
  spec after = result.plan
  claim match self {
    :start_on(start) => after.start == start and before == Plan { ..after, start: before.start }
    :stock(stock) => after.stock == stock and before == Plan { ..after, stock: before.stock }
    :crew(crew) => after.crew == crew and before == Plan { ..after, crew: before.crew }
    :mortar(mortar) => after.mortar == mortar and before == Plan { ..after, mortar: before.mortar }
    :wait_for_spring => after.start == may_day and before == Plan { ..after, start: before.start }
  }

  changed = match self {
    :start_on(start) => Plan { ..job.plan, start }
    :stock(stock) => Plan { ..job.plan, stock }
    :crew(crew) => Plan { ..job.plan, crew }
    :mortar(mortar) => Plan { ..job.plan, mortar }
    :wait_for_spring => Plan { ..job.plan, start: may_day }
  }

  Job { ..job, plan: changed }
}

// The answers to "Take it on, or wait?", from the worst to the best.
pub type Answer = not_like_this | gamble | too_soon_to_say | not_by_new_year | take_it_on

pub fn answer(odds: Odds, risk: Risk) -> Answer {
  claim never panics

  spec lost = odds.count(:frosted)
  spec unsound = lost + odds.count(:not_hard)
  claim match result {
    :not_like_this => lost > 30
    :gamble => risk < lost <= 30
    :too_soon_to_say => lost <= risk < unsound
    :not_by_new_year => unsound <= risk < unsound + odds.count(:late)
    :take_it_on => odds.count(:good) >= 60 - risk
  }

  // She's never told to take on more than she can stand, nor put off a wall that's within it.
  claim (result == :take_it_on) == (odds.bad_years() <= risk)

  frosted = odds.count(:frosted)
  if frosted > year_count / 2 { return :not_like_this }
  if frosted > risk { return :gamble }
  if frosted + odds.count(:not_hard) > risk { return :too_soon_to_say }
  if odds.bad_years() > risk { :not_by_new_year } else { :take_it_on }
}

pub data Suggestion { remedy: Remedy, odds: Odds }

// The suggestions are kept with what they answer, so that the page can tell when they're outdated.
pub type Advice {
  pub readonly forecast: Forecast,
  pub readonly risk: Risk,
  pub readonly suggestions: List<Suggestion>,
}
  claim @suggestions.map(it => it.remedy) == remedies(@forecast, @risk)
  claim every it in @suggestions {
    it.odds.are_for(it.remedy.applied_to(@forecast.prospect.job), @forecast.prospect.years())
  }
  claim every it in @suggestions {
    it.remedy == :wait_for_spring or it.odds.bad_years() <= @risk
  }

pub fn Advice.new(forecast: Forecast, risk: Risk) -> Advice {
  claim never panics
  claim terminates
  claim result.forecast == forecast and result.risk == risk

  (job, years) = (forecast.prospect.job, forecast.prospect.years())
  suggestions = remedies(forecast, risk)
    .map(remedy => Suggestion { remedy, odds: Odds(remedy.applied_to(job), years) })
  Advice { forecast, risk, suggestions }
}

// Once she has taken a suggestion, the page gives the odds that it promised. Unless it was to wait
// for spring, she's then told to take the wall on.
pub proof fn a_suggestion_keeps_its_promise(advice: Advice, taken: Suggestion, after: Forecast) {
  require advice.suggestions.has(taken)
  require after.prospect == Prospect {
    ..advice.forecast.prospect,
    job: taken.remedy.applied_to(advice.forecast.prospect.job),
  }

  claim after.odds == taken.odds
  claim taken.remedy == :wait_for_spring or answer(after.odds, advice.risk) == :take_it_on
}

spec fn Remedy.place(self) -> Int {
  match self {
    :start_on(_) => 1
    :stock(_) => 2
    :crew(_) => 3
    :mortar(_) => 4
    :wait_for_spring => 5
  }
}

fn remedies(forecast: Forecast, risk: Risk) -> List<Remedy> {
  claim never panics
  claim terminates

  spec hers = forecast.prospect.job
  spec sixty = forecast.prospect.years()
  spec needs_help = answer(forecast.odds, risk) != :take_it_on
  claim every remedy: Remedy {
    result.has(remedy) == match remedy {
      :start_on(day) => needs_help and forecast.deadline(risk) == day
      :stock(stock) => needs_help and enough_covers(hers, sixty, risk) == stock
      :crew(crew) => needs_help and enough_masons(hers, sixty, risk) == crew
      :mortar(mortar) => needs_help and cheapest_mortar(hers, sixty, risk) == mortar
      :wait_for_spring => hers.plan.start != may_day
    }
  }

  claim every remedy in result {
    remedy == :wait_for_spring or bad_years_of(remedy.applied_to(hers), sixty) <= risk
  }

  claim every i in 1..result.size { result[i - 1].place() < result[i].place() }

  job = forecast.prospect.job
  var found = List<Remedy>()
  if answer(forecast.odds, risk) != :take_it_on {
    years = forecast.prospect.years()
    if forecast.deadline(risk) is some(day) { found.push(:start_on(day)) }
    if enough_covers(job, years, risk) is some(stock) { found.push(:stock(stock)) }
    if enough_masons(job, years, risk) is some(crew) { found.push(:crew(crew)) }
    if cheapest_mortar(job, years, risk) is some(mortar) { found.push(:mortar(mortar)) }
  }

  if job.plan.start != may_day { found.push(:wait_for_spring) }
  found
}

fn would_do(remedy: Remedy, job: Job, years: Years, risk: Risk) -> Bool {
  claim result == (bad_years_of(remedy.applied_to(job), years) <= risk)

  count_bad_years(remedy.applied_to(job), years) <= risk
}

// The smallest larger stock that would do.
fn enough_covers(job: Job, years: Years, risk: Risk) -> Stock? {
  claim never panics
  claim if result is some(stock) {
    stock > job.plan.stock and would_do(:stock(stock), job, years, risk)
  }

  claim every fewer: Stock {
    if job.plan.stock < fewer and (if result is some(stock) { fewer < stock }) {
      not would_do(:stock(fewer), job, years, risk)
    }
  }

  for stock in job.plan.stock + 1..=max_stock {
    if would_do(:stock(stock), job, years, risk) { return stock }
  }

  none
}

// The smallest larger crew that would do. A still larger one may not, since it leaves more courses
// tender at once.
fn enough_masons(job: Job, years: Years, risk: Risk) -> Crew? {
  claim never panics
  claim if result is some(crew) {
    crew > job.plan.crew and would_do(:crew(crew), job, years, risk)
  }

  claim every fewer: Crew {
    if job.plan.crew < fewer and (if result is some(crew) { fewer < crew }) {
      not would_do(:crew(fewer), job, years, risk)
    }
  }

  for crew in job.plan.crew + 1..=max_crew {
    if would_do(:crew(crew), job, years, risk) { return crew }
  }

  none
}

// Of the mortars that would do, the one with the lowest average as shown, or the first that ties.
fn cheapest_mortar(job: Job, years: Years, risk: Risk) -> Mortar? {
  claim never panics
  claim if result is some(mortar) { would_do(:mortar(mortar), job, years, risk) }
  claim every other: Mortar {
    if would_do(:mortar(other), job, years, risk) {
      result is some(best)
        and average_with(best, job, years) <= average_with(other, job, years)
        and (Int(best) <= Int(other)
          or average_with(best, job, years) < average_with(other, job, years))
    }
  }

  Mortar.all
    .filter(mortar => would_do(:mortar(mortar), job, years, risk))
    .min_by(mortar => average_with(mortar, job, years))
}

fn average_with(mortar: Mortar, job: Job, years: Years) -> Int {
  claim never panics
  claim result == Odds(Job { ..job, plan: Plan { ..job.plan, mortar } }, years).average().pounds

  Odds(Remedy.mortar(mortar).applied_to(job), years).average().pounds
}
