// The odds and the advice as README.md words them, from the plain model's years.
import random
import ./advice { Advice, Answer, Remedy }
import ./bill { Quote }
import ./comparison { Scenario }
import ./estimates { Estimates }
import ./forecast { Forecast }
import ./job { Job }
import ./odds { Tenths }
import ./plain { plain_trial }
import ./plan { Mortar, Plan }
import ./trial { Trial }
import ./weather { Climate, Season }

fn sixty(plan: Plan, scenario: Scenario) -> List<Trial> {
  var trials = List<Trial>()
  for season in [Season.mild, Season.ordinary, Season.harsh] {
    for pattern in 1..=20 {
      year = Climate { ..scenario.climate, season, pattern }.year()
      trials.push(plain_trial(Job { plan, estimates: scenario.estimates }, year))
    }
  }

  trials
}

fn bad(trials: [Trial]) -> Int { trials.count(it => it.kind != :good) }

fn a_sixtieth(total: Int) -> Int {
  total / 60 + (if total % 60 >= 30 { 1 } else { 0 })
}

fn average(trials: [Trial]) -> Quote<Tenths> {
  Quote {
    days: Tenths.units(a_sixtieth(trials.sum(it => it.quote.days * 10))),
    pounds: a_sixtieth(trials.sum(it => it.quote.pounds)),
    is_final: not trials.any(it => not it.quote.is_final),
  }
}

fn plain_answer(trials: [Trial], risk: Int) -> Answer {
  frosted = trials.count(it => it.kind == :frosted)
  if frosted > 30 { return :not_like_this }
  if frosted > risk { return :gamble }
  if trials.count(it => it.kind is :frosted | :not_hard) > risk { return :too_soon_to_say }
  if bad(trials) > risk { :not_by_new_year } else { :take_it_on }
}

fn plain_changes(scenario: Scenario) -> List<Plan> {
  plan = scenario.a

  // Each list has the best of its kind first.
  choices = [
    List.filled_by(153, i => Plan { ..plan, start: 152 - i }),
    List.filled_by(120 - plan.stock, i => Plan { ..plan, stock: plan.stock + i + 1 }),
    List.filled_by(6 - plan.crew, i => Plan { ..plan, crew: plan.crew + i + 1 }),
    Mortar.all
      .map(mortar => Plan { ..plan, mortar })
      .sorted_by(it => average(sixty(it, scenario)).pounds),
  ]
  var found = List<Plan>()
  if bad(sixty(plan, scenario)) > scenario.risk {
    for plans in choices {
      if plans.first_where(it => bad(sixty(it, scenario)) <= scenario.risk) is some(best) {
        found.push(best)
      }
    }
  }

  if plan.start != 273 { found.push(Plan { ..plan, start: 273 }) }
  found
}

// These are walls that some change might save, which generated values seldom are.
fn autumn_scenario(seed: Int) -> Scenario {
  var dice = random.new(seed)
  plan = Plan {
    length: 2 + dice.below(20),
    courses: 2 + dice.below(8),
    start: 15 + dice.below(70),
    crew: 1 + dice.below(3),
    mortar: Mortar.all[dice.below(4)],
    stock: dice.below(20),
    repairs_at_once: dice.below(2) == 0,
  }

  Scenario {
    a: plan,
    climate: Climate { snaps: [dice.below(20), dice.below(52)], snap_depth: 2 + dice.below(12) },
    estimates: Estimates { nhl5_price: 3 + dice.below(3), work_week: 2 + dice.below(6) },
    risk: dice.below(31),
  }
}

test "the odds and the advice agree with the plain model" {
  set_time_limit(120s)
  seed = each(0..32)
  var scenario = autumn_scenario(seed)
  if seed >= 24 { scenario.estimates.light_repair_from = 50 + (seed - 24) * 5 }
  given = Advice(Forecast(scenario.prospect(:a)), scenario.risk)
  trials = sixty(scenario.a, scenario)
  expect given.forecast.odds.trials == trials
  expect given.forecast.odds.average() == average(trials)
  expect advice.answer(given.forecast.odds, scenario.risk) == plain_answer(trials, scenario.risk)
  for start in 0..153 by 19 {
    expect given.forecast.bad_by_start[start] == bad(sixty(Plan { ..scenario.a, start }, scenario))
  }

  plans = plain_changes(scenario)
  expect given.suggestions.map(it => it.remedy.applied_to(Job { plan: scenario.a }).plan) == plans
  for i, plan in plans {
    expect given.suggestions[i].odds.trials == sixty(plan, scenario)
  }
}
