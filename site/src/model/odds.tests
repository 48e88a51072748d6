import ./comparison { Scenario }
import ./plan { Plan }
import ./prospect { number_of }

fn odds_of(plan: Plan) -> Odds { Odds(Job { plan }, Scenario {}.prospect(:a).years()) }

fn Odds.counts(self) -> List<Int> { Kind.all.map(kind => @count(kind)) }

test "the odds of the plans that the page opens with" {
  a = odds_of(Scenario {}.a)
  expect a.counts() == [41, 0, 0, 19]
  expect a.average() == Quote { days: 29.0, pounds: 15_312, is_final: true }
  expect a.highest() == Quote { days: 42, pounds: 22_314, is_final: true }
  expect a.dearest_year() == number_of(:harsh, 16)

  b = odds_of(Scenario {}.b)
  expect b.counts() == [27, 0, 0, 33] and b.average().days == 23.7
  expect b.average().pounds == 12_983 and b.highest().pounds == 19_680
  expect b.dearest_year() == number_of(:harsh, 13)
}

test "of three runs that tie for the highest cost, the lowest is named" {
  odds = odds_of(Plan { length: 17, crew: 1, start: 273 })
  expect odds.counts() == [0, 13, 47, 0]
  expect odds.average() is Quote { pounds: 13_061, is_final: false, .. }
  expect odds.dearest_year() == number_of(:harsh, 9)
  for run in [9, 15, 16] {
    expect odds.trials[number_of(:harsh, run)].quote.pounds == 13_086
  }
}

test "a floor in any year makes the highest cost a floor, though its own year's is final" {
  odds = odds_of(Plan { mortar: :putty, start: 10 })
  expect odds.count(:frosted) == 24 and odds.trials.count(it => not it.quote.is_final) == 3
  expect odds.average() is Quote { pounds: 12_649, is_final: false, .. }
  expect odds.highest() is Quote { pounds: 21_048, is_final: false, .. }
  expect odds.trials[odds.dearest_year()].quote.is_final
}

// Every year takes 10 days and £100, but the last few each take a day and a pound more.
fn odds_with(dearer_years: Int) -> Odds {
  trials = List.filled_by(year_count, number => {
    extra = if number >= year_count - dearer_years { 1 } else { 0 }
    Trial { kind: :good, quote: Quote { days: 10 + extra, pounds: 100 + extra, is_final: true } }
  })

  Odds { trials }
}

test "half a pound, and half a tenth of a day, round up" {
  expect [29, 30].map(years => odds_with(years).average().pounds) == [100, 101]
  expect [2, 3].map(years => odds_with(years).average().days) == [10.0, 10.1]
}

test "a tie goes to the milder season before the lower run" {
  expect odds_with(21).dearest_year() == number_of(:ordinary, 20)
}
