import ./bill { Quote }
import ./comparison { Scenario }
import ./ending { Kind }
import ./estimates { Estimates }
import ./trial { Trial }

fn offered(plan: Plan, risk: Risk = 6, estimates: Estimates = Estimates {}) -> List<Remedy> {
  remedies(Forecast(Scenario { a: plan, estimates }.prospect(:a)), risk)
}

test "a plan is offered just the changes that would do, in order" {
  expect offered(Plan { start: 56 }) == [:start_on(24), :stock(36), :wait_for_spring]
  expect offered(Plan { start: 32 })
    == [:start_on(24), :stock(18), :crew(4), :mortar(:nhl5), :wait_for_spring]
  expect offered(Plan { start: 32 }, risk: 18) == [:wait_for_spring]
  expect offered(Plan { start: may_day }) == [:start_on(24)]
}

test "spring is all that's left for a wall that no single change can save" {
  estimates = Estimates {
    cover_length: 2,
    nhl5_days: 60,
    nhl35_days: 60,
    nhl2_days: 60,
    putty_days: 60,
  }

  plan = Plan { length: 30, courses: 16, crew: 6, start: 80, mortar: :putty }
  expect offered(plan, estimates: estimates) == [:wait_for_spring]
}

test "the cheapest mortar that would do is offered, or the first listed of those that tie" {
  plan = Plan { start: 10, mortar: :putty }
  for (price, mortar) in [(4, Mortar.nhl35), (3, Mortar.nhl2)] {
    estimates = Estimates { nhl2_days: 14, nhl2_price: price }
    expect offered(plan, estimates: estimates).has(:mortar(mortar))
  }
}

fn answer_for(frosted: Int, not_hard: Int, late: Int, risk: Risk) -> Answer {
  var trials = List<Trial>()
  for i, years in [frosted, not_hard, late, year_count - frosted - not_hard - late] {
    trials.grow_by(years, Trial {
      kind: Kind.all[i],
      quote: Quote { days: 1, pounds: 1, is_final: true },
    })
  }

  answer(Odds { trials }, risk)
}

test answer_for {
  31, 0, 0, 30 => :not_like_this
  30, 0, 0, 30 => :take_it_on
  30, 9, 9, 29 => :gamble
  7, 0, 0, 6   => :gamble
  6, 1, 9, 6   => :too_soon_to_say
  0, 60, 0, 30 => :too_soon_to_say
  3, 3, 1, 6   => :not_by_new_year
  2, 2, 2, 6   => :take_it_on
  0, 0, 1, 0   => :not_by_new_year
  0, 0, 0, 0   => :take_it_on
}
