import ./bill { Quote }
import ./comparison { Comparison, Scenario }
import ./samples { small_job, year_with_frosts }
import ./trial { Kind, Trial }
import ./weather { Climate }

test "the advised stock saves the wall, and one cover fewer doesn't" (job: Job, climate: Climate) {
  diary = Diary(job, climate.year())
  stock = enough_covers(diary) else {
    expect Remedy.stock(max_stock).tried_on(diary).totals().frostings > 0
    return
  }

  expect Remedy.stock(stock).tried_on(diary).totals().frostings == 0
  expect stock == 0 or Remedy.stock(stock - 1).tried_on(diary).totals().frostings > 0

  // It's only suggested for a wall that's damaged, so it always means more covers than she has.
  expect (stock > job.plan.stock) == (diary.totals().frostings > 0)
}

test "two tender courses need two covers each" {
  expect enough_covers(Diary(small_job(), year_with_frosts([4]))) == 4
}

test "spring is all that's left for a wall that no start or stock can save" {
  var scenario = Scenario {
    a: Plan { length: 30, courses: 16, crew: 6, start: 80, mortar: :putty },
  }

  scenario.estimates.cover_length = 2
  scenario.estimates.putty_days = 60
  expect remedies(Comparison(scenario).of(:a)) == [:wait_for_spring]
}

test "a plan is offered just the changes that could help it" {
  compared = Comparison(Scenario {})
  expect remedies(compared.of(:a)) == [:start_on(44), :stock(27), :wait_for_spring]
  expect remedies(compared.of(:b)) == [:wait_for_spring]
  expect remedies(Comparison(Scenario { a: Plan { start: may_day } }).of(:a)) == [:start_on(44)]
}

fn answer_for(frosted: Int, not_hard: Int, late: Int, risk: Risk) -> Answer {
  var trials = List<Trial>()
  for i, years in [frosted, not_hard, late, year_count - frosted - not_hard - late] {
    trials.grow_by(years, Trial {
      kind: Kind.all[i],
      days: 1,
      cost: Quote { pounds: 1, is_final: true },
    })
  }

  answer(Odds { trials }, risk)
}

test answer_for {
  31, 0, 0, 30 => :not_like_this
  30, 0, 0, 30 => :take_it_on
  30, 9, 9, 29 => :gamble
  7, 0, 0, 6   => :gamble
  6, 1, 9, 6   => :too_soon_to_say
  0, 60, 0, 30 => :too_soon_to_say
  3, 3, 1, 6   => :not_by_new_year
  2, 2, 2, 6   => :take_it_on
  0, 0, 1, 0   => :not_by_new_year
  0, 0, 0, 0   => :take_it_on
}
