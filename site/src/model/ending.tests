import ./bill { Quote }
import ./samples { small_job, year_with_frosts }
import ./trial { Trial }

test "a wall that's up on 31 December is good, and one that takes a day longer is late" {
  // It takes six days to lay.
  expect kind(small_job(start: new_year - 6), year_with_frosts([])) == :good
  expect kind(small_job(start: new_year - 5), year_with_frosts([])) == :late
}

test "a late wall is not hard if its top course needs a day beyond 30 July" {
  for (warm_days, expected) in [(9, Kind.late), (8, Kind.not_hard), (0, Kind.not_hard)] {
    var year = year_with_frosts([])
    for day in 0..year_days - warm_days { year[day].mean = 0 }
    expect kind(small_job(), year) == expected
  }
}

test "a wall that's up in time but never cures is not hard, unless a frost finds it" {
  var job = small_job(), year = year_with_frosts([])
  job.estimates.dry_share = 0
  for day in 0..year_days { year[day].is_damp = false }
  expect Trial(job, year)
    == Trial { kind: :not_hard, quote: Quote { days: 6, pounds: 696, is_final: false } }
  year[last_day].low = 0
  expect kind(job, year) == :frosted
}
