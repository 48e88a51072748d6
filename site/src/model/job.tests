import ./curing { Stage }
import ./plan { Mortar }

test "each mortar needs its own curing days" {
  estimates = Estimates { nhl5_days: 2, nhl35_days: 3, nhl2_days: 5, putty_days: 7 }
  jobs = Mortar.all.map(mortar => Job { plan: Plan { mortar }, estimates })
  expect jobs.map(job => job.curing_days()) == [2, 3, 5, 7]
  expect jobs.map(job => job.percent_cured(199)) == [99, 66, 39, 28]
}

test "covers and days are rounded up to whole ones" {
  // Two masons lay 8 m a day and repoint 6 m, and a cover is 4 m long.
  job = Job { plan: Plan { length: 13, courses: 5 } }
  expect job.covers_a_course() == 4 and job.days_to_lay() == 9 and job.days_a_repair() == 3
  expect [0, 8, 9].map(days => job.meters_laid(days)) == [0, 64, 65]
}

test "a light repair takes half of a whole one's days, rounded down, but never none" {
  jobs = [2, 6, 7, 12, 13, 24, 30].map(length => Job { plan: Plan { length } })
  expect jobs.map(job => job.days_a_repair()) == [1, 1, 2, 2, 3, 4, 5]
  expect jobs.map(job => job.days_a_light_repair()) == [1, 1, 1, 1, 1, 2, 2]
}

test "a repair is light from just the percentage that's shown, unless one is under way" {
  job = Job { estimates: Estimates { light_repair_from: 75 } }
  expect job.percent_cured(1049) == 74 and job.percent_cured(1050) == 75
  stages: List<Stage> = [:tender(1049), :tender(1050), :tender(1399), :in_repair(1399, 1)]
  courses = stages.map(stage => Course { stage, is_complete: true })
  expect courses.map(course => job.days_to_mend(course)) == [2, 1, 1, 2]
  expect not courses.any(course => Job {}.is_repair_light(course))
  expect not stages.any(stage => job.is_repair_light(Course { stage, is_complete: false }))
}
