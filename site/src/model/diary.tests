import ./calendar { may_day }
import ./curing { Stage }
import ./estimates { Estimates }
import ./plan { Plan }
import ./samples { small_job, topped_out, year_with_frosts }

fn Diary.stages(self, day: Day) -> List<Stage> { @entries[day].courses.map(course => course.stage) }

test "courses are laid from the ground up, and cure from their last day of laying" {
  diary = Diary(small_job(start: 10), year_with_frosts([]))
  expect diary.stages(9) == [:unlaid, :unlaid, :unlaid]
  expect diary.stages(11) == [:tender(0), :unlaid, :unlaid]
  expect diary.stages(13) == [:tender(200), :tender(0), :unlaid]
  expect diary.stages(14) == [:hard, :tender(100), :tender(0)]
  expect topped_out(diary) == 15 and diary.finished() == 15
}

test "the crew stays home on days off and in the cold" {
  var job = small_job(start: 3), year = year_with_frosts([])
  job.estimates.work_week = 5
  year[4].mean = 49
  year[5].mean = 50
  work = Diary(job, year).entries[2..13].map(entry => entry.work.name).join(" ")
  expect work == "idle laying too_cold laying laying laying day_off day_off laying laying idle"
}

test "frost damages a half-laid course, and finishing it doesn't mend it" {
  diary = Diary(small_job(), year_with_frosts([4]))
  expect diary.frostings() == [
    Frosting { day: 4, course: 1, cure: 100, days_lost: 3 },
    Frosting { day: 4, course: 2, cure: 0, days_lost: 3 },
  ]
  expect diary.stages(may_day - 1) == [:hard, :frosted(3), :frosted(3)]
}

test "repairs wait for May, and leave fresh mortar" {
  diary = Diary(small_job(), year_with_frosts([4, 5, 6]))
  expect diary.stages(may_day + 2) == [:hard, :tender(0), :frosted(3)]
  expect topped_out(diary) == 5 and diary.finished() == may_day + 5
  expect diary.totals() == Tally { laying_days: 6, repair_days: 6, frostings: 2, days_lost: 6 }
}

test "a course that's repaired at once can be frosted again" {
  diary = Diary(small_job(repairs_at_once: true), year_with_frosts([7, 11]))
  expect diary.frostings().map(frosting => (frosting.day, frosting.course)) == [(7, 2), (11, 2)]
  expect diary.totals().repair_days == 6 and diary.finished() == 14
}

test "frost damages a half-repointed course, and its repair begins again" {
  // The top course has had two of its three days of repair when the second frost comes.
  diary = Diary(small_job(repairs_at_once: true), year_with_frosts([7, 9]))
  expect diary.frostings().map(frosting => (frosting.day, frosting.course)) == [(7, 2), (9, 2)]
  expect diary.totals().repair_days == 5 and diary.finished() == 12
}

test "a half-repointed course takes covers, until its new pointing is hard" {
  // With one day's work a week, the second course is finished on day 21, and lost on day 28, when
  // the third takes its covers. Its repair has days 42, 49 and 56.
  var job = small_job(stock: 2, repairs_at_once: true), year = year_with_frosts([28, 43, 45])
  job.estimates.work_week = 1
  for day in 22..28 { year[day].mean = 0 }
  diary = Diary(job, year)
  expect diary.stages(43)[1] == :in_repair(100, 2) and diary.entries[43].covers_in_use() == 2
  expect diary.stages(45)[1] == :frosted(2) and diary.entries[45].covers_in_use() == 0
  expect diary.totals().frostings == 1 and diary.finished() == 56
}

test "covers save what they cover, and are counted for each night" {
  diary = Diary(small_job(stock: 3), year_with_frosts([4, 5]))
  expect diary.frostings().map(frosting => frosting.course) == [1]
  expect diary.totals().cover_nights == 4
}

test "a job has no last day if the year ends with rework still to do" {
  var job = small_job(), year = year_with_frosts([last_day])
  job.estimates.dry_share = 0
  for day in 0..year_days { year[day].is_damp = false }
  diary = Diary(job, year)
  expect diary.totals().frostings == 3 and diary.finished() is none
}

test "the largest stock can all be in use, and all of it is counted" {
  // By day 6 all sixteen courses are up and tender, and each needs fifteen covers.
  var job = small_job(stock: 120)
  job.plan = Plan { ..job.plan, length: 30, courses: 16, crew: 6, mortar: :putty }
  job.estimates = Estimates { ..job.estimates, laying_pace: 12, cover_length: 2 }
  diary = Diary(job, year_with_frosts([6, 7]))
  expect diary.frostings().map(frosting => frosting.course) == [0, 1, 2, 3, 4, 5, 6, 7]
  expect diary.entries[6].covers_in_use() == 120 and diary.totals().cover_nights == 240
}

// The top course is finished on day 5, and is 66% cured on day 7. A whole repair takes four days.
fn light_job(repairs_at_once: Bool) -> Job {
  var job = small_job(repairs_at_once: repairs_at_once)
  job.estimates = Estimates { ..job.estimates, repair_pace: 2, light_repair_from: 66 }
  job
}

fn Diary.repairs(self) -> List<(Int, Bool)> { @frostings().map(it => (it.days_lost, it.is_light)) }

test "a light repair waits its turn, and leaves fresh mortar" {
  diary = Diary(light_job(false), year_with_frosts([3, 7]))
  expect diary.repairs() == [(2, true), (4, false), (2, true)]
  expect diary.stages(may_day - 1) == [:frosted(2), :frosted(4), :frosted(2)]
  expect diary.stages(may_day + 1) == [:tender(0), :frosted(4), :frosted(2)]
  expect diary.finished() == may_day + 7
}

test "a light repair that's frosted part-way becomes a whole one, less the day still to do" {
  diary = Diary(light_job(true), year_with_frosts([7, 8]))
  expect diary.repairs() == [(2, true), (3, false)]
  expect diary.totals().repair_days == 5 and diary.finished() == 12
}

test "once a repair is finished, a later frost is judged afresh" {
  // The repairs are finished on days 9, 13 and 18.
  diary = Diary(light_job(true), year_with_frosts([7, 11, 14, 20]))
  expect diary.repairs() == [(2, true), (2, true), (4, false), (2, true)]
}

test "a part-built course's whole repair takes in the stone that's laid on it meanwhile" {
  // With one day's work a week, the first course is half laid on day 0, and complete on day 7.
  var job = light_job(false)
  job.estimates.work_week = 1
  expect Diary(job, year_with_frosts([9])).repairs() == [(2, true)]
  expect Diary(job, year_with_frosts([2, 8])).repairs() == [(4, false)]
}
