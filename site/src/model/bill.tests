import ./calendar { year_days }
import ./samples { small_job, year_with_frosts }

test "a sound wall costs six days' wages and 24 m of mortar" {
  bill = total(Diary(small_job(), year_with_frosts([])))
  expect bill == Bill { laying_days: 6, rework_days: 0, building: 696, covers: 0, rework: 0 }
}

test "one frosted course adds three days, and their wages and mortar" {
  bill = total(Diary(small_job(stock: 3), year_with_frosts([4, 5])))
  expect bill == Bill { laying_days: 6, rework_days: 3, building: 696, covers: 20, rework: 332 }
  expect bill.days() == 9 and bill.cost() == 1048
}

test "the running cost jumps on the night of the frost, and ends at the total" {
  diary = Diary(small_job(), year_with_frosts([7]))
  expect [0, 5, 6, 7].map(day => up_to(diary, day).cost()) == [116, 696, 696, 1028]
  expect up_to(diary, last_day) == total(diary)
}

test "a wall that's never laid is still priced in full" {
  var year = year_with_frosts([])
  for day in 0..year_days { year[day].mean = 0 }
  expect total(Diary(small_job(), year)).cost() == 696
}

test "a repair that's frosted part-way costs the days that it had had, and new mortar" {
  bill = total(Diary(small_job(repairs_at_once: true), year_with_frosts([7, 9])))
  expect bill.rework_days == 3 + 2 and bill.rework == 332 + 232
}

test "a course that's frosted again and again is paid for each time" {
  // The top course is repointed on days 10, 14, 18, 22 and 26, and lost again after all but the
  // last.
  diary = Diary(small_job(repairs_at_once: true), year_with_frosts([7, 11, 15, 19, 23]))
  bills = [6, 7, 11, 15, 19, 23].map(day => up_to(diary, day))
  expect bills.map(bill => bill.cost()) == [696, 1028, 1360, 1692, 2024, 2356]
  expect bills.map(bill => bill.days()) == [6, 9, 12, 15, 18, 21]
  expect total(diary) == up_to(diary, 23)
}

test "a cost is final if the top course hardens on 30 July, and a floor if it needs a day more" {
  for (warm_days, is_final) in [(9, true), (8, false), (0, false)] {
    var year = year_with_frosts([])
    for day in 0..year_days - warm_days { year[day].mean = 0 }
    expect quote(Diary(small_job(), year)) == Quote { days: 6, pounds: 696, is_final }
  }
}

test "a light repair costs its own days and a whole course's mortar, and is never free of days" {
  // A whole repair takes eight days, three or one.
  for (repair_pace, days) in [(1, 4), (3, 1), (8, 1)] {
    var job = small_job()
    job.estimates.repair_pace = repair_pace
    job.estimates.light_repair_from = 50
    bill = total(Diary(job, year_with_frosts([7])))
    expect bill.rework_days == days and bill.rework == days * 100 + 32
  }
}
