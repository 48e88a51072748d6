import ./model/job { Job }
import ./model/weather { Climate }

test "only a wall that ends the year whole and hard has no frost damage" (
  job: Job,
  climate: Climate,
) {
  diary = Diary(job, climate.year())
  is_hard = diary.entries[calendar.last_day].courses.all(course => course.stage is :hard)
  expect (verdict(diary) == "No frost damage")
    == (diary.topped_out() is not none and is_hard and diary.frostings().is_empty())
}
