import ./model/job { Job }
import ./model/samples { topped_out }
import ./model/weather { Climate }

test "only a wall that ends the year whole and hard has no frost damage" (
  job: Job,
  climate: Climate,
) {
  diary = Diary(job, climate.year())
  is_hard = diary.entries[calendar.last_day].courses.all(course => course.stage is :hard)
  expect (verdict(diary) == "No frost damage")
    == (topped_out(diary) is not none and is_hard and diary.frostings().is_empty())
}
