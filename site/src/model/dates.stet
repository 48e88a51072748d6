// When the job begins and ends on site.
part of diary

// The day that the first stone goes on, which the cold can make far later than the plan's start.
// It's none if the site is bare all year.
pub fn Diary.begun(self) -> Day? {
  claim never panics
  claim every day in 0..(result else year_days) {
    every course in @entries[day].courses { course.stage is :unlaid }
  }

  claim if result is some(first) { @entries[first].courses[0].stage is not :unlaid }

  Day.of(try @entries.find_where(entry => entry.tally.laying_days > 0))
}

// The crew's last day on site, rework included, or none if work is left at the year's end.
pub fn Diary.finished(self) -> Day? {
  claim never panics

  // She's never told that the crew has left while there's a course to lay or to rake out, even one
  // that a later frost will damage.
  claim (result is not none) == @entries[last_day].is_sound(@job)
  claim if result is some(last) {
    @entries[last].work is :laying | :repairing
      and every day in last..year_days { @entries[day].is_sound(@job) }
  }

  days = @job.days_to_lay() + @totals().days_lost
  prove every entry in @entries {
    worked = entry.tally.laying_days + entry.tally.repair_days
    worked <= days
      and (worked == days)
        == (entry.is_sound(@job) and entry.tally.days_lost == @totals().days_lost)
  } by {
    work_ends_when_sound(entry, @totals().days_lost, @job)
  }

  prove every day, entry in @entries {
    before = entry_before(@entries, day, @job).tally
    entry.work is :laying | :repairing
      or entry.tally.laying_days + entry.tally.repair_days
        == before.laying_days + before.repair_days
  }

  Day.of(
    try @entries.find_where(entry => entry.tally.laying_days + entry.tally.repair_days == days)
  )
}
