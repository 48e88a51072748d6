// What a job has added up to, by the end of some day.
import ./entry { Entry, days_lost_on }
import ./job { Job, max_repair_days }
import ./night { covers_on }
import ./plan { max_courses, max_stock }

// Running totals, up to and including an entry's night. A course that's damaged twice is counted
// twice in `frostings`. `days_lost` is all the rework that they've caused, and `repair_days` is how
// much of it has been done.
pub data Tally {
  laying_days: Int = 0,
  repair_days: Int = 0,
  frostings: Int = 0,
  days_lost: Int = 0,
  cover_nights: Int = 0,
}

// The totals hold all that these days show on the wall, and nothing else.
pub spec fn Tally.adds_up(self, days: [Entry], job: Job) -> Bool {
  @laying_days == days.count(entry => entry.work == :laying)
    and @repair_days == days.count(entry => entry.work == :repairing)
    and @frostings == days.sum(Entry.damaged_count)
    and @days_lost == days.sum(entry => days_lost_on(entry.courses, job))
    and @cover_nights == days.sum(entry => covers_on(entry.courses))
}

// The most that so many days can add up to, which shows that no total or price overflows.
pub spec fn Tally.is_within(self, days: Int) -> Bool {
  0 <= @repair_days <= days
    and 0 <= @frostings <= days * max_courses
    and @frostings <= @days_lost <= @frostings * max_repair_days
    and 0 <= @cover_nights <= days * max_stock
}
