// What the model's tests share, chiefly a job and a year that can be worked out by hand.
import ./calendar { year_days }
import ./diary { Diary }
import ./estimates { Estimates }
import ./job { Job }
import ./plan { Plan, StartDay, Stock }
import ./weather { Weather, Year }

// Three courses, each of which takes two days to lay, three more to harden and three to repair, and
// needs two covers.
pub fn small_job(start: StartDay = 0, stock: Stock = 0, repairs_at_once: Bool = false) -> Job {
  Job {
    plan: Plan { length: 8, courses: 3, crew: 1, start, stock, repairs_at_once },
    estimates: Estimates { nhl35_days: 3, work_week: 7, wage: 100, cover_price: 5 },
  }
}

// Every day is a full curing day, and only the listed nights freeze.
pub fn year_with_frosts(nights: [Int]) -> Year {
  List.filled_by(year_days, day => {
    Weather { low: if nights.has(day) { -10 } else { 100 }, mean: 150, is_damp: true }
  })
}

// The day that the last stone goes on, or none if that isn't within the year.
pub fn topped_out(diary: Diary) -> Int? {
  diary.entries.find_where(entry => entry.tally.laying_days >= diary.job.days_to_lay())
}
