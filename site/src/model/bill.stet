// What a job takes, in the crew's days and in pounds.
import ./calendar { Day }
import ./diary { Diary, Entry, Tally }
import ./job { Job }

pub data Bill { laying_days: Int, rework_days: Int, building: Int, covers: Int, rework: Int }

pub fn Bill.days(self) -> Int { @laying_days + @rework_days }

pub fn Bill.cost(self) -> Int { @building + @covers + @rework }

// The wages and the new mortar for one frosted course.
pub fn repair_cost(job: Job) -> Int {
  claim result > 0

  job.days_a_repair() * wages_a_day(job) + job.plan.length * job.plan.mortar.pounds_a_meter
}

fn wages_a_day(job: Job) -> Int { job.plan.crew * job.estimates.wage }

// The whole job, including any work that's still to do when the year ends.
pub fn total(diary: Diary) -> Bill {
  // Rework always appears in both the days and the cost.
  spec damaged = diary.entries.sum(Entry.damaged_count)
  claim result.days() == diary.job.days_to_lay() + damaged * diary.job.days_a_repair()
  claim result.cost() == result.building + result.covers + damaged * repair_cost(diary.job)

  // Damage is never free, and she's never charged for rework on a sound wall.
  claim (result.rework_days > 0) == (damaged > 0) and (result.rework > 0) == (damaged > 0)

  price(Tally { ..diary.totals(), laying_days: diary.job.days_to_lay() }, diary.job)
}

// Rework is booked on the night of the damage, since from then on it can't be avoided.
pub fn up_to(diary: Diary, day: Day) -> Bill { price(diary.entries[day].tally, diary.job) }

fn price(tally: Tally, job: Job) -> Bill {
  mortar = job.meters_laid(tally.laying_days) * job.plan.mortar.pounds_a_meter
  Bill {
    laying_days: tally.laying_days,
    rework_days: tally.frostings * job.days_a_repair(),
    building: tally.laying_days * wages_a_day(job) + mortar,
    covers: tally.cover_nights * job.estimates.cover_price,
    rework: tally.frostings * repair_cost(job),
  }
}
