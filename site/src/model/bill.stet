// What a job takes, in the crew's days and in pounds.
import ./calendar { Day, last_day }
import ./diary { Diary }
import ./entry { Entry, days_lost_on }
import ./job { Job }
import ./night { covers_on }
import ./tally { Tally }

pub data Bill { laying_days: Int, rework_days: Int, building: Int, covers: Int, rework: Int }

pub fn Bill.days(self) -> Int { @laying_days + @rework_days }

pub fn Bill.cost(self) -> Int { @building + @covers + @rework }

// She pays for each day of laying and its mortar, and each night that a cover lay on the wall. Each
// time that a course is damaged, even again, she pays for the days lost and a course's mortar.
pub spec fn Bill.charges_for(self, laying_days: Int, nights: [Entry], job: Job) -> Bool {
  (plan, estimates) = (job.plan, job.estimates)
  meters = min(laying_days * plan.crew * estimates.laying_pace, plan.length * plan.courses)
  damaged = nights.sum(Entry.damaged_count)
  @laying_days == laying_days
    and @building == laying_days * plan.crew * estimates.wage + meters * job.mortar_price()
    and @covers == nights.sum(entry => covers_on(entry.courses)) * estimates.cover_price
    and @rework_days == nights.sum(entry => days_lost_on(entry.courses, job))
    and @rework
      == @rework_days * plan.crew * estimates.wage + damaged * plan.length * job.mortar_price()
    and (@days() returns _ and @days() == laying_days + @rework_days)
    and (@cost() returns _ and @cost() == @building + @covers + @rework)
}

// The wages for so many days of rework, and the new mortar for so many courses.
pub fn rework_cost(days: Int, courses: Int, job: Job) -> Int {
  spec wages = days * job.plan.crew * job.estimates.wage
  claim result == wages + courses * job.plan.length * job.mortar_price()
  claim if days > 0 and courses > 0 { result > 0 }

  days * wages_a_day(job) + courses * job.plan.length * job.mortar_price()
}

fn wages_a_day(job: Job) -> Int { job.plan.crew * job.estimates.wage }

// The whole job, including any work that's still to do when the year ends.
pub fn total(diary: Diary) -> Bill {
  claim never panics
  claim result.charges_for(diary.job.days_to_lay(), diary.entries, diary.job)

  // Rework always appears in both the days and the cost.
  spec damaged = diary.entries.sum(Entry.damaged_count)
  spec lost = diary.totals().days_lost
  claim result.days() == diary.job.days_to_lay() + lost and lost >= damaged
  claim result.cost()
    == result.building + result.covers + rework_cost(lost, diary.totals().frostings, diary.job)

  // Damage is never free, and she's never charged for rework on a sound wall.
  claim (result.rework_days > 0) == (damaged > 0) and (result.rework > 0) == (damaged > 0)

  price(Tally { ..diary.totals(), laying_days: diary.job.days_to_lay() }, diary.job)
}

// A whole job's working days and cost, as she's given them. The model stops on 30 July, so a wall
// that isn't hard by then may yet need covers and repairs, and both are only floors.
//
// One year's days are an Int, and an average's have a decimal place.
pub data Quote<Days> { days: Days, pounds: Int, is_final: Bool }

pub fn quote(diary: Diary) -> Quote<Int> {
  claim never panics
  claim result.days == total(diary).days() and result.pounds == total(diary).cost()
  claim result.is_final == diary.ends_hard()

  // A final cost has all been run up by 30 July, and leaves no stone to lay and nothing to rake
  // out.
  claim if result.is_final {
    result.pounds == up_to(diary, last_day).cost() and diary.finished() is not none
  }

  whole = total(diary)
  Quote { days: whole.days(), pounds: whole.cost(), is_final: diary.ends_hard() }
}

// How much less this costs than the other. That can't be known if either is only a floor.
pub fn Quote.saving_on(self, other: Quote<Days>) -> Int? {
  claim (result is not none) == (@is_final and other.is_final)
  claim if result is some(saving) { @pounds + saving == other.pounds }

  if @is_final and other.is_final { other.pounds - @pounds } else { none }
}

// Rework is booked on the night of the damage, since from then on it can't be avoided.
pub fn up_to(diary: Diary, day: Day) -> Bill {
  claim never panics
  spec so_far = diary.entries[..day + 1]
  claim result.charges_for(so_far.count(entry => entry.work == :laying), so_far, diary.job)

  price(diary.entries[day].tally, diary.job)
}

fn price(tally: Tally, job: Job) -> Bill {
  mortar = job.meters_laid(tally.laying_days) * job.mortar_price()
  Bill {
    laying_days: tally.laying_days,
    rework_days: tally.days_lost,
    building: tally.laying_days * wages_a_day(job) + mortar,
    covers: tally.cover_nights * job.estimates.cover_price,
    rework: rework_cost(tally.days_lost, tally.frostings, job),
  }
}

// The cost chart never hands money back, and never lets a night's damage pass without a step up in
// both the days and the cost.
pub proof fn damage_always_shows(diary: Diary, day: Day) {
  require day > 0

  spec (before, after) = (up_to(diary, day - 1), up_to(diary, day))
  claim after.cost() >= before.cost() and after.days() >= before.days()
  claim if any course in diary.entries[day].courses { course.is_damaged } {
    after.cost() > before.cost() and after.days() > before.days()
  }

  spec (earlier, tonight) = (diary.entries[day - 1], diary.entries[day])
  prove diary.entries[..day + 1] == diary.entries[..day] + [tonight]
  prove tonight.tally.laying_days >= earlier.tally.laying_days
  prove covers_on(tonight.courses) >= 0
  prove tonight.tally.cover_nights >= earlier.tally.cover_nights
  prove tonight.tally.frostings == earlier.tally.frostings + tonight.damaged_count()
  prove days_lost_on(tonight.courses, diary.job) >= tonight.damaged_count()
  prove tonight.tally.days_lost
    == earlier.tally.days_lost + days_lost_on(tonight.courses, diary.job)
  more_costs_more(earlier.tally, tonight.tally, diary.job)
}

proof fn more_costs_more(less: Tally, more: Tally, job: Job) {
  require less.laying_days <= more.laying_days and less.cover_nights <= more.cover_nights
  require 0 <= more.frostings - less.frostings <= more.days_lost - less.days_lost

  claim if price(less, job) returns low and price(more, job) returns high {
    low.building <= high.building
      and low.covers <= high.covers
      and high.rework - low.rework >= more.frostings - less.frostings
      and high.rework_days - low.rework_days >= more.frostings - less.frostings
  }
}

// If the wall is up within the year, the cost chart ends at the price on the plan's card.
pub proof fn the_chart_ends_at_the_total(diary: Diary) {
  require diary.totals().laying_days == diary.job.days_to_lay()

  claim up_to(diary, last_day) == total(diary)
}
