// Whether to take the wall on, and the single changes that might save it.
import ./calendar { may_day, new_year, year_days }
import ./comparison { Outlook }
import ./diary { Diary, Entry }
import ./forecast { Risk }
import ./job { Job }
import ./odds { Odds }
import ./plan { Plan, StartDay, Stock, max_stock }
import ./prospect { year_count }
import ./starts { outcome_of }

pub type Remedy = start_on(StartDay) | stock(Stock) | wait_for_spring

pub fn Remedy.applied_to(self, plan: Plan) -> Plan {
  match self {
    :start_on(start) => Plan { ..plan, start }
    :stock(stock) => Plan { ..plan, stock }
    :wait_for_spring => Plan { ..plan, start: may_day }
  }
}

// The same job with this one change, in the same weather.
pub fn Remedy.tried_on(self, diary: Diary) -> Diary {
  claim never panics
  claim result.year == diary.year
  claim result.job.estimates == diary.job.estimates

  spec before = diary.job.plan
  spec after = result.job.plan
  claim before == Plan { ..after, start: before.start, stock: before.stock }
  claim match self {
    :start_on(start) => after.start == start and after.stock == before.stock
    :stock(stock) => after.stock == stock and after.start == before.start
    :wait_for_spring => after.start == may_day and after.stock == before.stock
  }

  Diary(Job { ..diary.job, plan: @applied_to(diary.job.plan) }, diary.year)
}

// She's only told that a wall takes no damage if it has had none, and if the year's end leaves
// nothing for a later frost to find.
pub fn is_in_the_clear(diary: Diary) -> Bool {
  claim result == (diary.entries.sum(Entry.damaged_count) == 0 and diary.ends_hard())

  diary.totals().frostings == 0 and diary.ends_hard()
}

pub fn is_safe(outlook: Outlook) -> Bool {
  claim result == (outcome_of(outlook.diary) == :safe)

  // She's never told to take on a wall that loses a course, or still lacks one on 31 December.
  spec entries = outlook.diary.entries
  claim if result {
    every entry in entries {
      every course in entry.courses { not course.is_damaged }
    }
  }

  claim if result {
    every course in entries[new_year - 1].courses { course.stage is not :unlaid }
  }

  // No night's damage can hide in a total of zero.
  prove every entry in entries { entry.damaged_count() <= entries.sum(Entry.damaged_count) }

  start = outlook.diary.job.plan.start
  start < new_year and outlook.starts[start] == :safe
}

// The answers to "Take it on, or wait?", from the worst to the best.
pub type Answer = not_like_this | gamble | too_soon_to_say | not_by_new_year | take_it_on

pub fn answer(odds: Odds, risk: Risk) -> Answer {
  claim never panics

  spec lost = odds.count(:frosted)
  spec unsound = lost + odds.count(:not_hard)
  claim match result {
    :not_like_this => lost > 30
    :gamble => risk < lost <= 30
    :too_soon_to_say => lost <= risk < unsound
    :not_by_new_year => unsound <= risk < unsound + odds.count(:late)
    :take_it_on => odds.count(:good) >= 60 - risk
  }

  // She's never told to take on more than she can stand, nor put off a wall that's within it.
  claim (result == :take_it_on) == (odds.bad_years() <= risk)

  frosted = odds.count(:frosted)
  if frosted > year_count / 2 { return :not_like_this }
  if frosted > risk { return :gamble }
  if frosted + odds.count(:not_hard) > risk { return :too_soon_to_say }
  if odds.bad_years() > risk { :not_by_new_year } else { :take_it_on }
}

pub fn remedies(outlook: Outlook) -> List<Remedy> {
  claim never panics
  claim terminates

  // A suggested starting day is a safe one for this wall, in this weather.
  claim every remedy in result {
    if remedy is :start_on(day) { day < new_year and outlook.starts[day] == :safe }
  }

  // If hers isn't safe and another day is, she's offered one.
  claim if not is_safe(outlook) and outlook.starts.has(:safe) {
    any remedy in result { remedy is :start_on(_) }
  }

  diary = outlook.diary
  var found = List<Remedy>()
  if not is_safe(outlook) and starts.last_safe(outlook.starts) is some(day) {
    found.push(:start_on(day))
  }

  if diary.totals().frostings > 0 and enough_covers(diary) is some(stock) {
    found.push(:stock(stock))
  }

  if diary.job.plan.start != may_day { found.push(:wait_for_spring) }
  found
}

// The smallest stock that saves every course, which is what the busiest frost would call for.
fn enough_covers(diary: Diary) -> Stock? {
  ample = Remedy.stock(max_stock).tried_on(diary)
  if ample.totals().frostings > 0 { return none }

  var most: Stock = 0
  for day in 0..year_days {
    if ample.job.estimates.is_frost(ample.year[day].low) {
      most = max(most, ample.entries[day].covers_in_use())
    }
  }

  most
}
