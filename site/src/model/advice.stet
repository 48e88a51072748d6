// Whether to take the wall on, and the single changes that might save it.
import ./calendar { last_day, may_day, new_year, year_days }
import ./comparison { Comparison, Outlook, Side }
import ./diary { Diary, Entry }
import ./job { Job }
import ./plan { Plan, StartDay, Stock, max_stock }
import ./starts { outcome_of }

pub type Remedy = start_on(StartDay) | stock(Stock) | wait_for_spring

pub fn Remedy.applied_to(self, plan: Plan) -> Plan {
  match self {
    :start_on(start) => Plan { ..plan, start }
    :stock(stock) => Plan { ..plan, stock }
    :wait_for_spring => Plan { ..plan, start: may_day }
  }
}

// The same job with this one change, in the same weather.
pub fn Remedy.tried_on(self, diary: Diary) -> Diary {
  claim never panics
  claim result.year == diary.year
  claim result.job.estimates == diary.job.estimates

  spec before = diary.job.plan
  spec after = result.job.plan
  claim before == Plan { ..after, start: before.start, stock: before.stock }
  claim match self {
    :start_on(start) => after.start == start and after.stock == before.stock
    :stock(stock) => after.stock == stock and after.start == before.start
    :wait_for_spring => after.start == may_day and after.stock == before.stock
  }

  Diary(Job { ..diary.job, plan: @applied_to(diary.job.plan) }, diary.year)
}

// She's only told that a wall takes no damage if it has had none, and if the year's end leaves
// nothing for a later frost to find.
pub fn is_in_the_clear(diary: Diary) -> Bool {
  claim result == (diary.entries.sum(Entry.damaged_count) == 0 and diary.ends_hard())

  diary.totals().frostings == 0 and diary.ends_hard()
}

pub fn is_safe(outlook: Outlook) -> Bool {
  claim result == (outcome_of(outlook.diary) == :safe)

  // She's never told to take on a wall that loses a course, or still lacks one on 31 December.
  spec entries = outlook.diary.entries
  claim if result {
    every entry in entries {
      every course in entry.courses { not course.is_damaged }
    }
  }

  claim if result {
    every course in entries[new_year - 1].courses { course.stage is not :unlaid }
  }

  // No night's damage can hide in a total of zero.
  prove every entry in entries { entry.damaged_count() <= entries.sum(Entry.damaged_count) }

  start = outlook.diary.job.plan.start
  start < new_year and outlook.starts[start] == :safe
}

pub fn loses_courses(outlook: Outlook) -> Bool {
  claim result == (outlook.diary.entries.sum(Entry.damaged_count) > 0)

  outlook.diary.totals().frostings > 0
}

// The answers to "Take it on, or wait?", from the worst to the best.
pub type Answer = not_like_this | gamble | too_soon_to_say | not_by_new_year | take_it_on

// She can't know which season she'll get, so the answer heeds the worst of them.
pub fn answer(seasons: [Comparison], side: Side) -> Answer {
  claim never panics

  spec may_lose = any compared in seasons { loses_courses(compared.of(side)) }
  spec may_escape = any compared in seasons { not loses_courses(compared.of(side)) }
  spec is_always_clear = every compared in seasons { is_in_the_clear(compared.of(side).diary) }
  spec is_always_safe = every compared in seasons { is_safe(compared.of(side)) }
  claim match result {
    :not_like_this => may_lose and not may_escape
    :gamble => may_lose and may_escape
    :too_soon_to_say => not may_lose and not is_always_clear
    :not_by_new_year => is_always_clear and not is_always_safe
    :take_it_on => is_always_clear and is_always_safe
  }

  // She's never told to take on a wall that some season leaves unbuilt on 31 December.
  claim if result == :take_it_on {
    every compared in seasons { compared.of(side).diary.is_built_by(new_year - 1) }
  }

  // Nor that a wall takes no damage, if some season frosts it, or leaves it unbuilt or tender.
  claim if result is :take_it_on | :not_by_new_year {
    every compared in seasons {
      diary = compared.of(side).diary
      diary.entries.sum(Entry.damaged_count) == 0
        and diary.is_built_by(last_day)
        and every course in diary.entries[last_day].courses { course.stage is :hard }
    }
  }

  if seasons.any(compared => loses_courses(compared.of(side))) {
    is_certain = seasons.all(compared => loses_courses(compared.of(side)))
    return if is_certain { :not_like_this } else { :gamble }
  }

  if not seasons.all(compared => is_in_the_clear(compared.of(side).diary)) {
    return :too_soon_to_say
  }

  if seasons.all(compared => is_safe(compared.of(side))) { :take_it_on } else { :not_by_new_year }
}

pub fn remedies(outlook: Outlook) -> List<Remedy> {
  claim never panics
  claim terminates

  // A suggested starting day is a safe one for this wall, in this weather.
  claim every remedy in result {
    if remedy is :start_on(day) { day < new_year and outlook.starts[day] == :safe }
  }

  // If hers isn't safe and another day is, she's offered one.
  claim if not is_safe(outlook) and outlook.starts.has(:safe) {
    any remedy in result { remedy is :start_on(_) }
  }

  diary = outlook.diary
  var found = List<Remedy>()
  if not is_safe(outlook) and starts.last_safe(outlook.starts) is some(day) {
    found.push(:start_on(day))
  }

  if diary.totals().frostings > 0 and enough_covers(diary) is some(stock) {
    found.push(:stock(stock))
  }

  if diary.job.plan.start != may_day { found.push(:wait_for_spring) }
  found
}

// The smallest stock that saves every course, which is what the busiest frost would call for.
fn enough_covers(diary: Diary) -> Stock? {
  ample = Remedy.stock(max_stock).tried_on(diary)
  if ample.totals().frostings > 0 { return none }

  var most: Stock = 0
  for day in 0..year_days {
    if ample.job.estimates.is_frost(ample.year[day].low) {
      most = max(most, ample.entries[day].covers_in_use())
    }
  }

  most
}
