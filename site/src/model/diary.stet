// A job played through a year of weather, with an entry for each day.
import ./calendar { Day, last_day, year_days }
import ./crew
import ./curing { full_day }
import ./entry { Entry, bare_site, work_ends_when_sound }
import ./job { Job }
import ./night { follows_cover_rule, follows_frost_rule, uses_covers_well }
import ./tally { Tally }
import ./weather { Year }

part dates, frostings, tenderness_proofs

// Everything that the page says about a plan is read from a Diary, so the rules are stated here.
pub type Diary { pub readonly job: Job, pub readonly year: Year, pub readonly entries: List<Entry> }
  claim @entries.size == year_days
  claim every day, entry in @entries { entry.fits(@job) and entry.tally.is_within(day + 1) }
  claim every day in 0..@job.plan.start { @entries[day] == bare_site(@job) }
  claim every day, entry in @entries {
    entry.follows_curing_rule(entry_before(@entries, day, @job), @year[day], @job)
  }
  claim every day, entry in @entries {
    entry.follows_work_rule(entry_before(@entries, day, @job), day, @year[day], @job)
  }
  claim every day, entry in @entries { follows_frost_rule(entry.courses, @year[day].low, @job) }
  claim every entry in @entries { follows_cover_rule(entry.courses, @job) }
  claim every day, entry in @entries { uses_covers_well(entry.courses, @year[day].low, @job) }
  claim every entry in @entries { entry.covers_in_use() <= @job.plan.stock }
  claim every entry in @entries { entry.accounts_for_rework(@job) }
  claim every day, entry in @entries { entry.tally.adds_up(@entries[..day + 1], @job) }
  claim @entries[last_day].tally.frostings == @entries.sum(Entry.damaged_count)
  claim are_consecutive(@entries, @job, @year)
  claim every later in 0..year_days {
    every earlier in 0..=later { @entries[earlier].leads_to(@entries[later], @job) }
  }

pub spec fn entry_before(entries: [Entry], day: Int, job: Job) -> Entry {
  if day <= job.plan.start { bare_site(job) } else { entries[day - 1] }
}

spec fn are_consecutive(entries: [Entry], job: Job, year: Year) -> Bool {
  every day in job.plan.start..entries.size {
    before = entry_before(entries, day, job)
    before.next(day, year[day], job) returns _ and entries[day] == before.next(day, year[day], job)
  }
}

pub fn Diary.new(job: Job, year: Year) -> Diary {
  claim never panics
  claim result.job == job and result.year == year

  var entries = List<Entry>(), entry = bare_site(job)
  for day in 0..year_days {
    invariant entry.fits(job) and entry.tally.is_within(day)
    invariant every i, earlier in entries { earlier.fits(job) and earlier.tally.is_within(i + 1) }
    invariant entry.tally.adds_up(entries, job)
    invariant every i, earlier in entries { earlier.tally.adds_up(entries[..i + 1], job) }
    invariant entry == entry_before(entries, day, job) and are_consecutive(entries, job, year)
    invariant every earlier in entries { earlier.leads_to(entry, job) }
    invariant every later in 0..day {
      every earlier in 0..=later { entries[earlier].leads_to(entries[later], job) }
    }

    if day >= job.plan.start { entry = entry.next(day, year[day], job) }
    entries.push(entry)
  }

  Diary { job, year, entries }
}

pub fn Diary.totals(self) -> Tally {
  claim result.adds_up(@entries, @job)

  @entries[last_day].tally
}

// Whether every meter has been laid. The stages can't tell, since a part-built course can be hard.
pub spec fn Diary.is_built_by(self, day: Day) -> Bool {
  @job.meters_laid(@entries[day].tally.laying_days) == @job.plan.length * @job.plan.courses
}

// Whether every course is laid and hard on 30 July, so that next autumn's frosts can't matter.
pub fn Diary.ends_hard(self) -> Bool {
  spec is_hard = every course in @entries[last_day].courses { course.stage is :hard }
  claim result == (@is_built_by(last_day) and is_hard)

  @entries[last_day].is_settled(@job)
}

// She's only told that a wall takes no damage if it has had none, and if the year's end leaves
// nothing for a later frost to find.
pub fn Diary.is_in_the_clear(self) -> Bool {
  claim result == (@entries.sum(Entry.damaged_count) == 0 and @ends_hard())

  @totals().frostings == 0 and @ends_hard()
}
