// A job played through a year of weather, with an entry for each day.
import ./calendar { Day, last_day, year_days }
import ./crew
import ./curing { full_day }
import ./entry { Entry, bare_site, work_ends_when_sound }
import ./job { Job }
import ./night { follows_cover_rule, follows_frost_rule, uses_covers_well }
import ./tally { Tally }
import ./weather { Year }

part tenderness

// Everything that the page says about a plan is read from a Diary, so the rules are stated here.
pub type Diary { pub readonly job: Job, pub readonly year: Year, pub readonly entries: List<Entry> }
  claim @entries.size == year_days
  claim every day, entry in @entries { entry.fits(@job) and entry.tally.is_within(day + 1) }
  claim every day in 0..@job.plan.start { @entries[day] == bare_site(@job) }
  claim every day, entry in @entries {
    entry.follows_curing_rule(entry_before(@entries, day, @job), @year[day], @job)
  }
  claim every day, entry in @entries {
    entry.follows_work_rule(entry_before(@entries, day, @job), day, @year[day], @job)
  }
  claim every day, entry in @entries { follows_frost_rule(entry.courses, @year[day].low, @job) }
  claim every entry in @entries { follows_cover_rule(entry.courses, @job) }
  claim every day, entry in @entries { uses_covers_well(entry.courses, @year[day].low, @job) }
  claim every entry in @entries { entry.covers_in_use() <= @job.plan.stock }
  claim every entry in @entries { entry.accounts_for_rework(@job) }
  claim every day, entry in @entries { entry.tally.adds_up(@entries[..day + 1], @job) }
  claim @entries[last_day].tally.frostings == @entries.sum(Entry.damaged_count)
  claim are_consecutive(@entries, @job, @year)
  claim every later in 0..year_days {
    every earlier in 0..=later { @entries[earlier].leads_to(@entries[later], @job) }
  }

pub spec fn entry_before(entries: [Entry], day: Int, job: Job) -> Entry {
  if day <= job.plan.start { bare_site(job) } else { entries[day - 1] }
}

spec fn are_consecutive(entries: [Entry], job: Job, year: Year) -> Bool {
  every day in job.plan.start..entries.size {
    before = entry_before(entries, day, job)
    before.next(day, year[day], job) returns _ and entries[day] == before.next(day, year[day], job)
  }
}

pub fn Diary.new(job: Job, year: Year) -> Diary {
  claim never panics
  claim result.job == job and result.year == year

  var entries = List<Entry>(), entry = bare_site(job)
  for day in 0..year_days {
    invariant entry.fits(job) and entry.tally.is_within(day)
    invariant every i, earlier in entries { earlier.fits(job) and earlier.tally.is_within(i + 1) }
    invariant entry.tally.adds_up(entries, job)
    invariant every i, earlier in entries { earlier.tally.adds_up(entries[..i + 1], job) }
    invariant entry == entry_before(entries, day, job) and are_consecutive(entries, job, year)
    invariant every earlier in entries { earlier.leads_to(entry, job) }
    invariant every later in 0..day {
      every earlier in 0..=later { entries[earlier].leads_to(entries[later], job) }
    }

    if day >= job.plan.start { entry = entry.next(day, year[day], job) }
    entries.push(entry)
  }

  Diary { job, year, entries }
}

pub fn Diary.totals(self) -> Tally {
  claim result.adds_up(@entries, @job)

  @entries[last_day].tally
}

// The day that the first stone goes on, which the cold can make far later than the plan's start.
// It's none if the site is bare all year.
pub fn Diary.begun(self) -> Day? {
  claim never panics
  claim every day in 0..(result else year_days) {
    every course in @entries[day].courses { course.stage is :unlaid }
  }

  claim if result is some(first) { @entries[first].courses[0].stage is not :unlaid }

  Day.of(try @entries.find_where(entry => entry.tally.laying_days > 0))
}

// The day that the last stone goes on, or none if that isn't within the year.
pub fn Diary.topped_out(self) -> Day? {
  Day.of(try @entries.find_where(entry => entry.tally.laying_days >= @job.days_to_lay()))
}

// Whether every meter has been laid. The stages can't tell, since a part-built course can be hard.
pub spec fn Diary.is_built_by(self, day: Day) -> Bool {
  @job.meters_laid(@entries[day].tally.laying_days) == @job.plan.length * @job.plan.courses
}

// Whether every course is laid and hard on 30 July, so that next autumn's frosts can't matter.
pub fn Diary.ends_hard(self) -> Bool {
  spec is_hard = every course in @entries[last_day].courses { course.stage is :hard }
  claim result == (@is_built_by(last_day) and is_hard)

  @entries[last_day].is_settled(@job)
}

// The crew's last day on site, rework included, or none if work is left at the year's end.
pub fn Diary.finished(self) -> Day? {
  claim never panics

  // She's never told that the crew has left while there's a course to lay or to rake out, even one
  // that a later frost will damage.
  claim (result is not none) == @entries[last_day].is_sound(@job)
  claim if result is some(last) {
    @entries[last].work is :laying | :repairing
      and every day in last..year_days { @entries[day].is_sound(@job) }
  }

  days = @job.days_to_lay() + @totals().days_lost
  prove every entry in @entries {
    worked = entry.tally.laying_days + entry.tally.repair_days
    worked <= days
      and (worked == days)
        == (entry.is_sound(@job) and entry.tally.days_lost == @totals().days_lost)
  } by {
    work_ends_when_sound(entry, @totals().days_lost, @job)
  }

  prove every day, entry in @entries {
    before = entry_before(@entries, day, @job).tally
    entry.work is :laying | :repairing
      or entry.tally.laying_days + entry.tally.repair_days
        == before.laying_days + before.repair_days
  }

  Day.of(
    try @entries.find_where(entry => entry.tally.laying_days + entry.tally.repair_days == days)
  )
}

// One course, counted from 0 at the ground, that was damaged on one night.
pub data Frosting { day: Day, course: Int, cure: Int, days_lost: Int, is_light: Bool = false }

spec fn Diary.records(self, frosting: Frosting) -> Bool {
  course = @entries[frosting.day].courses.get(frosting.course) else return false
  course.is_damaged
    and course.stage.cure() == frosting.cure
    and course.days_lost(@job) == frosting.days_lost
    and @job.is_repair_light(course) == frosting.is_light
}

pub fn Diary.frostings(self) -> List<Frosting> {
  claim never panics

  // The list has every damaged course and no other, with one line for each repair that's charged.
  claim every frosting in result { @records(frosting) }
  claim every frosting: Frosting {
    if @records(frosting) { result.has(frosting) }
  }

  claim result.size == @totals().frostings

  var found = List<Frosting>()
  for day in 0..year_days {
    invariant every frosting in found { @records(frosting) }
    invariant every frosting: Frosting {
      if @records(frosting) and frosting.day < day { found.has(frosting) }
    }

    invariant found.size == @entries[..day].sum(Entry.damaged_count)

    spec earlier = found.size
    for i, course in @entries[day].courses {
      invariant every frosting in found { @records(frosting) }
      invariant every frosting: Frosting {
        is_passed = frosting.day < day or (frosting.day == day and frosting.course < i)
        if @records(frosting) and is_passed { found.has(frosting) }
      }

      invariant found.size == earlier + @entries[day].courses[..i].count(it => it.is_damaged)

      if course.is_damaged and course.stage.cure() is some(cure) {
        (days_lost, is_light) = (course.days_lost(@job), @job.is_repair_light(course))
        found.push(Frosting { day, course: i, cure, days_lost, is_light })
      }
    }
  }

  found
}
