// A job played through a year of weather, with an entry for each day.
import ./calendar { Day, last_day, may_day, year_days }
import ./crew { Work }
import ./curing { Stage, full_day }
import ./job { Job, max_repair_days }
import ./night { Course, covers_on, follows_cover_rule, follows_frost_rule, uses_covers_well }
import ./plan { max_courses, max_stock }
import ./weather { Weather, Year }

part tenderness

// Running totals, up to and including an entry's night. A course that's damaged twice is counted
// twice in `frostings`. `days_lost` is all the rework that they've caused, and `repair_days` is how
// much of it has been done.
pub data Tally {
  laying_days: Int = 0,
  repair_days: Int = 0,
  frostings: Int = 0,
  days_lost: Int = 0,
  cover_nights: Int = 0,
}

// The totals hold all that these days show on the wall, and nothing else.
pub spec fn Tally.adds_up(self, days: [Entry], job: Job) -> Bool {
  @laying_days == days.count(entry => entry.work == :laying)
    and @repair_days == days.count(entry => entry.work == :repairing)
    and @frostings == days.sum(Entry.damaged_count)
    and @days_lost == days.sum(entry => days_lost_on(entry.courses, job))
    and @cover_nights == days.sum(entry => covers_on(entry.courses))
}

// The most that so many days can add up to, which shows that no total or price overflows.
pub spec fn Tally.is_within(self, days: Int) -> Bool {
  0 <= @repair_days <= days
    and 0 <= @frostings <= days * max_courses
    and @frostings <= @days_lost <= @frostings * max_repair_days
    and 0 <= @cover_nights <= days * max_stock
}

pub data Entry { work: Work = :idle, courses: List<Course>, tally: Tally = Tally {} }

pub fn bare_site(job: Job) -> Entry {
  claim result.fits(job) and result.work == :idle
  claim result.tally
    == Tally { laying_days: 0, repair_days: 0, frostings: 0, days_lost: 0, cover_nights: 0 }
  claim every course in result.courses {
    course.stage is :unlaid and course.covers is none and not course.is_damaged
  }

  Entry { courses: List.filled(job.plan.courses, Course {}) }
}

pub fn Entry.covers_in_use(self) -> Int {
  claim never panics
  claim result == covers_on(@courses)

  @courses.sum(Course.cover_count)
}

pub fn Entry.damaged_count(self) -> Int { @courses.count(course => course.is_damaged) }

pub spec fn days_lost_on(courses: [Course], job: Job) -> Int {
  courses.sum(course => course.days_lost(job))
}

// Whether the whole wall is up and hard, after which nothing more can happen to it.
pub fn Entry.is_settled(self, job: Job) -> Bool {
  @tally.laying_days >= job.days_to_lay()
    and @courses.all(course => course.stage is :hard and not course.is_damaged)
}

// Whether this could be a day of that job, with stone on just the courses that the crew has
// reached, and just those complete that it has passed.
pub spec fn Entry.fits(self, job: Job) -> Bool {
  reached = @tally.laying_days * (job.plan.crew * job.estimates.laying_pace)
  @courses.size == job.plan.courses
    and 0 <= @tally.laying_days <= job.days_to_lay()
    and every i, course in @courses {
      (course.stage is :unlaid) == (reached <= i * job.plan.length)
        and course.is_complete == (reached >= (i + 1) * job.plan.length)
        and (if course.is_damaged { course.stage.is_tender() })
        and (if course.stage.cure() is some(cure) { 0 <= cure < job.curing_days() * full_day })
        and has_repair_in_range(course.stage, job)
    }
}

// No course needs more than one whole repair, and one that has new pointing has had some of it.
spec fn has_repair_in_range(stage: Stage, job: Job) -> Bool {
  stage.repair_days_left() <= job.days_a_repair() - (if stage.is_tender() { 1 } else { 0 })
}

// Whether the crew laid stone on a sound course that day, or repointed any of a frosted one.
pub spec fn Entry.has_fresh_mortar(self, course: Int, before: Entry, job: Job) -> Bool {
  if before.courses[course].needs_raking() {
    @courses[course].stage.repair_days_left() < days_waiting(before.courses[course], job)
  } else {
    @work == :laying and crew.gets_stone(course, before.tally.laying_days, job)
  }
}

// This is what "tender" means in the frost rule. Fresh mortar is tender and has collected nothing.
// Any other sound mortar collects just what the day's weather gives, covered or not.
spec fn Entry.follows_curing_rule(self, before: Entry, weather: Weather, job: Job) -> Bool {
  gained = curing.gain(weather, job.estimates)
  every i, course in @courses {
    if @has_fresh_mortar(i, before, job) {
      course.stage.cure() == 0 and (course.stage == :tender(0) or before.courses[i].needs_raking())
    } else if before.courses[i].is_damaged {
      course.stage == :frosted(job.days_to_mend(before.courses[i]))
    } else {
      before.courses[i].stage.cures_to(course.stage, gained, job.curing_days())
    }
  }
}

// The crew works on just the days when it can, and there's something that it may do. Each day of
// repairs leaves tender mortar on a course that needed it.
spec fn Entry.follows_work_rule(self, before: Entry, day: Int, weather: Weather, job: Job) -> Bool {
  can_work = day >= job.plan.start
    and (day - job.plan.start) % 7 < job.estimates.work_week
    and weather.mean >= job.estimates.coldest_work * 10
  is_up = before.tally.laying_days == job.days_to_lay()
  may_repair = is_up and (job.plan.repairs_at_once or day >= may_day)
  has_damage = any course in before.courses { course.needs_raking() }
  has_new_pointing = any i, course in before.courses {
    course.needs_raking() and @courses[i].stage.is_tender()
  }

  (@work == :laying) == (can_work and not is_up)
    and (@work == :repairing) == (can_work and may_repair and has_damage)
    and (if @work == :repairing { has_new_pointing })
}

// No rework is forgotten: each day of it has been worked, or is still waiting on the wall.
pub spec fn Entry.accounts_for_rework(self, job: Job) -> Bool {
  @tally.repair_days + rework_waiting(@courses, job) == @tally.days_lost
}

spec fn rework_waiting(courses: [Course], job: Job) -> Int {
  courses.sum(course => days_waiting(course, job))
}

spec fn days_waiting(course: Course, job: Job) -> Int {
  if course.is_damaged { job.days_to_mend(course) } else { course.stage.repair_days_left() }
}

// Each course that a night damages adds at least a day to the work that's waiting.
proof fn damage_adds_rework(stages: [Stage], courses: [Course], job: Job) {
  require courses.size == stages.size and every i, course in courses { course.stage == stages[i] }
  require every course in courses {
    if course.is_damaged {
      course.stage.is_tender() and has_repair_in_range(course.stage, job)
    }
  }

  spec added = days_lost_on(courses, job)
  spec damaged = courses.count(course => course.is_damaged)
  claim damaged <= added <= damaged * max_repair_days
  claim rework_waiting(courses, job) == stages.sum(Stage.repair_days_left) + added

  if courses.size > 0 { damage_adds_rework(stages[1..], courses[1..], job) }
}

// The mortar cures, the crew works, and then night falls.
pub fn Entry.next(self, day: Day, weather: Weather, job: Job) -> Entry {
  proved require @fits(job) and @tally.is_within(day)
  claim never panics
  claim result.fits(job) and result.tally.is_within(day + 1)
  claim result.follows_curing_rule(self, weather, job)
  claim result.follows_work_rule(self, day, weather, job)
  claim follows_frost_rule(result.courses, weather.low, job)
  claim follows_cover_rule(result.courses, job) and result.covers_in_use() <= job.plan.stock
  claim uses_covers_well(result.courses, weather.low, job)
  claim result.tally.laying_days
    == @tally.laying_days + (if result.work == :laying { 1 } else { 0 })
  claim result.tally.repair_days
    == @tally.repair_days + (if result.work == :repairing { 1 } else { 0 })
  claim result.tally.cover_nights == @tally.cover_nights + covers_on(result.courses)
  claim result.tally.frostings == @tally.frostings + result.damaged_count()
  claim result.tally.days_lost == @tally.days_lost + days_lost_on(result.courses, job)
  claim if @accounts_for_rework(job) { result.accounts_for_rework(job) }
  claim if @is_settled(job) { result.is_settled(job) and result.damaged_count() == 0 }

  // Nothing but a night's damage leaves a course frosted, and nothing but a repair mends it.
  claim result.courses.size == @courses.size and every i, before in @courses {
    is_frosted = result.courses[i].stage.needs_repair()
    is_frosted == before.needs_raking() or (before.needs_raking() and result.work == :repairing)
  }

  var stages = @stages_next_day(weather, job), tally = @tally
  prove stages.sum(Stage.repair_days_left) == rework_waiting(@courses, job)

  work = crew.choose_work(stages, tally.laying_days, day, weather, job)
  if work == :laying {
    crew.lay(edit stages, tally.laying_days, job)
    tally.laying_days += 1
  } else if work == :repairing {
    crew.repair(edit stages)
    tally.repair_days += 1
  }

  courses = night.pass_night(stages, job.meters_laid(tally.laying_days), weather.low, job)
  proof damage_adds_rework(stages, courses, job)
  tally.frostings += courses.count(course => course.is_damaged)
  prove every course in courses { 0 <= course.days_lost(job) <= max_repair_days }
  tally.days_lost += courses.sum(course => course.days_lost(job))
  tally.cover_nights += courses.sum(Course.cover_count)
  Entry { work, courses, tally }
}

pub fn Entry.stages_next_day(self, weather: Weather, job: Job) -> List<Stage> {
  claim every i, course in @courses { result[i].needs_repair() == course.needs_raking() }

  gained = curing.gain(weather, job.estimates)
  needed = job.curing_days()
  @courses.map(course => {
    if course.is_damaged {
      Stage.frosted(job.days_to_mend(course))
    } else {
      course.stage.cured(gained, needed)
    }
  })
}

// Everything that the page says about a plan is read from a Diary, so the rules are stated here.
pub type Diary { pub readonly job: Job, pub readonly year: Year, pub readonly entries: List<Entry> }
  claim @entries.size == year_days
  claim every day, entry in @entries { entry.fits(@job) and entry.tally.is_within(day + 1) }
  claim every day in 0..@job.plan.start { @entries[day] == bare_site(@job) }
  claim every day, entry in @entries {
    entry.follows_curing_rule(entry_before(@entries, day, @job), @year[day], @job)
  }
  claim every day, entry in @entries {
    entry.follows_work_rule(entry_before(@entries, day, @job), day, @year[day], @job)
  }
  claim every day, entry in @entries { follows_frost_rule(entry.courses, @year[day].low, @job) }
  claim every entry in @entries { follows_cover_rule(entry.courses, @job) }
  claim every day, entry in @entries { uses_covers_well(entry.courses, @year[day].low, @job) }
  claim every entry in @entries { entry.covers_in_use() <= @job.plan.stock }
  claim every entry in @entries { entry.accounts_for_rework(@job) }
  claim every day, entry in @entries { entry.tally.adds_up(@entries[..day + 1], @job) }
  claim @entries[last_day].tally.frostings == @entries.sum(Entry.damaged_count)
  claim are_consecutive(@entries, @job, @year)
  claim every later in 0..year_days {
    every earlier in 0..=later { @entries[earlier].leads_to(@entries[later], @job) }
  }

pub spec fn entry_before(entries: [Entry], day: Int, job: Job) -> Entry {
  if day <= job.plan.start { bare_site(job) } else { entries[day - 1] }
}

spec fn are_consecutive(entries: [Entry], job: Job, year: Year) -> Bool {
  every day in job.plan.start..entries.size {
    before = entry_before(entries, day, job)
    before.next(day, year[day], job) returns _ and entries[day] == before.next(day, year[day], job)
  }
}

// Neither work nor damage is ever taken off the tally, and a settled wall takes no more.
pub spec fn Entry.leads_to(self, later: Entry, job: Job) -> Bool {
  if later.tally.laying_days < @tally.laying_days or later.tally.repair_days < @tally.repair_days {
    return false
  }

  if later.tally.days_lost < @tally.days_lost { return false }
  if @is_settled(job) {
    later.is_settled(job) and later.tally.frostings == @tally.frostings
  } else {
    later.tally.frostings >= @tally.frostings
  }
}

pub fn Diary.new(job: Job, year: Year) -> Diary {
  claim never panics
  claim result.job == job and result.year == year

  var entries = List<Entry>(), entry = bare_site(job)
  for day in 0..year_days {
    invariant entry.fits(job) and entry.tally.is_within(day)
    invariant every i, earlier in entries { earlier.fits(job) and earlier.tally.is_within(i + 1) }
    invariant entry.tally.adds_up(entries, job)
    invariant every i, earlier in entries { earlier.tally.adds_up(entries[..i + 1], job) }
    invariant entry == entry_before(entries, day, job) and are_consecutive(entries, job, year)
    invariant every earlier in entries { earlier.leads_to(entry, job) }
    invariant every later in 0..day {
      every earlier in 0..=later { entries[earlier].leads_to(entries[later], job) }
    }

    if day >= job.plan.start { entry = entry.next(day, year[day], job) }
    entries.push(entry)
  }

  Diary { job, year, entries }
}

pub fn Diary.totals(self) -> Tally {
  claim result.adds_up(@entries, @job)

  @entries[last_day].tally
}

// The day that the first stone goes on, which the cold can make far later than the plan's start.
// It's none if the site is bare all year.
pub fn Diary.begun(self) -> Day? {
  claim never panics
  claim every day in 0..(result else year_days) {
    every course in @entries[day].courses { course.stage is :unlaid }
  }

  claim if result is some(first) { @entries[first].courses[0].stage is not :unlaid }

  Day.of(try @entries.find_where(entry => entry.tally.laying_days > 0))
}

// The day that the last stone goes on, or none if that isn't within the year.
pub fn Diary.topped_out(self) -> Day? {
  Day.of(try @entries.find_where(entry => entry.tally.laying_days >= @job.days_to_lay()))
}

// Whether every meter has been laid. The stages can't tell, since a part-built course can be hard.
pub spec fn Diary.is_built_by(self, day: Day) -> Bool {
  @job.meters_laid(@entries[day].tally.laying_days) == @job.plan.length * @job.plan.courses
}

// Whether every course is laid and hard on 30 July, so that next autumn's frosts can't matter.
pub fn Diary.ends_hard(self) -> Bool {
  spec is_hard = every course in @entries[last_day].courses { course.stage is :hard }
  claim result == (@is_built_by(last_day) and is_hard)

  @entries[last_day].is_settled(@job)
}

spec fn Entry.is_sound(self, job: Job) -> Bool {
  @tally.laying_days == job.days_to_lay() and @courses.all(course => not course.needs_raking())
}

// All of a job's days have been worked just when the wall is sound, and will lose no more of them.
proof fn work_ends_when_sound(entry: Entry, days_lost: Int, job: Job) {
  require entry.fits(job) and entry.accounts_for_rework(job) and entry.tally.days_lost <= days_lost

  spec worked = entry.tally.laying_days + entry.tally.repair_days
  spec days = job.days_to_lay() + days_lost
  claim worked <= days
  claim (worked == days) == (entry.is_sound(job) and entry.tally.days_lost == days_lost)

  prove rework_waiting(entry.courses, job) >= 0
}

// The crew's last day on site, rework included, or none if work is left at the year's end.
pub fn Diary.finished(self) -> Day? {
  claim never panics

  // She's never told that the crew has left while there's a course to lay or to rake out, even one
  // that a later frost will damage.
  claim (result is not none) == @entries[last_day].is_sound(@job)
  claim if result is some(last) {
    @entries[last].work is :laying | :repairing
      and every day in last..year_days { @entries[day].is_sound(@job) }
  }

  days = @job.days_to_lay() + @totals().days_lost
  prove every entry in @entries {
    worked = entry.tally.laying_days + entry.tally.repair_days
    worked <= days
      and (worked == days)
        == (entry.is_sound(@job) and entry.tally.days_lost == @totals().days_lost)
  } by {
    work_ends_when_sound(entry, @totals().days_lost, @job)
  }

  prove every day, entry in @entries {
    before = entry_before(@entries, day, @job).tally
    entry.work is :laying | :repairing
      or entry.tally.laying_days + entry.tally.repair_days
        == before.laying_days + before.repair_days
  }

  Day.of(
    try @entries.find_where(entry => entry.tally.laying_days + entry.tally.repair_days == days)
  )
}

// One course, counted from 0 at the ground, that was damaged on one night.
pub data Frosting { day: Day, course: Int, cure: Int, days_lost: Int, is_light: Bool = false }

spec fn Diary.records(self, frosting: Frosting) -> Bool {
  course = @entries[frosting.day].courses.get(frosting.course) else return false
  course.is_damaged
    and course.stage.cure() == frosting.cure
    and course.days_lost(@job) == frosting.days_lost
    and @job.is_repair_light(course) == frosting.is_light
}

pub fn Diary.frostings(self) -> List<Frosting> {
  claim never panics

  // The list has every damaged course and no other, with one line for each repair that's charged.
  claim every frosting in result { @records(frosting) }
  claim every frosting: Frosting {
    if @records(frosting) { result.has(frosting) }
  }

  claim result.size == @totals().frostings

  var found = List<Frosting>()
  for day in 0..year_days {
    invariant every frosting in found { @records(frosting) }
    invariant every frosting: Frosting {
      if @records(frosting) and frosting.day < day { found.has(frosting) }
    }

    invariant found.size == @entries[..day].sum(Entry.damaged_count)

    spec earlier = found.size
    for i, course in @entries[day].courses {
      invariant every frosting in found { @records(frosting) }
      invariant every frosting: Frosting {
        is_passed = frosting.day < day or (frosting.day == day and frosting.course < i)
        if @records(frosting) and is_passed { found.has(frosting) }
      }

      invariant found.size == earlier + @entries[day].courses[..i].count(it => it.is_damaged)

      if course.is_damaged and course.stage.cure() is some(cure) {
        (days_lost, is_light) = (course.days_lost(@job), @job.is_repair_light(course))
        found.push(Frosting { day, course: i, cure, days_lost, is_light })
      }
    }
  }

  found
}
