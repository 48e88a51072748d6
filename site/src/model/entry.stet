// One day of a job, and the rules that take it to the next. `Entry.next` is that step.
import ./calendar { Day, may_day }
import ./crew { Work }
import ./curing { Stage, full_day }
import ./job { Job, max_repair_days }
import ./night { Course, covers_on, follows_cover_rule, follows_frost_rule, uses_covers_well }
import ./tally { Tally }
import ./weather { Weather }

pub data Entry { work: Work = :idle, courses: List<Course>, tally: Tally = Tally {} }

pub fn bare_site(job: Job) -> Entry {
  claim result.fits(job) and result.work == :idle
  claim result.tally
    == Tally { laying_days: 0, repair_days: 0, frostings: 0, days_lost: 0, cover_nights: 0 }
  claim every course in result.courses {
    course.stage is :unlaid and course.covers is none and not course.is_damaged
  }

  Entry { courses: List.filled(job.plan.courses, Course {}) }
}

pub fn Entry.covers_in_use(self) -> Int {
  claim never panics
  claim result == covers_on(@courses)

  @courses.sum(Course.cover_count)
}

pub fn Entry.damaged_count(self) -> Int { @courses.count(course => course.is_damaged) }

pub spec fn days_lost_on(courses: [Course], job: Job) -> Int {
  courses.sum(course => course.days_lost(job))
}

// Whether the whole wall is up and hard, after which nothing more can happen to it.
pub fn Entry.is_settled(self, job: Job) -> Bool {
  @tally.laying_days >= job.days_to_lay()
    and @courses.all(course => course.stage is :hard and not course.is_damaged)
}

// Whether this could be a day of that job, with stone on just the courses that the crew has
// reached, and just those complete that it has passed.
pub spec fn Entry.fits(self, job: Job) -> Bool {
  reached = @tally.laying_days * (job.plan.crew * job.estimates.laying_pace)
  @courses.size == job.plan.courses
    and 0 <= @tally.laying_days <= job.days_to_lay()
    and every i, course in @courses {
      (course.stage is :unlaid) == (reached <= i * job.plan.length)
        and course.is_complete == (reached >= (i + 1) * job.plan.length)
        and (if course.is_damaged { course.stage.is_tender() })
        and (if course.stage.cure() is some(cure) { 0 <= cure < job.curing_days() * full_day })
        and has_repair_in_range(course.stage, job)
    }
}

// No course needs more than one whole repair, and one that has new pointing has had some of it.
spec fn has_repair_in_range(stage: Stage, job: Job) -> Bool {
  stage.repair_days_left() <= job.days_a_repair() - (if stage.is_tender() { 1 } else { 0 })
}

// Whether the crew laid stone on a sound course that day, or repointed any of a frosted one.
pub spec fn Entry.has_fresh_mortar(self, course: Int, before: Entry, job: Job) -> Bool {
  if before.courses[course].needs_raking() {
    @courses[course].stage.repair_days_left() < days_waiting(before.courses[course], job)
  } else {
    @work == :laying and crew.gets_stone(course, before.tally.laying_days, job)
  }
}

// This is what "tender" means in the frost rule. Fresh mortar is tender and has collected nothing.
// Any other sound mortar collects just what the day's weather gives, covered or not.
pub spec fn Entry.follows_curing_rule(self, before: Entry, weather: Weather, job: Job) -> Bool {
  gained = curing.gain(weather, job.estimates)
  every i, course in @courses {
    if @has_fresh_mortar(i, before, job) {
      course.stage.cure() == 0 and (course.stage == :tender(0) or before.courses[i].needs_raking())
    } else if before.courses[i].is_damaged {
      course.stage == :frosted(job.days_to_mend(before.courses[i]))
    } else {
      before.courses[i].stage.cures_to(course.stage, gained, job.curing_days())
    }
  }
}

// The crew works on just the days when it can, and there's something that it may do. Each day of
// repairs leaves tender mortar on a course that needed it.
pub spec fn Entry.follows_work_rule(
  self,
  before: Entry,
  day: Int,
  weather: Weather,
  job: Job,
) -> Bool {
  can_work = day >= job.plan.start
    and (day - job.plan.start) % 7 < job.estimates.work_week
    and weather.mean >= job.estimates.coldest_work * 10
  is_up = before.tally.laying_days == job.days_to_lay()
  may_repair = is_up and (job.plan.repairs_at_once or day >= may_day)
  has_damage = any course in before.courses { course.needs_raking() }
  has_new_pointing = any i, course in before.courses {
    course.needs_raking() and @courses[i].stage.is_tender()
  }

  (@work == :laying) == (can_work and not is_up)
    and (@work == :repairing) == (can_work and may_repair and has_damage)
    and (if @work == :repairing { has_new_pointing })
}

// No rework is forgotten: each day of it has been worked, or is still waiting on the wall.
pub spec fn Entry.accounts_for_rework(self, job: Job) -> Bool {
  @tally.repair_days + rework_waiting(@courses, job) == @tally.days_lost
}

spec fn rework_waiting(courses: [Course], job: Job) -> Int {
  courses.sum(course => days_waiting(course, job))
}

spec fn days_waiting(course: Course, job: Job) -> Int {
  if course.is_damaged { job.days_to_mend(course) } else { course.stage.repair_days_left() }
}

// Each course that a night damages adds at least a day to the work that's waiting.
proof fn damage_adds_rework(stages: [Stage], courses: [Course], job: Job) {
  require courses.size == stages.size and every i, course in courses { course.stage == stages[i] }
  require every course in courses {
    if course.is_damaged {
      course.stage.is_tender() and has_repair_in_range(course.stage, job)
    }
  }

  spec added = days_lost_on(courses, job)
  spec damaged = courses.count(course => course.is_damaged)
  claim damaged <= added <= damaged * max_repair_days
  claim rework_waiting(courses, job) == stages.sum(Stage.repair_days_left) + added

  if courses.size > 0 { damage_adds_rework(stages[1..], courses[1..], job) }
}

// The mortar cures, the crew works, and then night falls.
pub fn Entry.next(self, day: Day, weather: Weather, job: Job) -> Entry {
  proved require @fits(job) and @tally.is_within(day)
  claim never panics
  claim result.fits(job) and result.tally.is_within(day + 1)
  claim result.follows_curing_rule(self, weather, job)
  claim result.follows_work_rule(self, day, weather, job)
  claim follows_frost_rule(result.courses, weather.low, job)
  claim follows_cover_rule(result.courses, job) and result.covers_in_use() <= job.plan.stock
  claim uses_covers_well(result.courses, weather.low, job)
  claim result.tally.laying_days
    == @tally.laying_days + (if result.work == :laying { 1 } else { 0 })
  claim result.tally.repair_days
    == @tally.repair_days + (if result.work == :repairing { 1 } else { 0 })
  claim result.tally.cover_nights == @tally.cover_nights + covers_on(result.courses)
  claim result.tally.frostings == @tally.frostings + result.damaged_count()
  claim result.tally.days_lost == @tally.days_lost + days_lost_on(result.courses, job)
  claim if @accounts_for_rework(job) { result.accounts_for_rework(job) }
  claim if @is_settled(job) { result.is_settled(job) and result.damaged_count() == 0 }

  // Nothing but a night's damage leaves a course frosted, and nothing but a repair mends it.
  claim result.courses.size == @courses.size and every i, before in @courses {
    is_frosted = result.courses[i].stage.needs_repair()
    is_frosted == before.needs_raking() or (before.needs_raking() and result.work == :repairing)
  }

  var stages = @stages_next_day(weather, job), tally = @tally
  prove stages.sum(Stage.repair_days_left) == rework_waiting(@courses, job)

  work = crew.choose_work(stages, tally.laying_days, day, weather, job)
  if work == :laying {
    crew.lay(edit stages, tally.laying_days, job)
    tally.laying_days += 1
  } else if work == :repairing {
    crew.repair(edit stages)
    tally.repair_days += 1
  }

  courses = night.pass_night(stages, job.meters_laid(tally.laying_days), weather.low, job)
  proof damage_adds_rework(stages, courses, job)
  tally.frostings += courses.count(course => course.is_damaged)
  prove every course in courses { 0 <= course.days_lost(job) <= max_repair_days }
  tally.days_lost += courses.sum(course => course.days_lost(job))
  tally.cover_nights += courses.sum(Course.cover_count)
  Entry { work, courses, tally }
}

pub fn Entry.stages_next_day(self, weather: Weather, job: Job) -> List<Stage> {
  claim every i, course in @courses { result[i].needs_repair() == course.needs_raking() }

  gained = curing.gain(weather, job.estimates)
  needed = job.curing_days()
  @courses.map(course => {
    if course.is_damaged {
      Stage.frosted(job.days_to_mend(course))
    } else {
      course.stage.cured(gained, needed)
    }
  })
}

// Neither work nor damage is ever taken off the tally, and a settled wall takes no more.
pub spec fn Entry.leads_to(self, later: Entry, job: Job) -> Bool {
  if later.tally.laying_days < @tally.laying_days or later.tally.repair_days < @tally.repair_days {
    return false
  }

  if later.tally.days_lost < @tally.days_lost { return false }
  if @is_settled(job) {
    later.is_settled(job) and later.tally.frostings == @tally.frostings
  } else {
    later.tally.frostings >= @tally.frostings
  }
}

pub spec fn Entry.is_sound(self, job: Job) -> Bool {
  @tally.laying_days == job.days_to_lay() and @courses.all(course => not course.needs_raking())
}

// All of a job's days have been worked just when the wall is sound, and will lose no more of them.
pub proof fn work_ends_when_sound(entry: Entry, days_lost: Int, job: Job) {
  require entry.fits(job) and entry.accounts_for_rework(job) and entry.tally.days_lost <= days_lost

  spec worked = entry.tally.laying_days + entry.tally.repair_days
  spec days = job.days_to_lay() + days_lost
  claim worked <= days
  claim (worked == days) == (entry.is_sound(job) and entry.tally.days_lost == days_lost)

  prove rework_waiting(entry.courses, job) >= 0
}
