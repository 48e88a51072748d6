// One night on the wall: the covers are handed out, and then the frost finds what it can.
import ./curing { Stage }
import ./job { Job }
import ./plan { max_stock }

// The covers in stock are numbered from 1. These lie end to end along one course.
pub data Covers { first: Int, last: Int } where 1 <= first <= last <= max_stock

pub fn Covers.count(self) -> Int { @last - @first + 1 }

// `stage` is how the course stood at dusk, and `is_complete` is whether all its stone was laid by
// then. `is_damaged` is what that night did to it.
pub data Course {
  stage: Stage = :unlaid,
  is_complete: Bool = false,
  covers: Covers? = none,
  is_damaged: Bool = false,
}

pub fn Course.cover_count(self) -> Int { @covers?.count() else 0 }

pub fn Course.needs_raking(self) -> Bool { @is_damaged or @stage.needs_repair() }

// The days of rework that the night added. A repair that was under way starts over as a whole one,
// so that adds all but the days that were still to do.
pub fn Course.days_lost(self, job: Job) -> Int {
  if @is_damaged { job.days_to_mend(self) - @stage.repair_days_left() } else { 0 }
}

// A course is damaged exactly when frost finds it tender and uncovered.
pub spec fn follows_frost_rule(courses: [Course], low: Int, job: Job) -> Bool {
  every course in courses {
    is_frost = low <= job.estimates.frost * 10
    course.is_damaged == (is_frost and course.stage.is_tender() and course.covers is none)
  }
}

// One cover never protects two places at once. No two courses share one, each of them is in stock,
// and none is stretched beyond its length.
pub spec fn follows_cover_rule(courses: [Course], job: Job) -> Bool {
  are_apart = every upper in 0..courses.size {
    every lower in 0..upper {
      if courses[upper].covers is some(a) and courses[lower].covers is some(b) {
        a.last < b.first or b.last < a.first
      }
    }
  }

  are_real = every course in courses {
    if course.covers is some(covers) {
      reach = (covers.last - covers.first + 1) * job.estimates.cover_length
      1 <= covers.first <= covers.last <= job.plan.stock and reach >= job.plan.length
    }
  }

  are_apart and are_real
}

// The covers that are lying on the wall.
pub spec fn covers_on(courses: [Course]) -> Int {
  courses.sum(course => if course.covers is some(covers) {
    covers.last - covers.first + 1
  } else {
    0
  })
}

// Covers cost money, so they only go on tender courses on cold nights, and no more than reach. They
// go from the top down, for as long as the stock lasts.
pub spec fn uses_covers_well(courses: [Course], low: Int, job: Job) -> Bool {
  is_cold = low <= (job.estimates.frost + job.estimates.cover_margin) * 10
  every i, course in courses {
    is_at_risk = is_cold and course.stage.is_tender()
    if course.covers is some(covers) {
      is_at_risk and covers.last - covers.first + 1 == job.covers_a_course()
    } else if is_at_risk {
      job.plan.stock - covers_on(courses) < job.covers_a_course()
        and every lower in 0..i { courses[lower].covers is none }
    }
  }
}

// The top courses are the newest work, so they're covered first. Half a covered course would still
// have to be raked out, so a course gets all that it needs or none.
pub fn pass_night(stages: [Stage], meters_laid: Int, low: Int, job: Job) -> List<Course> {
  claim result.size == stages.size and every i, course in result { course.stage == stages[i] }
  claim every i, course in result {
    course.is_complete == ((i + 1) * job.plan.length <= meters_laid)
  }

  claim follows_frost_rule(result, low, job)
  claim follows_cover_rule(result, job)
  claim uses_covers_well(result, low, job)

  // She never uses more covers than she has, or loses a course that her spare ones could have
  // saved.
  spec spare = job.plan.stock - result.sum(Course.cover_count)
  claim spare >= 0
  claim every course in result {
    if course.is_damaged { spare < job.covers_a_course() }
  }

  is_frost = job.estimates.is_frost(low)
  is_cold = low <= (job.estimates.frost + job.estimates.cover_margin) * 10
  needed = job.covers_a_course()

  var used = 0
  var courses = List.filled_by(stages.size, i => {
    Course { stage: stages[i], is_complete: (i + 1) * job.plan.length <= meters_laid }
  })

  for i in reverse 0..stages.size {
    invariant used == courses.sum(Course.cover_count) and 0 <= used <= job.plan.stock
    invariant every done in i..stages.size {
      is_at_risk = is_cold and stages[done].is_tender()
      if courses[done].covers is some(covers) {
        is_at_risk and covers.last - covers.first + 1 == needed
      } else if is_at_risk {
        used + needed > job.plan.stock and every lower in 0..done { courses[lower].covers is none }
      }
    }

    invariant every course in courses {
      (course.covers?.last else 0) <= used
        and (if course.is_damaged { used + needed > job.plan.stock })
    }

    if not stages[i].is_tender() { continue }
    if is_cold and used + needed <= job.plan.stock {
      courses[i].covers = Covers { first: used + 1, last: used + needed }
      used += needed
    } else {
      courses[i].is_damaged = is_frost
    }
  }

  courses
}
