// What the crew does with a day.
import ./calendar { Day, may_day }
import ./curing { Stage }
import ./job { Job }
import ./weather { Weather }

pub type Work = idle | day_off | too_cold | laying | repairing

// The wall is finished before any of it is repaired. Working weeks count from the starting day.
pub fn choose_work(
  stages: [Stage],
  laying_days: Int,
  day: Day,
  weather: Weather,
  job: Job,
) -> Work {
  has_laying = laying_days < job.days_to_lay()
  may_repair = job.plan.repairs_at_once or day >= may_day
  has_repairs = may_repair and stages.any(stage => stage is :frosted(_))

  if day < job.plan.start or not (has_laying or has_repairs) { return :idle }
  if (day - job.plan.start) % 7 >= job.estimates.work_week { return :day_off }
  if weather.mean < job.estimates.coldest_work * 10 { return :too_cold }
  if has_laying { :laying } else { :repairing }
}

// Whether a day of laying puts any stone on this course. The crew works from the ground up.
pub spec fn gets_stone(course: Int, earlier_days: Int, job: Job) -> Bool {
  (pace, length) = (job.plan.crew * job.estimates.laying_pace, job.plan.length)
  earlier_days * pace < (course + 1) * length and course * length < (earlier_days + 1) * pace
}

// A course is as tender as its freshest mortar, so one that takes several days to lay only begins
// to cure on the last of them. Laying more of a frosted course doesn't mend it.
pub fn lay(edit stages: List<Stage>, earlier_days: Int, job: Job) {
  proved require stages.size == job.plan.courses and 0 <= earlier_days < job.days_to_lay()
  claim stages.size == old stages.size
  claim stages.sum(Stage.repair_days_left) == old stages.sum(Stage.repair_days_left)
  claim every i, stage in old stages { (stages[i] is :frosted(_)) == (stage is :frosted(_)) }
  claim every i, stage in old stages {
    is_fresh = gets_stone(i, earlier_days, job) and stage is not :frosted(_)
    stages[i] == if is_fresh { :tender(0) } else { stage }
  }

  first = job.meters_laid(earlier_days) / job.plan.length
  end = job.meters_laid(earlier_days + 1).ceil_div(job.plan.length)
  for i in first..end {
    if stages[i] is not :frosted(_) { stages[i] = :tender(0) }
  }
}

// Gives a day to the lowest frosted course. Once it's repointed, it's as tender as new work.
pub fn repair(edit stages: List<Stage>) {
  proved require stages.any(stage => stage is :frosted(_))
  claim stages.size == old stages.size
  claim stages.sum(Stage.repair_days_left) == old stages.sum(Stage.repair_days_left) - 1
  claim every i, stage in old stages {
    if stage is :frosted(_) {
      stages[i] is :frosted(_) or stages[i] == :tender(0)
    } else {
      stages[i] == stage
    }
  }

  for i in 0..stages.size {
    if stages[i] is :frosted(days_left) {
      stages[i] = if days_left > 1 { :frosted(days_left - 1) } else { :tender(0) }
      return
    }
  }
}
