// What the crew does with a day.
import ./calendar { Day, may_day }
import ./curing { Stage }
import ./job { Job }
import ./weather { Weather }

pub type Work = idle | day_off | too_cold | laying | repairing

// The wall is finished before any of it is repaired. Working weeks count from the starting day.
pub fn choose_work(
  stages: [Stage],
  laying_days: Int,
  day: Day,
  weather: Weather,
  job: Job,
) -> Work {
  has_laying = laying_days < job.days_to_lay()
  may_repair = job.plan.repairs_at_once or day >= may_day
  has_repairs = may_repair and stages.any(Stage.needs_repair)

  if day < job.plan.start or not (has_laying or has_repairs) { return :idle }
  if (day - job.plan.start) % 7 >= job.estimates.work_week { return :day_off }
  if weather.mean < job.estimates.coldest_work * 10 { return :too_cold }
  if has_laying { :laying } else { :repairing }
}

// Whether a day of laying puts any stone on this course. The crew works from the ground up.
pub spec fn gets_stone(course: Int, earlier_days: Int, job: Job) -> Bool {
  (pace, length) = (job.plan.crew * job.estimates.laying_pace, job.plan.length)
  earlier_days * pace < (course + 1) * length and course * length < (earlier_days + 1) * pace
}

// A course is as tender as its freshest mortar, so one that takes several days to lay only begins
// to cure on the last of them. Laying more of a frosted course doesn't mend it.
pub fn lay(edit stages: List<Stage>, earlier_days: Int, job: Job) {
  proved require stages.size == job.plan.courses and 0 <= earlier_days < job.days_to_lay()
  claim stages.size == old stages.size
  claim stages.sum(Stage.repair_days_left) == old stages.sum(Stage.repair_days_left)
  claim every i, stage in old stages { stages[i].needs_repair() == stage.needs_repair() }
  claim every i, stage in old stages {
    is_fresh = gets_stone(i, earlier_days, job) and not stage.needs_repair()
    stages[i] == if is_fresh { :tender(0) } else { stage }
  }

  first = job.meters_laid(earlier_days) / job.plan.length
  end = job.meters_laid(earlier_days + 1).ceil_div(job.plan.length)
  for i in first..end {
    if not stages[i].needs_repair() { stages[i] = :tender(0) }
  }
}

// Gives a day to the lowest frosted course. Each day's repointing is as tender as new work.
pub fn repair(edit stages: List<Stage>) {
  proved require stages.any(Stage.needs_repair)
  claim stages.size == old stages.size
  claim stages.sum(Stage.repair_days_left) == old stages.sum(Stage.repair_days_left) - 1
  claim any i, stage in old stages { stage.needs_repair() and stages[i].is_tender() }
  claim every i, stage in old stages {
    stages[i] == stage
      or (stages[i].cure() == 0 and stages[i].repair_days_left() == stage.repair_days_left() - 1)
  }

  for i in 0..stages.size {
    days_left = stages[i].repair_days_left()
    if days_left > 0 {
      stages[i] = if days_left > 1 { :in_repair(0, days_left - 1) } else { :tender(0) }
      return
    }
  }
}
