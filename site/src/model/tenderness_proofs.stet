// What would hurt a mason who trusted the page, proved never to happen. The diary's own claims are
// about one day at a time, and these follow a wall through the year.
part of diary

spec fn is_fresh(diary: Diary, course: Int, day: Int) -> Bool {
  before = entry_before(diary.entries, day, diary.job)
  diary.entries[day].has_fresh_mortar(course, before, diary.job)
}

// The cure that the weather gives after `worked`, up to and including `day`.
spec fn collected(diary: Diary, worked: Int, day: Int) -> Int {
  diary.year[worked + 1..day + 1].sum(weather => curing.gain(weather, diary.job.estimates))
}

// No day's repointing comes through that night's frost for nothing. It takes covers, or it's lost.
pub proof fn new_pointing_is_covered_or_lost(diary: Diary, day: Day) {
  require diary.entries[day].work == :repairing
  require diary.year[day].low <= diary.job.estimates.frost * 10

  spec before = entry_before(diary.entries, day, diary.job)
  claim any i, course in diary.entries[day].courses {
    before.courses[i].needs_raking() and (course.is_damaged or course.covers is not none)
  }
}

// She's never told that young mortar is safe. Until new or repointed work has had its curing days,
// it's tender or already lost, and any frost that finds it uncovered leaves it to be raked out.
pub proof fn young_mortar_is_never_safe(diary: Diary, course: Int, worked: Day, day: Day) {
  require 0 <= course < diary.job.plan.courses and worked <= day
  require is_fresh(diary, course, worked)
  require collected(diary, worked, day) < diary.job.curing_days() * full_day
  decreases day

  spec now = diary.entries[day].courses[course]
  spec is_frost = diary.year[day].low <= diary.job.estimates.frost * 10

  // Nor does it get off with a light repair before the weather has cured it enough for one.
  spec light_from = diary.job.estimates.light_repair_from
  spec may_be_light =
    light_from < 100 and collected(diary, worked, day) >= light_from * diary.job.curing_days()
  spec is_lost = now.stage == :frosted(diary.job.days_a_repair())
    or (may_be_light and now.stage == :frosted(diary.job.days_a_light_repair()))
  claim is_lost or (now.stage.cure() is some(cure) and cure <= collected(diary, worked, day))
  claim if is_frost and now.covers is none { now.is_damaged or is_lost }

  if day > worked {
    young_mortar_is_never_safe(diary, course, worked, day - 1)

    // What the weather has given only grows, so a light repair stays earned.
    prove collected(diary, worked, day)
      == collected(diary, worked, day - 1) + curing.gain(diary.year[day], diary.job.estimates)
    prove diary.entries[day].follows_curing_rule(diary.entries[day - 1], diary.year[day], diary.job)
      or day <= diary.job.plan.start
  }
}

// Nor is she told to rake out sound work. Mortar that's left in peace until it has had its curing
// days is hard, and no frost harms it.
pub proof fn cured_mortar_is_never_lost(diary: Diary, course: Int, worked: Day, day: Day) {
  require 0 <= course < diary.job.plan.courses and worked <= day
  require is_fresh(diary, course, worked)
  require every later in worked + 1..=day { not is_fresh(diary, course, later) }
  require every night in worked..day { not diary.entries[night].courses[course].is_damaged }
  decreases day

  spec now = diary.entries[day].courses[course]
  spec left = diary.entries[worked].courses[course].stage.repair_days_left()
  claim now.stage.repair_days_left() == left
  claim if collected(diary, worked, day) >= diary.job.curing_days() * full_day {
    (if left == 0 { now.stage is :hard } else { now.stage is :frosted(_) }) and not now.is_damaged
  } else {
    now.stage.cure() is some(cure) and cure == collected(diary, worked, day)
  }

  if day > worked { cured_mortar_is_never_lost(diary, course, worked, day - 1) }
}

// A light repair is priced for mortar that was nearly hard, so no stone is ever laid on its course
// afterwards, where frost could find it fresh.
pub proof fn no_stone_follows_a_light_repair(diary: Diary, frosting: Frosting, later: Day) {
  require diary.records(frosting) and frosting.is_light
  require frosting.day < later and diary.entries[later].work == :laying

  spec before = entry_before(diary.entries, later, diary.job)
  claim not crew.gets_stone(frosting.course, before.tally.laying_days, diary.job)
}
