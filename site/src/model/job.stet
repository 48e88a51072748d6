// A plan together with the estimates that it's judged by, and the quantities that follow from them.
import ./curing { RepairDays, full_day }
import ./estimates { CuringDays, Estimates, MortarPrice }
import ./night { Course }
import ./plan { Plan }

pub data Job { plan: Plan = Plan {}, estimates: Estimates = Estimates {} }

// The rules are stated in terms of these quantities, so a slip in one would change a rule and its
// claim alike. That's why each has a claim of its own.

pub fn Job.curing_days(self) -> CuringDays {
  claim result == match @plan.mortar {
    :nhl5 => @estimates.nhl5_days
    :nhl35 => @estimates.nhl35_days
    :nhl2 => @estimates.nhl2_days
    :putty => @estimates.putty_days
  }

  @estimates.curing_days(@plan.mortar)
}

pub fn Job.mortar_price(self) -> MortarPrice {
  claim result == match @plan.mortar {
    :nhl5 => @estimates.nhl5_price
    :nhl35 => @estimates.nhl35_price
    :nhl2 => @estimates.nhl2_price
    :putty => @estimates.putty_price
  }

  @estimates.mortar_price(@plan.mortar)
}

// Whether `count` pieces of `size` are enough for `whole`, with none to spare.
spec fn is_just_enough(count: Int, size: Int, whole: Int) -> Bool {
  (count - 1) * size < whole <= count * size
}

pub fn Job.covers_a_course(self) -> Int {
  claim is_just_enough(result, @estimates.cover_length, @plan.length)

  @plan.length.ceil_div(@estimates.cover_length)
}

pub fn Job.meters_a_day(self) -> Int { @plan.crew * @estimates.laying_pace }

pub fn Job.days_to_lay(self) -> Int {
  claim is_just_enough(result, @plan.crew * @estimates.laying_pace, @plan.length * @plan.courses)

  @plan.meters().ceil_div(@meters_a_day())
}

pub fn Job.meters_laid(self, laying_days: Int) -> Int {
  spec whole = @plan.length * @plan.courses
  claim result
    == if laying_days < @days_to_lay() {
      laying_days * @plan.crew * @estimates.laying_pace
    } else {
      whole
    }

  min(laying_days * @meters_a_day(), @plan.meters())
}

// The longest course, repointed by one mason at a meter a day.
pub const max_repair_days = 30

// Each course is rounded up to whole days, so no repair can hide in the slack of another day.
pub fn Job.days_a_repair(self) -> RepairDays {
  claim is_just_enough(result, @plan.crew * @estimates.repair_pace, @plan.length)
  claim result <= max_repair_days

  @plan.length.ceil_div(@plan.crew * @estimates.repair_pace)
}

// Half of a whole repair, rounded down. Rework always appears in the days, so it's never none.
pub fn Job.days_a_light_repair(self) -> RepairDays {
  spec whole = @days_a_repair()
  claim if whole == 1 { result == 1 } else { result * 2 <= whole <= result * 2 + 1 }

  max(@days_a_repair() / 2, 1)
}

// Whether a course that's frosted as it stands needs only a light repair. One that's part-built, or
// part-way through a repair, never does.
pub fn Job.is_repair_light(self, course: Course) -> Bool {
  spec enough = @estimates.light_repair_from * @curing_days()
  claim result == (course.is_complete and course.stage is :tender(cure) and cure >= enough)

  course.is_complete
    and course.stage is :tender(cure)
    and @percent_cured(cure) >= @estimates.light_repair_from
}

// All the days of repair that a course needs, once it has been frosted as it stands.
pub fn Job.days_to_mend(self, course: Course) -> RepairDays {
  claim result <= @days_a_repair()

  if @is_repair_light(course) { @days_a_light_repair() } else { @days_a_repair() }
}

// Cure is in hundredths of a day, so this is a percentage of what the mortar needs.
pub fn Job.percent_cured(self, cure: Int) -> Int {
  // Mortar that's short of its days never reads as fully cured.
  claim (result < 100) == (cure < @curing_days() * full_day)

  cure / @curing_days()
}
