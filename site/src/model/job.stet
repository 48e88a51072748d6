// A plan together with the estimates that it's judged by, and the quantities that follow from them.
import ./curing { RepairDays }
import ./estimates { CuringDays, Estimates }
import ./plan { Plan }

pub data Job { plan: Plan = Plan {}, estimates: Estimates = Estimates {} }

pub fn Job.curing_days(self) -> CuringDays { @estimates.curing_days(@plan.mortar) }

pub fn Job.covers_a_course(self) -> Int { @plan.length.ceil_div(@estimates.cover_length) }

pub fn Job.meters_a_day(self) -> Int { @plan.crew * @estimates.laying_pace }

pub fn Job.days_to_lay(self) -> Int { @plan.meters().ceil_div(@meters_a_day()) }

pub fn Job.meters_laid(self, laying_days: Int) -> Int {
  min(laying_days * @meters_a_day(), @plan.meters())
}

// Each course is rounded up to whole days, so no repair can hide in the slack of another day.
pub fn Job.days_a_repair(self) -> RepairDays {
  @plan.length.ceil_div(@plan.crew * @estimates.repair_pace)
}

// Cure is in hundredths of a day, so this is a percentage of what the mortar needs.
pub fn Job.percent_cured(self, cure: Int) -> Int { cure / @curing_days() }
