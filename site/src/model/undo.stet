// Undoes a change from `before` to `after`, one setting at a time. Any setting that she has changed
// since then, in this tab or another, is left as she has it.
import ./estimates { Estimates }
import ./plan { Plan }

fn setting<T: Equal + Copy + Owned>(now: T, before: T, after: T) -> T {
  if now == after { before } else { now }
}

pub fn in_plan(now: Plan, before: Plan, after: Plan) -> Plan {
  // These two fail if a new setting is left out below.
  claim if now == after { result == before }
  claim if before == after { result == now }

  Plan {
    length: setting(now.length, before.length, after.length),
    courses: setting(now.courses, before.courses, after.courses),
    start: setting(now.start, before.start, after.start),
    crew: setting(now.crew, before.crew, after.crew),
    mortar: setting(now.mortar, before.mortar, after.mortar),
    stock: setting(now.stock, before.stock, after.stock),
    repairs_at_once: setting(now.repairs_at_once, before.repairs_at_once, after.repairs_at_once),
  }
}

pub fn in_estimates(now: Estimates, before: Estimates, after: Estimates) -> Estimates {
  claim if now == after { result == before }
  claim if before == after { result == now }

  Estimates {
    stall: setting(now.stall, before.stall, after.stall),
    ideal: setting(now.ideal, before.ideal, after.ideal),
    dry_share: setting(now.dry_share, before.dry_share, after.dry_share),
    nhl5_days: setting(now.nhl5_days, before.nhl5_days, after.nhl5_days),
    nhl35_days: setting(now.nhl35_days, before.nhl35_days, after.nhl35_days),
    nhl2_days: setting(now.nhl2_days, before.nhl2_days, after.nhl2_days),
    putty_days: setting(now.putty_days, before.putty_days, after.putty_days),
    frost: setting(now.frost, before.frost, after.frost),
    cover_margin: setting(now.cover_margin, before.cover_margin, after.cover_margin),
    cover_length: setting(now.cover_length, before.cover_length, after.cover_length),
    coldest_work: setting(now.coldest_work, before.coldest_work, after.coldest_work),
    work_week: setting(now.work_week, before.work_week, after.work_week),
    laying_pace: setting(now.laying_pace, before.laying_pace, after.laying_pace),
    repair_pace: setting(now.repair_pace, before.repair_pace, after.repair_pace),
    light_repair_from: setting(
      now.light_repair_from, before.light_repair_from, after.light_repair_from,
    ),
    wage: setting(now.wage, before.wage, after.wage),
    cover_price: setting(now.cover_price, before.cover_price, after.cover_price),
    nhl5_price: setting(now.nhl5_price, before.nhl5_price, after.nhl5_price),
    nhl35_price: setting(now.nhl35_price, before.nhl35_price, after.nhl35_price),
    nhl2_price: setting(now.nhl2_price, before.nhl2_price, after.nhl2_price),
    putty_price: setting(now.putty_price, before.putty_price, after.putty_price),
  }
}
