// How mortar hardens. Cure is counted in hundredths of a warm, damp day.
import ./estimates { CuringDays, Estimates }
import ./weather { Weather }

pub const full_day = 100

pub type Gain = Int where 0 <= it <= full_day
pub type RepairDays = Int where it >= 1

// A frosted course waits to be raked out, and has no tender mortar to protect. One that's in repair
// has some, in the part that has been repointed so far.
pub type Stage =
  | unlaid
  | tender(cure: Int)
  | hard
  | frosted(days_left: RepairDays)
  | in_repair(cure: Int, days_left: RepairDays)

pub fn Stage.is_tender(self) -> Bool { self is :tender(_) | :in_repair(_, _) }

pub fn Stage.needs_repair(self) -> Bool { self is :frosted(_) | :in_repair(_, _) }

// What its newest mortar has collected, or none if it has no tender mortar.
pub fn Stage.cure(self) -> Int? {
  claim (result is not none) == @is_tender()

  match self {
    :tender(cure) | :in_repair(cure, _) => cure
    else => none
  }
}

pub fn gain(weather: Weather, estimates: Estimates) -> Gain {
  claim if weather.mean <= estimates.stall * 10 { result == 0 }
  claim if weather.mean >= estimates.ideal * 10 and weather.is_damp { result == full_day }

  // In between it rises in a straight line, and a dry day gets its share of that, rounded down.
  spec span = (estimates.ideal - estimates.stall) * 10
  spec warmth = min(weather.mean - estimates.stall * 10, span)
  spec best = if weather.is_damp { full_day } else { estimates.dry_share }
  claim if warmth > 0 { result * span <= best * warmth < (result + 1) * span }

  (stall, ideal) = (estimates.stall * 10, estimates.ideal * 10)
  share = if weather.is_damp { full_day } else { estimates.dry_share }
  share * (weather.mean.clamp(stall, ideal) - stall) / (ideal - stall)
}

pub proof fn colder_days_never_cure_faster(colder: Weather, warmer: Weather, estimates: Estimates) {
  require colder.mean <= warmer.mean and colder.is_damp == warmer.is_damp

  claim gain(colder, estimates) <= gain(warmer, estimates)
}

// Tender mortar keeps what it collects, and is hard exactly when it has all the days that it needs.
// Weather changes no other stage.
pub spec fn Stage.cures_to(self, later: Stage, collected: Int, needed: CuringDays) -> Bool {
  match self {
    :tender(cure) if cure + collected < needed * full_day => {
      later is :tender(later_cure) and later_cure == cure + collected
    }
    :tender(_) => later is :hard
    :in_repair(cure, days_left) if cure + collected < needed * full_day => {
      later is :in_repair(later_cure, later_left)
        and later_cure == cure + collected
        and later_left == days_left
    }
    :in_repair(_, days_left) => later == :frosted(days_left)
    else => later == self
  }
}

pub fn Stage.cured(self, gained: Gain, needed: CuringDays) -> Stage {
  claim @cures_to(result, gained, needed)

  cure = (@cure() else return self) + gained
  is_hard = cure >= needed * full_day
  if self is :in_repair(_, days_left) {
    return if is_hard { :frosted(days_left) } else { :in_repair(cure, days_left) }
  }

  if is_hard { :hard } else { :tender(cure) }
}

pub fn Stage.repair_days_left(self) -> Int {
  if self is :frosted(days_left) | :in_repair(_, days_left) { days_left } else { 0 }
}
