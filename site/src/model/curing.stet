// How mortar hardens. Cure is counted in hundredths of a warm, damp day.
import ./estimates { CuringDays, Estimates }
import ./weather { Weather }

pub const full_day = 100

pub type Gain = Int where 0 <= it <= full_day
pub type RepairDays = Int where it >= 1

// A frosted course has no sound mortar left to cure or to protect. It waits to be raked out.
pub type Stage = unlaid | tender(cure: Int) | hard | frosted(days_left: RepairDays)

pub fn gain(weather: Weather, estimates: Estimates) -> Gain {
  claim if weather.mean <= estimates.stall * 10 { result == 0 }
  claim if weather.mean >= estimates.ideal * 10 and weather.is_damp { result == full_day }

  // In between it rises in a straight line, and a dry day gets its share of that, rounded down.
  spec span = (estimates.ideal - estimates.stall) * 10
  spec warmth = min(weather.mean - estimates.stall * 10, span)
  spec best = if weather.is_damp { full_day } else { estimates.dry_share }
  claim if warmth > 0 { result * span <= best * warmth < (result + 1) * span }

  (stall, ideal) = (estimates.stall * 10, estimates.ideal * 10)
  share = if weather.is_damp { full_day } else { estimates.dry_share }
  share * (weather.mean.clamp(stall, ideal) - stall) / (ideal - stall)
}

pub proof fn colder_days_never_cure_faster(colder: Weather, warmer: Weather, estimates: Estimates) {
  require colder.mean <= warmer.mean and colder.is_damp == warmer.is_damp

  claim gain(colder, estimates) <= gain(warmer, estimates)
}

// Tender mortar keeps what it collects, and is hard exactly when it has all the days that it needs.
// Weather changes no other stage.
pub spec fn Stage.cures_to(self, later: Stage, collected: Int, needed: CuringDays) -> Bool {
  match self {
    :tender(cure) if cure + collected < needed * full_day => {
      later is :tender(later_cure) and later_cure == cure + collected
    }
    :tender(_) => later is :hard
    else => later == self
  }
}

pub fn Stage.cured(self, gained: Gain, needed: CuringDays) -> Stage {
  claim @cures_to(result, gained, needed)

  cure = match self {
    :tender(so_far) => so_far + gained
    else => return self
  }

  if cure >= needed * full_day { :hard } else { :tender(cure) }
}

pub fn Stage.repair_days_left(self) -> Int {
  if self is :frosted(days_left) { days_left } else { 0 }
}
