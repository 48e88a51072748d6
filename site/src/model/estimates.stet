// The invented numbers behind the model, all of which the mason can change. Temperatures here are
// in whole degrees Celsius, and money is in pounds.
import ./plan { Mortar }

pub type StallTemperature = Int where 0 <= it <= 8
pub type IdealTemperature = Int where 10 <= it <= 25
pub type DryShare = Int where 0 <= it <= 100
pub type CuringDays = Int where 1 <= it <= 60
pub type FrostTemperature = Int where -4 <= it <= 3
pub type CoverMargin = Int where 0 <= it <= 5
pub type CoverLength = Int where 2 <= it <= 12
pub type WorkTemperature = Int where 0 <= it <= 10
pub type WorkWeek = Int where 1 <= it <= 7
pub type Pace = Int where 1 <= it <= 12
pub type LightRepairCure = Int where 50 <= it <= 100
pub type Wage = Int where 50 <= it <= 500
pub type CoverPrice = Int where 0 <= it <= 10
pub type MortarPrice = Int where 1 <= it <= 20

// Tender mortar is never fully cured, so no course gets a light repair from this percentage.
pub const never_light: LightRepairCure = 100

pub data Estimates {
  // Mortar doesn't cure at or below the first mean temperature, and cures fastest from the second.
  stall: StallTemperature = 4,
  ideal: IdealTemperature = 15,
  // What a dry day is worth, as a percentage of a damp one.
  dry_share: DryShare = 70,
  // The curing days that each mortar has to collect before it can stand a frost.
  nhl5_days: CuringDays = 9,
  nhl35_days: CuringDays = 14,
  nhl2_days: CuringDays = 21,
  putty_days: CuringDays = 35,

  frost: FrostTemperature = 0,
  // Covers go on when the night comes within this many degrees of a frost.
  cover_margin: CoverMargin = 2,
  // The meters of one course that a cover protects.
  cover_length: CoverLength = 4,

  // The crew stays home when the day's mean temperature is below this.
  coldest_work: WorkTemperature = 5,
  work_week: WorkWeek = 5,
  // The meters of one course that a mason lays in a day, or rakes out and repoints.
  laying_pace: Pace = 4,
  repair_pace: Pace = 3,
  // A course that's frosted at this percentage cured, or more, only has its face raked back.
  light_repair_from: LightRepairCure = never_light,

  wage: Wage = 240,
  // The price of one cover for one night.
  cover_price: CoverPrice = 1,
  // The price of each mortar for a meter of one course, whether it's laid or repointed.
  nhl5_price: MortarPrice = 5,
  nhl35_price: MortarPrice = 4,
  nhl2_price: MortarPrice = 4,
  putty_price: MortarPrice = 3,
}

pub fn Estimates.curing_days(self, mortar: Mortar) -> edit CuringDays {
  match mortar {
    :nhl5 => @nhl5_days
    :nhl35 => @nhl35_days
    :nhl2 => @nhl2_days
    :putty => @putty_days
  }
}

pub fn Estimates.mortar_price(self, mortar: Mortar) -> edit MortarPrice {
  match mortar {
    :nhl5 => @nhl5_price
    :nhl35 => @nhl35_price
    :nhl2 => @nhl2_price
    :putty => @putty_price
  }
}

// `low` is in tenths of a degree, as the weather gives it.
pub fn Estimates.is_frost(self, low: Int) -> Bool { low <= @frost * 10 }
