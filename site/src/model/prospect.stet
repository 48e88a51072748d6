// The sixty years that the odds go by, which are the 20 runs of weather in each of three seasons.
import ./calendar { Week }
import ./job { Job }
import ./weather { Climate, Pattern, Season, SnapDepth, Year, pattern_count }

pub const year_count = 3 * pattern_count

// They're numbered from the mildest season to the harshest, and by run within each.
pub type YearNumber = Int where 0 <= it < year_count
pub type Years = List<Year> where it.size == year_count

pub fn season_of(number: YearNumber) -> Season { Season.all[number / pattern_count] }

pub fn run_of(number: YearNumber) -> Pattern { number % pattern_count + 1 }

pub fn number_of(season: Season, run: Pattern) -> YearNumber {
  // Each year that the page can show is among them just once.
  claim every number: YearNumber {
    (number == result) == (season_of(number) == season and run_of(number) == run)
  }

  Int(season) * pattern_count + run - 1
}

// All that a plan's odds depend on. It leaves out which year is on show.
pub data Prospect { job: Job, snaps: List<Week>, snap_depth: SnapDepth }

pub fn Prospect.years(self) -> Years {
  claim never panics
  claim every number, year in result { year == @climate(number).year() }

  List.filled_by(year_count, number => @climate(number).year())
}

fn Prospect.climate(self, number: YearNumber) -> Climate {
  Climate {
    season: season_of(number),
    pattern: run_of(number),
    snaps: @snaps,
    snap_depth: @snap_depth,
  }
}
