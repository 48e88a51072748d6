// One plan over all sixty years.
import ./bill { Quote }
import ./ending { Kind }
import ./job { Job }
import ./prospect { YearNumber, Years, year_count }
import ./trial { Trial }
import ./weather { Year }

pub data Odds { trials: List<Trial> } where trials.size == year_count

pub spec fn Odds.are_for(self, job: Job, years: Years) -> Bool {
  every number in 0..year_count {
    Trial(job, years[number]) returns _ and @trials[number] == Trial(job, years[number])
  }
}

// Claims use this in place of `count_bad_years`, since the prover knows that it always has a value.
pub spec fn bad_years_of(job: Job, years: Years) -> Int {
  opaque
  years.count(year => is_bad(job, year))
}

spec fn is_bad(job: Job, year: Year) -> Bool {
  if ending.kind(job, year) returns found { found != :good }
}

pub fn Odds.new(job: Job, years: Years) -> Odds {
  claim never panics
  claim result.are_for(job, years)
  claim result.bad_years() == bad_years_of(job, years)

  Odds { trials: years.map(year => Trial(job, year)) }
}

// This prices nothing, so it's quick enough to ask of every start, stock and crew.
pub fn count_bad_years(job: Job, years: Years) -> Int {
  claim never panics
  claim result == bad_years_of(job, years)

  years.count(year => ending.kind(job, year) != :good)
}

pub fn Odds.count(self, kind: Kind) -> Int { @trials.count(it => it.kind == kind) }

pub fn Odds.bad_years(self) -> Int {
  claim result == @count(:frosted) + @count(:not_hard) + @count(:late)
  claim result + @count(:good) == 60

  @trials.count(it => it.kind != :good)
}

fn Odds.has_no_floor(self) -> Bool { @trials.all(it => it.quote.is_final) }

// Whether this is the nearest whole number to a sixtieth of the total, with a half rounded up.
spec fn is_average(average: Int, total: Int) -> Bool {
  average * 60 - 30 <= total < average * 60 + 30
}

fn average(total: Int) -> Int { (total + year_count / 2) / year_count }

pub type Tenths = Decimal(1)

pub fn Odds.average(self) -> Quote<Tenths> {
  claim never panics
  claim is_average(result.days.units, @trials.sum(it => it.quote.days) * 10)
  claim is_average(result.pounds, @trials.sum(it => it.quote.pounds))
  claim result.is_final == every it in @trials { it.quote.is_final }

  Quote {
    days: Tenths.units(average(@trials.sum(it => it.quote.days) * 10)),
    pounds: average(@trials.sum(it => it.quote.pounds)),
    is_final: @has_no_floor(),
  }
}

// The year with the highest cost. A tie goes to the milder season, and then to the lower run.
pub fn Odds.dearest_year(self) -> YearNumber {
  claim never panics
  claim every it in @trials { it.quote.pounds <= @trials[result].quote.pounds }
  claim every earlier in 0..result { @trials[earlier].quote.pounds < @trials[result].quote.pounds }

  var dearest: YearNumber = 0
  for number, it in @trials {
    if it.quote.pounds > @trials[dearest].quote.pounds { dearest = number }
  }

  dearest
}

// The dearest year's quote. Any year whose cost is a floor might yet overtake it.
pub fn Odds.highest(self) -> Quote<Int> {
  claim never panics
  claim result.pounds == @trials[@dearest_year()].quote.pounds
  claim result.is_final == every it in @trials { it.quote.is_final }

  Quote { ..@trials[@dearest_year()].quote, is_final: @has_no_floor() }
}
