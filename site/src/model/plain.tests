// A second, plain telling of the rules in README.md, which shares no function with the model. It
// lays a meter at a time and hands out a cover at a time, so it has no rounding to get wrong.
import random
import ./bill { Quote }
import ./calendar { year_days }
import ./crew { Work }
import ./curing { Stage }
import ./diary { Diary, Frosting }
import ./ending { Kind }
import ./estimates { Estimates }
import ./job { Job }
import ./plan { Mortar, Plan }
import ./trial { Trial }
import ./weather { Climate, Season, Weather, Year }

// `cure` is that of the newest sound mortar, if there's any, and `to_repoint` is in meters.
data Layer { cure: Int? = none, to_repoint: Int = 0, covers: Int = 0 }

data Site {
  plan: Plan,
  estimates: Estimates,
  layers: List<Layer>,
  meters: Int = 0,
  days: Int = 0,
  pounds: Int = 0,
  lost: List<Frosting> = [],
}

fn Site.is_up(self) -> Bool { @meters == @plan.length * @plan.courses }

fn Site.full_cure(self) -> Int {
  days = [@estimates.nhl5_days, @estimates.nhl35_days, @estimates.nhl2_days, @estimates.putty_days]
  days[Int(@plan.mortar)] * 100
}

fn Site.tender_cure(self, i: Int) -> Int? {
  cure = try @layers[i].cure
  if cure < @full_cure() { cure } else { none }
}

fn Site.stage(self, i: Int) -> Stage {
  left = @days_to_repoint(@layers[i].to_repoint)
  if left > 0 {
    return :in_repair(@tender_cure(i) else return :frosted(left), left)
  }

  if @layers[i].cure is none { return :unlaid }
  if @tender_cure(i) is some(cure) { :tender(cure) } else { :hard }
}

fn Site.days_to_repoint(self, meters: Int) -> Int {
  var days = 0
  while days * @plan.crew * @estimates.repair_pace < meters { days += 1 }
  days
}

// A light repair is kept as the meters that the crew would repoint in its days.
fn Site.light_meters(self) -> Int {
  var days = 1
  while (days + 1) * 2 <= @days_to_repoint(@plan.length) { days += 1 }
  days * @plan.crew * @estimates.repair_pace
}

fn Site.pay(edit self, days: Int, meters: Int) {
  prices = [
    @estimates.nhl5_price,
    @estimates.nhl35_price,
    @estimates.nhl2_price,
    @estimates.putty_price,
  ]
  @days += days
  @pounds += days * @plan.crew * @estimates.wage + meters * prices[Int(@plan.mortar)]
}

fn Site.cure(edit self, weather: Weather) {
  span = (@estimates.ideal - @estimates.stall) * 10
  warmth = min(max(weather.mean - @estimates.stall * 10, 0), span)
  gained = (if weather.is_damp { 100 } else { @estimates.dry_share }) * warmth / span
  for edit layer in @layers { layer.cure = layer.cure.map(cure => cure + gained) }
}

fn Site.work(edit self, day: Int, weather: Weather) -> Work {
  lowest = @layers.find_where(layer => layer.to_repoint > 0)
  to_mend = if @is_up() and (@plan.repairs_at_once or day >= 273) { lowest } else { none }
  if day < @plan.start or (@is_up() and to_mend is none) { return :idle }
  if (day - @plan.start) % 7 >= @estimates.work_week { return :day_off }
  if weather.mean < @estimates.coldest_work * 10 { return :too_cold }
  if to_mend is some(i) {
    left = @layers[i].to_repoint - @plan.crew * @estimates.repair_pace
    @layers[i] = Layer { cure: 0, to_repoint: max(left, 0) }
    return :repairing
  }

  @pay(1, 0)
  for _ in 0..@plan.crew * @estimates.laying_pace {
    if @is_up() { break }
    edit layer = @layers[@meters / @plan.length]
    if layer.to_repoint == 0 { layer.cure = 0 }
    @meters += 1
    @pay(0, 1)
  }

  :laying
}

fn Site.night(edit self, day: Int, weather: Weather) {
  var in_store: Int = @plan.stock
  for i in reverse 0..@layers.size {
    @layers[i].covers = 0
    cure = @tender_cure(i) else continue
    var covers = 0
    while covers * @estimates.cover_length < @plan.length { covers += 1 }
    if weather.low <= (@estimates.frost + @estimates.cover_margin) * 10 and covers <= in_store {
      in_store -= covers
      @layers[i].covers = covers
      @pounds += covers * @estimates.cover_price
    } else if weather.low <= @estimates.frost * 10 {
      is_part_way = @layers[i].to_repoint > 0
      is_complete = @meters / @plan.length > i
      is_cured_enough = cure * 100 / @full_cure() >= @estimates.light_repair_from
      is_light = is_complete and is_cured_enough and not is_part_way
      to_repoint: Int = if is_light { @light_meters() } else { @plan.length }
      days_lost = @days_to_repoint(to_repoint) - @days_to_repoint(@layers[i].to_repoint)
      @layers[i] = Layer { to_repoint }
      @lost.push(Frosting { day, course: i, cure, days_lost, is_light })
      @pay(days_lost, @plan.length)
    }
  }
}

pub fn plain_trial(job: Job, year: Year) -> Trial {
  layers = List.filled(job.plan.courses, Layer {})
  var site = Site { plan: job.plan, estimates: job.estimates, layers }, is_late = true
  for day in job.plan.start..year_days {
    site.cure(year[day])
    _ = site.work(day, year[day])
    site.night(day, year[day])
    if day <= 152 and site.is_up() { is_late = false }
  }

  is_tender =
    List.filled_by(job.plan.courses, i => site.tender_cure(i)).any(cure => cure is not none)
  kind: Kind = if not site.lost.is_empty() {
    :frosted
  } else if is_tender or not site.is_up() {
    :not_hard
  } else if is_late {
    :late
  } else {
    :good
  }

  is_final = site.is_up() and not is_tender and site.layers.all(layer => layer.to_repoint == 0)

  // She pays for what's still to be laid.
  while not site.is_up() {
    _ = site.work(job.plan.start, Weather { low: 200, mean: 250, is_damp: true })
  }

  Trial { kind, quote: Quote { days: site.days, pounds: site.pounds, is_final } }
}

fn expect_agreement(job: Job, year: Year) {
  expect Trial(job, year) == plain_trial(job, year)

  diary = Diary(job, year)
  layers = List.filled(job.plan.courses, Layer {})
  var site = Site { plan: job.plan, estimates: job.estimates, layers }, last_worked = 0
  for day in 0..year_days {
    site.cure(year[day])
    work = site.work(day, year[day])
    at_dusk = List.filled_by(job.plan.courses, i => site.stage(i))
    site.night(day, year[day])
    if work is :laying | :repairing { last_worked = day }

    so_far = bill.up_to(diary, day)
    expect diary.entries[day].work == work
    expect so_far.days() == site.days and so_far.cost() == site.pounds
    for i, course in diary.entries[day].courses {
      expect course.stage == at_dusk[i] and course.cover_count() == site.layers[i].covers
    }
  }

  is_done = site.is_up() and site.layers.all(layer => layer.to_repoint == 0)
  expect if is_done { diary.finished() == last_worked } else { diary.finished() is none }
  is_hard =
    is_done and List.filled_by(job.plan.courses, i => site.tender_cure(i)).all(cure => cure is none)
  quote = bill.quote(diary)
  expect quote.is_final == is_hard
  expect if site.is_up() { quote.pounds == site.pounds } else { quote.pounds > site.pounds }
  expect diary.frostings() == site.lost.sorted_by(frosting => (frosting.day, frosting.course))
}

test "a diary agrees with the plain model on every day" (job: Job, climate: Climate) {
  expect_agreement(job, climate.year())
}

// Generated values lean to the ends of their ranges, where few walls meet a frost half cured.
test "a wall that's built into the cold agrees with the plain model" (seed: u32) {
  var dice = random.new(seed)
  plan = Plan {
    length: 2 + dice.below(29),
    courses: 2 + dice.below(15),
    start: 30 + dice.below(80),
    crew: 1 + dice.below(6),
    mortar: Mortar.all[dice.below(4)],
    stock: dice.below([10, 121][dice.below(2)]),
    repairs_at_once: dice.below(2) == 0,
  }

  estimates = Estimates { cover_length: 2 + dice.below(4), coldest_work: dice.below(6) }
  climate = Climate { season: Season.all[dice.below(3)], pattern: 1 + dice.below(20) }
  for light_repair_from in [100, 50 + dice.below(50)] {
    job = Job { plan, estimates: Estimates { ..estimates, light_repair_from } }
    expect_agreement(job, climate.year())
  }
}

// With a day's work a week and quick mortar, new pointing is often well cured before its next day.
test "a wall whose repairs are frosted part-way agrees with the plain model" (seed: u32) {
  var dice = random.new(seed)
  plan = Plan {
    length: 2 + dice.below(14),
    courses: 2 + dice.below(3),
    start: 60 + dice.below(40),
    crew: 1,
    stock: 0,
    repairs_at_once: true,
  }

  estimates = Estimates {
    nhl35_days: 1 + dice.below(3),
    work_week: 1 + dice.below(2),
    light_repair_from: 50 + dice.below(30),
  }

  climate = Climate { season: Season.all[dice.below(3)], pattern: 1 + dice.below(20) }
  expect_agreement(Job { plan, estimates }, climate.year())
}

// With a day's work a week and quick mortar, a part-built course is often well cured too.
test "a wall whose part-built courses are frosted agrees with the plain model" (seed: u32) {
  var dice = random.new(seed)
  plan = Plan { length: 2 + dice.below(29), start: 40 + dice.below(60), crew: 1, stock: 0 }
  estimates = Estimates {
    nhl35_days: 1 + dice.below(3),
    work_week: 1,
    laying_pace: 1 + dice.below(12),
    light_repair_from: 50 + dice.below(30),
  }

  climate = Climate { season: Season.all[dice.below(3)], pattern: 1 + dice.below(20) }
  expect_agreement(Job { plan, estimates }, climate.year())
}
