// The charts' geometry. They're drawn in their data's own units, with days along x. In SVG y runs
// downward, so each value is negated.

pub data Scale { bottom: Int, top: Int, step: Int } where bottom < top and step > 0

// A scale of round numbers that holds zero and all the values, with a little room above.
pub fn Scale.new(values: [Int]) -> Scale {
  (least, most) = (min(values.min() else 0, 0), max(values.max() else 0, 1))

  // The marks count from zero, so a step has to fit on one side of it.
  step = round_step(max(most, -least).ceil_div(3))
  Scale { bottom: least, top: most + (most - least).ceil_div(10), step }
}

// The first of 1, 2, 5, 10, 20 and so on that's large enough.
fn round_step(least: Int) -> Int {
  var unit = 1
  while unit * 5 < least { unit *= 10 }
  if unit >= least { unit } else if unit * 2 >= least { unit * 2 } else { unit * 5 }
}

pub fn Scale.ticks(self) -> List<Int> {
  first = @bottom.ceil_div(@step)
  List.filled_by(@top / @step - first + 1, i => (first + i) * @step)
}

// How far up the chart a value is, as a percentage.
pub fn Scale.up(self, value: Int) -> F64 { F64(value - @bottom) * 100.0 / F64(@top - @bottom) }

expect Scale([-62, 140]).ticks() == [-50, 0, 50, 100, 150]
expect Scale([0, 12]).ticks() == [0, 5, 10]
expect Scale([0, 0]).ticks() == [0, 1, 2]
expect Scale { bottom: -10, top: 30, step: 10 }.up(0) == 25.0

// A path that holds each day's value for the width of that day.
pub fn steps(values: [Int]) -> Text {
  var path = "M0 {-(values.first() else 0)}"
  for day in 1..values.size {
    if values[day] != values[day - 1] { path.add("H{day}V{-values[day]}") }
  }

  "{path}H{values.size}"
}

expect steps([0, 0, 6, 6, 3]) == "M0 0H2V-6H4V-3H5"

// A path through the middle of each day.
pub fn line(values: [Int]) -> Text {
  "M" + List.filled_by(values.size, day => "{day}.5 {-values[day]}").join("L")
}

expect line([40, -7]) == "M0.5 -40L1.5 7"

// Days in a row that have the same value.
pub data Stretch<T> { first: Int, days: Int, value: T }

pub fn stretches<T: Equal + Copy + Owned>(values: [T]) -> List<Stretch<T>> {
  var found = List<Stretch<T>>()
  for day, value in values {
    if day > 0 and value == values[day - 1] {
      found[found.size - 1].days += 1
    } else {
      found.push(Stretch { first: day, days: 1, value })
    }
  }

  found
}

expect stretches([7, 7, 2, 7]).map(it => (it.first, it.days)) == [(0, 2), (2, 1), (3, 1)]
