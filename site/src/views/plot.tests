test "a scale holds all its values, and marks zero and at least one other" (numbers: List<i16>) {
  values = numbers.map(number => Int(number))
  scale = Scale(values)
  expect values.all(value => scale.bottom <= value <= scale.top)
  expect scale.ticks().all(tick => scale.bottom <= tick <= scale.top)
  expect scale.ticks().has(0) and 2 <= scale.ticks().size <= 8
}
