fn gain_at(mean: Int, is_damp: Bool) -> Int {
  gain(Weather { low: 0, mean, is_damp }, Estimates { stall: 5, ideal: 15, dry_share: 60 })
}

test "a day is worth more the warmer it is, up to the ideal" {
  expect [-20, 50, 75, 100, 150, 240].map(mean => gain_at(mean, true)) == [0, 0, 25, 50, 100, 100]
}

test "a dry day is worth its share of a damp one" {
  expect [50, 100, 150].map(mean => gain_at(mean, false)) == [0, 30, 60]
}

test "mortar is hard on the day that it has collected enough" {
  expect Stage.tender(150).cured(49, 2) == :tender(199)
  expect Stage.tender(150).cured(50, 2) == :hard
}

test "warm days don't heal a frosted course" {
  expect Stage.frosted(2).cured(100, 1) == :frosted(2)
}

test "mortar takes all of its days, however many those are" {
  needed = each(1..=60)
  var stage = Stage.tender(0)
  for day in 0..needed {
    expect stage == :tender(day * 100)
    stage = stage.cured(100, needed)
  }

  expect stage == :hard
}
