test "the same plan fares the same on either side" {
  plan = Plan { start: 60 }
  compared = Comparison(Scenario { a: plan, b: plan, climate: Climate { snaps: [10] } })
  expect compared.a.bill.rework > 0
  expect compared.a == compared.b
}

test "changing one plan leaves the other, and the weather, as they were" {
  before = Comparison(Scenario {})
  after = Comparison(Scenario { a: Plan { start: 3, crew: 6, stock: 40 } })
  expect after.year == before.year and after.b == before.b and after.a != before.a
}

test "each starting day comes out as it would if she moved the plan there" {
  var scenario = Scenario {
    climate: Climate { pattern: 7, snaps: [30, 40, 50, 5], snap_depth: 20 },
  }

  scenario.b.stock = 3
  side = each(Side.a, Side.b)
  promised = Comparison(scenario).of(side).starts
  for start in [0, 30, 42, 70] {
    scenario.plan(side).start = start
    diary = Diary(Job { plan: scenario.plan(side) }, scenario.climate.year())
    expect (promised[start] == :frosted) == not diary.frostings().is_empty()
  }

  // Only the last snap, from 5 September, spoils this start.
  scenario.climate.toggle_snap(5)
  expect promised[30] == :frosted and Comparison(scenario).of(side).starts[30] == :safe
}
