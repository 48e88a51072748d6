test "the same plan fares the same on either side" {
  plan = Plan { start: 60 }
  compared = Comparison(Scenario { a: plan, b: plan, climate: Climate { snaps: [10] } })
  expect compared.a.bill.rework > 0
  expect compared.a == compared.b
}

test "changing one plan leaves the other, and the weather, as they were" {
  before = Comparison(Scenario {})
  after = Comparison(Scenario { a: Plan { start: 3, crew: 6, stock: 40 } })
  expect after.year == before.year and after.b == before.b and after.a != before.a
}
