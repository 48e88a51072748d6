import ./plan { Plan, Stock }

const wall: List<Stage> = [:hard, :tender(900), :frosted(1), :tender(300), :tender(0), :unlaid]

// A 10 m course needs three of the 4 m covers.
fn night(low: Int, stock: Stock) -> List<Course> {
  pass_night(wall, 45, low, Job { plan: Plan { length: 10, stock } })
}

fn damaged(courses: [Course]) -> List<Int> { [0, 1, 2, 3, 4, 5].filter(i => courses[i].is_damaged) }

test "a frost damages the tender courses, and no others" {
  expect damaged(night(0, 0)) == [1, 3, 4]
}

test "a night just above freezing does no harm" { expect damaged(night(1, 0)) == [] }

test "covers go on from the top, and two spare ones don't save a third course" {
  courses = night(-50, 8)
  expect courses[4].covers == Covers { first: 1, last: 3 }
  expect courses[3].covers == Covers { first: 4, last: 6 }
  expect courses.sum(Course.cover_count) == 6
  expect damaged(courses) == [1]
  expect damaged(night(-50, 9)) == []
}

test "covers go on within two degrees of a frost" {
  expect night(20, 99).sum(Course.cover_count) == 9
  expect night(21, 99).sum(Course.cover_count) == 0
}
