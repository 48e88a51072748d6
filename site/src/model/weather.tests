import ./calendar { year_weeks }

test "a harsher season is colder on every night" (pattern: Pattern) {
  mild = usual_year(:mild, pattern)
  ordinary = usual_year(:ordinary, pattern)
  harsh = usual_year(:harsh, pattern)
  for day in 0..year_days { expect harsh[day].low < ordinary[day].low < mild[day].low }
}

test "every season has frost in winter, and none in August" {
  year = usual_year(each(Season.mild, Season.ordinary, Season.harsh), each(1..=20))
  expect year[..31].all(weather => weather.low > 0)
  expect year[..calendar.may_day].any(weather => weather.low < 0)
}

test "a snap chills its own week, and lifting it restores the year" {
  var climate = Climate { snap_depth: 6 }
  usual = climate.year()
  climate.toggle_snap(2)
  snapped = climate.year()
  expect [13, 14, 20, 21].map(day => usual[day].low - snapped[day].low) == [0, 60, 60, 0]
  climate.toggle_snap(2)
  expect climate.year() == usual
}

test "every week can have a snap at once" {
  var climate = Climate { snap_depth: 20 }
  usual = climate.year()
  for week in reverse 0..year_weeks { climate.toggle_snap(week) }
  for day, weather in climate.year() {
    expect weather
      == Weather { ..usual[day], low: usual[day].low - 200, mean: usual[day].mean - 200 }
  }
}

test "a week that's saved twice is only chilled once" {
  expect Climate { snaps: [9, 3, 9] }.year() == Climate { snaps: [3, 9] }.year()
}
