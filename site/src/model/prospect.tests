import ./comparison { Scenario }

test "the years go from mild run 1 to harsh run 20" {
  expect [0, 19, 20, 59].map(number => "{season_of(number).name} {run_of(number)}")
    == ["mild 1", "mild 20", "ordinary 1", "harsh 20"]
}

test "both plans face each year that the page can show, with all its snaps" (scenario: Scenario) {
  years = scenario.prospect(:a).years()
  expect years == scenario.prospect(:b).years()
  expect years[number_of(scenario.climate.season, scenario.climate.pattern)]
    == scenario.climate.year()
}
