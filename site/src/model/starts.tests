import ./calendar { year_days }
import ./samples { small_job, topped_out, year_with_frosts }
import ./weather { Climate, Season }

// The slow way, from a whole year's diary.
fn outcome_by_diary(job: Job, year: Year) -> Outcome {
  diary = Diary(job, year)
  if not diary.frostings().is_empty() { return :frosted }
  if topped_out(diary) is some(day) and day < new_year { :safe } else { :unfinished }
}

test "stopping early gives the same outcome as a whole diary" (job: Job, climate: Climate) {
  year = climate.year()
  expect ending.outcome(job, year) == outcome_by_diary(job, year)
}

test "every start of a usual wall has the same outcome as its whole diary" {
  job = Job { plan: Plan { stock: each(0, 12, 36) } }
  year = Climate { season: each(Season.mild, Season.harsh), snaps: [8] }.year()
  for start, found in outcomes(job, year) {
    expect found == outcome_by_diary(starting_on(job, start), year)
  }
}

test "the last safe start leaves just enough time to harden" {
  // The top course is finished five days after the start, and is hard three days after that.
  winter = List.filled_by(150, i => 50 + i)
  expect last_safe(outcomes(small_job(), year_with_frosts(winter))) == 42
}

test "a lone early frost doesn't hide the safe days after it" {
  found = outcomes(small_job(), year_with_frosts([20]))
  expect [12, 13, 20, 21].map(start => found[start]) == [:safe, :frosted, :frosted, :safe]

  // Six days of laying, from 26 December, end on the 31st.
  expect last_safe(found) == new_year - 6 and found[new_year - 5] == :unfinished
}

test "there may be no safe start" {
  always = List.filled_by(year_days, day => day)
  expect last_safe(outcomes(small_job(), year_with_frosts(always))) is none
}

test "only the unsafe days before the last safe one are counted as earlier" {
  expect earlier_unsafe([:frosted, :safe, :unfinished, :frosted, :safe, :frosted]) == 3
  expect earlier_unsafe([:safe, :safe, :frosted]) == 0
  expect earlier_unsafe([:frosted, :unfinished]) == 0
}
