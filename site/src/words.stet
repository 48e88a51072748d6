// The model's numbers and verdicts, as the page says them.
import ./model/bill { Quote }
import ./model/calendar { new_year }
import ./model/diary { Diary }
import ./model/ending { Kind, Outcome }
import ./model/odds { Odds }
import ./model/prospect { YearNumber, run_of, season_of }
import ./model/starts

pub const year_end = calendar.label(calendar.last_day)

pub fn pounds(amount: Int) -> Text { "£{amount.with_commas()}" }

pub fn cost<Days>(quote: Quote<Days>) -> Text { qualified(pounds(quote.pounds), quote.is_final) }

// Such as "34", "at least 115" or "29.0".
pub fn days<Days: Shown>(quote: Quote<Days>) -> Text { qualified("{quote.days}", quote.is_final) }

// Such as "1 day" or "at least 115 days".
pub fn days_with_noun(quote: Quote<Int>) -> Text {
  qualified(quote.days.with_noun("day", "days"), quote.is_final)
}

fn qualified(amount: Str, is_final: Bool) -> Text {
  if is_final { amount } else { "at least {amount}" }
}

pub fn year(number: YearNumber) -> Text { "{season_of(number).name} run {run_of(number)}" }

// Such as "5 frosted" and "55 good", with no mention of a kind that has no years.
pub fn counts(odds: Odds) -> List<Text> {
  present = Kind.all.filter(kind => odds.count(kind) > 0)
  present.map(kind => "{odds.count(kind)} {kind.label}")
}

pub fn degrees(tenths: Int) -> Text {
  "{if tenths < 0 { "−" } else { "" }}{tenths.abs() / 10}.{tenths.abs() % 10} °C"
}

expect [-35, -4, 0, 120].map(degrees) == ["−3.5 °C", "−0.4 °C", "0.0 °C", "12.0 °C"]

pub fn verdict(diary: Diary) -> Text {
  if diary.is_in_the_clear() { return "No frost damage" }
  numbers = diary.frostings().map(frosting => frosting.course + 1).sorted()
  if numbers.is_empty() { return "No damage yet, but not hard by {year_end}" }
  noun = if numbers.first() == numbers.last() { "course" } else { "courses" }
  "Rake out {noun} {ranges(numbers)}"
}

// Joins sorted numbers that are next to each other, and says a repeated one only once.
fn ranges(numbers: [Int]) -> Text {
  var runs = List<(Int, Int)>()
  for number in numbers {
    if runs.last() is some((_, last)) and number <= last + 1 {
      runs[runs.size - 1].1 = number
    } else {
      runs.push((number, number))
    }
  }

  runs.map(((first, last)) => if first == last { "{first}" } else { "{first}–{last}" }).join(", ")
}

expect ranges([1, 2, 2, 3, 5, 5, 7, 8]) == "1–3, 5, 7–8"

pub fn begun(diary: Diary) -> Text {
  if diary.begun() is some(day) { "begun {calendar.label(day)}" } else { "not begun" }
}

pub fn last_day(diary: Diary) -> Text { calendar.label(diary.finished() else return "After July") }

pub fn last_safe(outcomes: [Outcome]) -> Text {
  calendar.label(starts.last_safe(outcomes) else return "None")
}

// A last day to start on is in its plan's color. That may be green, so having none can't be.
pub fn deadline_color(day: Int?) -> Literal {
  if day is none { "var(--frosted)" } else { "var(--plan)" }
}

// Where a starting day stands against the last safe one.
pub fn margin(start: Int, outcomes: [Outcome]) -> Text {
  if start >= new_year { return "if begun in autumn" }
  last = starts.last_safe(outcomes) else return "this autumn"
  if start > last { return "{(start - last).with_noun("day", "days")} too late" }
  if outcomes[start] != :safe { return "but not {calendar.label(start)}" }

  // A cold snap can spoil some of the days in between, so only those before it are spare.
  spare = outcomes[start + 1..].find_where(outcome => outcome != :safe) else (last - start)
  "{spare.with_noun("day", "days")} to spare"
}

test "the margin counts only the safe days that follow without a break" {
  outcomes: List<Outcome> = [:safe, :safe, :frosted, :safe, :frosted, :unfinished]
  expect [0, 2, 3, 5, new_year].map(start => margin(start, outcomes)) == [
    "1 day to spare", "but not 3 Aug", "0 days to spare", "2 days too late", "if begun in autumn",
  ]
  expect margin(0, [:frosted]) == "this autumn" and last_safe([:frosted]) == "None"
}
