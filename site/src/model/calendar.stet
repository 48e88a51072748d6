// The model's year is made up: 52 weeks from 1 August, with no leap day and no named weekdays.
import time

pub const year_weeks = 52
pub const year_days = year_weeks * 7

// Days and weeks are counted from 0.
pub type Day = Int where 0 <= it < year_days
pub type Week = Int where 0 <= it < year_weeks

pub const last_day: Day = year_days - 1
pub const new_year: Day = 153
pub const may_day: Day = 273

const month_names: List<Text> = [
  "Jan", "Feb", "Mar", "Apr", "May", "Jun", "Jul", "Aug", "Sep", "Oct", "Nov", "Dec",
]

// Any August will do, as long as the February after it has 28 days.
fn date(day: Day) -> time.Date {
  time.Date { year: 2026, month: 8, day: 1 }.plus_days(day) else panic("the year is too long")
}

pub fn month_name(day: Day) -> Text { month_names[date(day).month - 1] }

// A date such as "14 Oct".
pub fn label(day: Day) -> Text { "{date(day).day} {month_name(day)}" }

pub const month_starts: List<Day> = first_days()

fn first_days() -> List<Day> {
  var days = List<Day>()
  for day in 0..year_days {
    if date(day).day == 1 { days.push(day) }
  }

  days
}

expect label(0) == "1 Aug" and label(last_day) == "30 Jul"
expect label(new_year) == "1 Jan" and label(may_day) == "1 May"
expect month_starts == [0, 31, 61, 92, 122, 153, 184, 212, 243, 273, 304, 334]
