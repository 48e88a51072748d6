// The one day that the walls and all the charts are showing, and the stretch of the year around it.
import ./model/calendar { Day }

// The page opens on 19 October, when the last stone goes on the walls that it opens with.
const opening_day = 79

// Both spans begin on 1 August.
pub table Span | label: Str   | weeks: Int {
  half         | "To January" | 26
  whole        | "Whole year" | 52
}

pub var day: Day = opening_day
pub var span = Span.half
pub var is_playing = false

pub live days_shown = @span.weeks * 7

pub fn go_to(chosen: Day) {
  @is_playing = false
  @day = chosen
  if chosen >= @days_shown { @span = :whole }
}

pub fn show(chosen: Span) {
  @span = chosen
  @day = min(@day, @days_shown - 1)
}

// If the cursor has nowhere left to go, it plays again from the beginning.
pub fn play_or_pause() {
  @is_playing = not @is_playing
  if @is_playing and @day == @days_shown - 1 { @day = 0 }
}

task play {
  run while @is_playing

  while @day < @days_shown - 1 {
    await sleep(120ms)
    @day = min(@day + 1, @days_shown - 1)
  }

  @is_playing = false
}

// How far across the charts a point in the year is, as a percentage. Day 3 runs from 3.0 to 4.0.
pub fn across(days: F64) -> F64 { days * 100.0 / F64(@days_shown) }
