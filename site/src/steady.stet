// Keeps the dial that she's using where it is on the screen, while what's above it grows or
// shrinks. Nothing has to call this. It finds any slider by itself, and watches the page's state.
import browser
import ./cursor
import ./desk
import ./forecasts

// A dial is whatever has a slider directly in it, so the calendar is one too.
const any_dial = ":has(> input[type=range])"

// The dial that she last pressed or turned. Pressing anything else lets go of it.
var in_use: Element? = none

// How far from the top of the window it was last kept.
var kept_at = 0.0

task follow_presses {
  document.on_pointerdown(event => note_use(event), capture: true)
  document.on_click(event => note_use(event), capture: true)
  document.on_input(event => note_use(event), capture: true)
  await until false
}

fn note_use(event: Event) { @in_use = event.target?.as<Element>()?.closest(any_dial) }

// A file's tasks start before the page is redrawn, so this finds the dial where it was.
task follow_changes {
  restart on desk.scenario, cursor.day, forecasts.results

  hold_dial()
}

action hold_dial() {
  skip if running

  dial = @in_use else return
  box = dial.get_bounding_client_rect()
  if box.bottom < 0.0 or box.top > F64(window.inner_height) { return }

  // Scrolling is rounded to pixels, which would add up if each change began from the last one's
  // end.
  if not is_in_place(dial) { @kept_at = box.top }
  await next_draw()
  if not is_in_place(dial) { put_back(dial) }
}

fn drift(dial: Element) -> F64 { dial.get_bounding_client_rect().top - @kept_at }

fn is_in_place(dial: Element) -> Bool { drift(dial).abs() <= 1.0 }

// If the page can't scroll far enough, it gets blank room at that end, until this is next needed.
fn put_back(dial: Element) {
  room = document.element("html").style
  room.padding_top = ""
  room.min_height = ""
  window.scroll_by(top: drift(dial), behavior: :instant)

  left = drift(dial)
  if left < -1.0 {
    room.padding_top = "{-left}px"
  } else if left > 1.0 {
    room.min_height = "{window.scroll_y + left + F64(window.inner_height)}px"
    window.scroll_by(top: left, behavior: :instant)
  }
}
