// Tells a finger that's dragging a slider or the charts from one that's scrolling the page.
import browser

// A browser decides whether to scroll once a finger has moved up to 15 px, so this is just further.
const least_drag = 16.0

data Landing { pointer: Int, x: F64, y: F64 }

// These come from touch events, which go on after a scroll has canceled the finger's pointer. A
// slider goes on following them too.
var touching = Set<Int>()

// Where the latest pointer came down, until it lifts or the browser takes it over.
var landing: Landing? = none
var has_gone_sideways = false

// A slider moves as soon as a finger lands on it, so whatever is watched has to ask this before it
// changes anything. It's never true of a mouse or a keyboard.
pub fn may_be_scrolling() -> Bool { not @touching.is_empty() and not @has_gone_sideways }

pub fn watch(element: HTMLElement) {
  element.on_touchstart(event => add_touches(event), passive: true)
  element.on_touchend(event => remove_touches(event))
  element.on_touchcancel(event => remove_touches(event))
  element.on_pointerdown(event => set_landing(Landing {
    pointer: event.pointer_id,
    x: event.client_x,
    y: event.client_y,
  }))

  element.on_pointerup(_ => set_landing(none))
  element.on_pointercancel(_ => set_landing(none))

  // Capturing puts this before the element's own handler.
  element.on_pointermove(
    event => note_move(event.pointer_id, event.client_x, event.client_y),
    capture: true,
  )
}

fn add_touches(event: TouchEvent) {
  for touch in event.changed_touches { _ = @touching.add(touch.identifier) }
}

fn remove_touches(event: TouchEvent) {
  for touch in event.changed_touches { _ = @touching.swap_remove(touch.identifier) }
}

fn set_landing(at: Landing?) {
  @landing = at
  @has_gone_sideways = false
}

fn note_move(pointer: Int, x: F64, y: F64) {
  from = @landing else return

  // An exact diagonal scrolls, so a drag has to be flatter by more than any rounding.
  (across, along) = ((x - from.x).abs(), (y - from.y).abs())
  if pointer == from.pointer and across >= least_drag and across > along + 1.0 {
    @has_gone_sideways = true
  }
}
