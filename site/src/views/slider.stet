// The two controls that are dragged sideways. Each tells a finger that's dragging it from one
// that's scrolling the page, so use these in place of a bare range input or pointer handlers.
import browser

// `reading` is the number as a person would say it, with its unit.
pub view Slider(
  label: Str,
  number: Int,
  least: Int,
  most: Int,
  reading: Str,
  on.turn: Int,
  step: Int = 1,
  ...input,
) {
  <input
    type="range"
    aria-label={label}
    aria-valuetext={reading}
    min={least}
    max={most}
    step={step}
    value={number}
    on.mount={watch(element)}
    on.input={if not may_be_scrolling() { on.turn(value) }}
    ...
  />
}

// An area to press or drag across. `on.point` is given how far across, which is 0 at its left edge
// and 1 at its right. A finger or a pen may be about to scroll, so it has to drag or tap first.
pub view DragArea(children: view(), on.point: F64, ...div) {
  var is_held = false

  fn follow(event: PointerEvent) { on.point(event.x / event.width) }

  <div
    role="presentation"
    on.mount={watch(element)}
    on.pointerdown={
      @is_held = event.button == 0
      if @is_held and not @press.can_scroll { follow(event) }
    }
    on.pointermove={if @is_held and not may_be_scrolling() { follow(event) }}
    on.click={if @press.can_scroll { follow(event) }}
    on.pointerup={@is_held = false}
    on.pointercancel={@is_held = false}
    ...
  >
    children()
  </div>
}

// A browser decides whether to scroll once a finger has moved up to 15 px, so this is just further.
const least_drag = 16.0

data Landing { pointer: Int, x: F64, y: F64 }

// `landing` is where the pointer came down, until it lifts or the browser takes it over.
data Press { can_scroll: Bool = false, landing: Landing? = none, has_gone_sideways: Bool = false }

// The latest press on any of these controls.
var press = Press {}

// These come from touch events, which go on after a scroll has canceled the finger's pointer. A
// slider goes on following them too.
var touching = Set<Int>()

// A slider moves as soon as a finger lands on it, so this is asked before anything is changed. It's
// never true of a mouse or a keyboard.
fn may_be_scrolling() -> Bool { not @touching.is_empty() and not @press.has_gone_sideways }

fn watch(element: HTMLElement) {
  element.on_touchstart(event => add_touches(event), passive: true)
  element.on_touchend(event => remove_touches(event))
  element.on_touchcancel(event => remove_touches(event))
  element.on_pointerup(_ => lift())
  element.on_pointercancel(_ => lift())

  // Capturing puts these before the element's own handlers.
  element.on_pointerdown(event => land(event), capture: true)
  element.on_pointermove(event => note_move(event), capture: true)
}

fn add_touches(event: TouchEvent) {
  for touch in event.changed_touches { _ = @touching.add(touch.identifier) }
}

fn remove_touches(event: TouchEvent) {
  for touch in event.changed_touches { _ = @touching.swap_remove(touch.identifier) }
}

fn land(event: browser.PointerEvent) {
  @press = Press {
    can_scroll: event.pointer_type is "touch" | "pen",
    landing: Landing { pointer: event.pointer_id, x: event.client_x, y: event.client_y },
  }
}

// A tap's click comes after this, and still has to know what pressed.
fn lift() { @press = Press { can_scroll: @press.can_scroll } }

fn note_move(event: browser.PointerEvent) {
  from = @press.landing else return

  // An exact diagonal scrolls, so a drag has to be flatter by more than any rounding.
  (across, along) = ((event.client_x - from.x).abs(), (event.client_y - from.y).abs())
  if event.pointer_id == from.pointer and across >= least_drag and across > along + 1.0 {
    @press.has_gone_sideways = true
  }
}
