// The calendar and the charts under it, which share one axis and one cursor.
import browser
import icons { Icon }
import ../cursor { Span }
import ../fingers
import ../model/calendar
import ../model/comparison { Side }
import ./charts { CostChart, CoverChart, NightChart }
import ./lanes { Lane }
import ./snaps { SnapTrack }

pub view Timeline() {
  <section class="panel timeline" aria-label="Timeline">
    <header>
      <button
        class="primary icon small"
        aria-label={if cursor.is_playing { "Pause" } else { "Play" }}
        on.click={cursor.play_or_pause()}
      >
        <Icon name={if cursor.is_playing { icons.pause } else { icons.play }}/>
      </button>
      <h2>{calendar.label(cursor.day)}</h2>
      <p class="hint">"Drag across the calendar or the charts to move through the year."</p>
      <div class="segmented" role="group" aria-label="Months shown">
        for span in Span.all {
          <button class="small" aria-pressed={span == cursor.span} on.click={cursor.show(span)}>
            {span.label}
          </button>
        }
      </div>
    </header>
    <SnapTrack/>
    <Ruler/>
    <div class="tracks">
      <NightChart/>
      for side in Side.all { <Lane side={side}/> }
      <CoverChart/>
      <CostChart/>
      <Scrubber/>
    </div>
    <p class="hint footnote">
      "The blocks under each plan's courses are its working days, which are pink for rework. "
      "Dashed lines mark the frost point and each plan's stock of covers."
    </p>
  </section>
}

view Ruler() {
  <div class="ruler" class.crowded={cursor.span == :whole}>
    for day in calendar.month_starts {
      if day < cursor.days_shown {
        <span class="month" style.left="{cursor.across(F64(day))}%" aria-hidden="true">
          {calendar.month_name(day)}
        </span>
      }
    }
    <input
      type="range"
      aria-label="Calendar"
      aria-valuetext={calendar.label(cursor.day)}
      min="0"
      max={cursor.days_shown - 1}
      style.--half-day="{cursor.across(0.5)}%"
      value={cursor.day}
      on.mount={fingers.watch(element)}
      on.input={if not fingers.may_be_scrolling() { cursor.go_to(value) }}
    />
  </div>
}

// This lies over all the charts. The ruler's slider does the same job for the keyboard.
view Scrubber() {
  var is_held = false

  // A finger or a pen may be about to scroll, so it has to drag or tap before the day moves.
  var can_scroll = false

  fn follow(event: PointerEvent) {
    days = event.x / event.width * F64(cursor.days_shown)
    cursor.go_to(days.floor().to_int_clamped(0, cursor.days_shown - 1))
  }

  <div
    class="scrubber"
    role="presentation"
    on.mount={fingers.watch(element)}
    on.pointerdown={
      @is_held = event.button == 0
      @can_scroll = event.touch or event.pen
      if @is_held and not @can_scroll { follow(event) }
    }
    on.pointermove={if @is_held and not fingers.may_be_scrolling() { follow(event) }}
    on.click={if @can_scroll { follow(event) }}
    on.pointerup={@is_held = false}
    on.pointercancel={@is_held = false}
  >
    <div class="needle" style.left="{cursor.across(F64(cursor.day) + 0.5)}%"></div>
  </div>
}
