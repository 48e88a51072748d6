// The calendar and the charts under it, which share one axis and one cursor.
import icons { Icon }
import ../cursor { Span }
import ../model/calendar
import ../model/comparison { Side }
import ./charts { CostChart, CoverChart, NightChart }
import ./lanes { Lane }
import ./months { MonthLabels }
import ./slider { DragArea, Slider }
import ./snaps { SnapTrack }

pub view Timeline() {
  <section class="panel timeline" aria-label="Timeline">
    <header>
      <button
        class="primary icon small"
        aria-label={if cursor.is_playing { "Pause" } else { "Play" }}
        on.click={cursor.play_or_pause()}
      >
        <Icon name={if cursor.is_playing { icons.pause } else { icons.play }}/>
      </button>
      <h2>{calendar.label(cursor.day)}</h2>
      <p class="hint">"Drag across the calendar or the charts to move through the year."</p>
      <div class="segmented" role="group" aria-label="Months shown">
        for span in Span.all {
          <button class="small" aria-pressed={span == cursor.span} on.click={cursor.show(span)}>
            {span.label}
          </button>
        }
      </div>
    </header>
    <SnapTrack/>
    <Ruler/>
    <div class="tracks">
      <NightChart/>
      for side in Side.all { <Lane side={side}/> }
      <CoverChart/>
      <CostChart/>
      <Scrubber/>
    </div>
    <p class="hint footnote">
      "The blocks under each plan's courses are its working days, which are pink for rework. "
      "Dashed lines mark the frost point and each plan's stock of covers."
    </p>
  </section>
}

view Ruler() {
  <div class="ruler" class.crowded={cursor.span == :whole}>
    <MonthLabels days={cursor.days_shown}/>
    <Slider
      class="slider"
      label="Calendar"
      number={cursor.day}
      least={0}
      most={cursor.days_shown - 1}
      reading={calendar.label(cursor.day)}
      style.--half-day="{cursor.across(0.5)}%"
      on.turn={cursor.go_to(value)}
    />
  </div>
}

// This lies over all the charts. The ruler's slider does the same job for the keyboard.
view Scrubber() {
  fn follow(across: F64) {
    days = across * F64(cursor.days_shown)
    cursor.go_to(days.floor().to_int_clamped(0, cursor.days_shown - 1))
  }

  <DragArea class="scrubber" on.point={follow(value)}>
    <div class="needle" style.left="{cursor.across(F64(cursor.day) + 0.5)}%"></div>
  </DragArea>
}
