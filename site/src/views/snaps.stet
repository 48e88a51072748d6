// Cold snaps, which can be dropped on any week and lifted again.
import icons { Icon }
import ../cursor
import ../desk
import ../model/calendar { Week }

fn toggle(week: Week) { desk.change(it => it.climate.toggle_snap(week)) }

fn dates(week: Week) -> Text {
  "{calendar.label(week * 7)} to {calendar.label(week * 7 + 6)}"
}

// A button for each week, lined up with the charts.
pub view SnapTrack() {
  <div class="track">
    <div class="legend"><h3>"Cold snaps: pick a week"</h3></div>
    <div class="weeks">
      for week in 0..cursor.span.weeks {
        <button
          class="plain"
          aria-label="Cold snap, {dates(week)}"
          data-tip="Cold snap, {dates(week)}"
          aria-pressed={desk.scenario.climate.snaps.has(week)}
          on.click={toggle(week)}
        >
          <Icon name={icons.snowflake}/>
        </button>
      }
    </div>
  </div>
}

// The track's buttons are narrow on a phone, so this one does the same for the cursor's week.
pub view SnapButtons() {
  snaps = desk.scenario.climate.snaps
  week = cursor.day / 7

  <div class="snap-buttons">
    <button class="small" data-tip={dates(week)} on.click={toggle(week)}>
      <Icon name={icons.snowflake}/>
      if snaps.has(week) { "Lift this snap" } else { "Snap this week" }
    </button>
    <button
      class="small"
      disabled={snaps.is_empty()}
      on.click={desk.change(it => it.climate.snaps.clear())}
    >
      if snaps.is_empty() { "No snaps" } else { "Clear {snaps.size.with_noun("snap", "snaps")}" }
    </button>
  </div>
}
