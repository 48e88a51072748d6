// The names of the months, along an axis that begins on 1 August.
import ../model/calendar

// Each is placed at its first day. The caller's style sheet does the rest, by `:global(.month)`.
pub view MonthLabels(days: Int) {
  for day in calendar.month_starts {
    if day < days {
      <span class="month" style.left="{F64(day * 100) / F64(days)}%" aria-hidden="true">
        {calendar.month_name(day)}
      </span>
    }
  }
}
