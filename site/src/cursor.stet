// The one day that the walls and all the charts are showing.
import ./model/calendar { Day }

// The page opens on 19 October, when the last stone goes on the walls that it opens with.
const opening_day = 79

pub var day: Day = opening_day

pub fn go_to(chosen: Day) { @day = chosen }
