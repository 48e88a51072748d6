// What the mason decides.
import ./calendar { may_day }

pub const course_height_cm = 15

pub table Mortar | label: Str {
  nhl5           | "NHL 5"
  nhl35          | "NHL 3.5"
  nhl2           | "NHL 2"
  putty          | "Lime putty"
}

pub const max_courses = 16
pub const max_crew = 6
pub const max_stock = 120

pub type Meters = Int where 2 <= it <= 30
pub type CourseCount = Int where 2 <= it <= max_courses
pub type StartDay = Int where 0 <= it <= may_day
pub type Crew = Int where 1 <= it <= max_crew
pub type Stock = Int where 0 <= it <= max_stock

pub data Plan {
  length: Meters = 12,
  courses: CourseCount = 12,
  start: StartDay = 0,
  crew: Crew = 2,
  mortar: Mortar = :nhl35,
  stock: Stock = 6,
  // If this is false, frosted courses wait until 1 May.
  repairs_at_once: Bool = false,
}

// The length of all the courses, laid end to end.
pub fn Plan.meters(self) -> Int { @length * @courses }
