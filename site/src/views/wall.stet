// A wall's elevation on one night, with its mortar glowing by tenderness.
import ../model/calendar { Day }
import ../model/diary { Diary }
import ../model/job { Job }
import ../model/night { Course, Covers }
import ./stones

// The frame has room for a wall of `frame_meters` by `frame_courses`, so that two walls can be
// drawn to one scale.
pub view Wall(diary: Diary, day: Day, frame_meters: Int, frame_courses: Int) {
  live doomed = diary.frostings().map(frosting => frosting.course)

  entry = diary.entries[day]
  length = diary.job.plan.length
  laid = diary.job.meters_laid(entry.tally.laying_days)

  <ol class="wall" aria-label="Courses, from the top" style.--courses={frame_courses}>
    for i, course in reverse entry.courses key i {
      <li class="course {look(course).name}" style.--glow="{glow(course, diary.job)}%">
        <span class="course-number" class.doomed={@doomed.has(i)}>"{i + 1}"</span>
        <div class="bed" style.width="{length * 100 / frame_meters}%">
          <Stones course={i} length={length} laid={(laid - i * length).clamp(0, length)}/>
          if course.covers is some(covers) { <Blankets covers={covers}/> }
        </div>
        <span class="state">{state(course, diary.job)}</span>
      </li>
    }
  </ol>
}

view Stones(course: Int, length: Int, laid: Int) {
  live outlines = stones.path(course, length)

  if laid > 0 {
    <svg
      viewBox="0 0 {laid * stones.meter} {stones.height}"
      preserveAspectRatio="none"
      style.width="{laid * 100 / length}%"
      aria-hidden="true"
    >
      <path d={@outlines}/>
    </svg>
  }
}

view Blankets(covers: Covers) {
  <div class="covers" aria-hidden="true">
    for number in covers.first..=covers.last { <span class="cover">"{number}"</span> }
  </div>
}

pub view Key() {
  <ul class="key wall-key" aria-label="Key to the walls">
    <li><i class="fresh"></i>"Tender: the brighter, the less cured"</li>
    <li><i class="set"></i>"Hard"</li>
    <li><i class="cover"></i>"A numbered cover"</li>
    <li><i class="lost"></i>"Frosted"</li>
    <li>
      <span>
        "A pink course number, such as " <b class="doomed">"7"</b>
        ", means that course is frosted at some time this year"
      </span>
    </li>
  </ul>
}

pub type Look = unlaid | tender | hard | frosted

pub fn look(course: Course) -> Look {
  match course.stage {
    :unlaid => :unlaid
    :tender(_) | :in_repair(_, _) => if course.is_damaged { :frosted } else { :tender }
    :hard => :hard
    :frosted(_) => :frosted
  }
}

// Frost doesn't spare a course that's nearly hard, so even that keeps some glow.
fn glow(course: Course, job: Job) -> Int {
  if course.stage.cure() is some(cure) { 100 - job.percent_cured(cure) * 3 / 4 } else { 0 }
}

fn state(course: Course, job: Job) -> Text {
  match course.stage {
    :unlaid => "not laid"
    :tender(_) | :in_repair(_, _) if course.is_damaged => "frosted tonight"
    :tender(cure) if course.covers is not none => "{job.percent_cured(cure)}%, covered"
    :tender(cure) => "{job.percent_cured(cure)}% cured"
    :in_repair(_, _) if course.covers is not none => "repair, covered"
    :in_repair(cure, _) => "{job.percent_cured(cure)}%, in repair"
    :hard => "hard"
    :frosted(_) => "rake out"
  }
}
