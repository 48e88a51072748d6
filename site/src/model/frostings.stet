// The list of courses to rake out.
part of diary

// One course, counted from 0 at the ground, that was damaged on one night.
pub data Frosting { day: Day, course: Int, cure: Int, days_lost: Int, is_light: Bool = false }

spec fn Diary.records(self, frosting: Frosting) -> Bool {
  course = @entries[frosting.day].courses.get(frosting.course) else return false
  course.is_damaged
    and course.stage.cure() == frosting.cure
    and course.days_lost(@job) == frosting.days_lost
    and @job.is_repair_light(course) == frosting.is_light
}

pub fn Diary.frostings(self) -> List<Frosting> {
  claim never panics

  // The list has every damaged course and no other, with one line for each repair that's charged.
  claim every frosting in result { @records(frosting) }
  claim every frosting: Frosting {
    if @records(frosting) { result.has(frosting) }
  }

  claim result.size == @totals().frostings

  var found = List<Frosting>()
  for day in 0..year_days {
    invariant every frosting in found { @records(frosting) }
    invariant every frosting: Frosting {
      if @records(frosting) and frosting.day < day { found.has(frosting) }
    }

    invariant found.size == @entries[..day].sum(Entry.damaged_count)

    spec earlier = found.size
    for i, course in @entries[day].courses {
      invariant every frosting in found { @records(frosting) }
      invariant every frosting: Frosting {
        is_passed = frosting.day < day or (frosting.day == day and frosting.course < i)
        if @records(frosting) and is_passed { found.has(frosting) }
      }

      invariant found.size == earlier + @entries[day].courses[..i].count(it => it.is_damaged)

      if course.is_damaged and course.stage.cure() is some(cure) {
        (days_lost, is_light) = (course.days_lost(@job), @job.is_repair_light(course))
        found.push(Frosting { day, course: i, cure, days_lost, is_light })
      }
    }
  }

  found
}
