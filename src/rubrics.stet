// Reads what a course is graded by, for every route that works out a grade.
import server/db { Tx }
import ./access { Participant }
import ./assignments
import ./categories
import ./courses
import ./grading/report { Assignment, Policy, Rubric }

pub fn load(caller: Participant, edit tx: Tx) -> Rubric {
  course = courses.show_course(caller, edit tx)
  Rubric {
    syllabus: load_syllabus(caller, edit tx),
    letters: course.letters.value,
    rounding: if course.rounds_grades { :whole_percent } else { :hundredth },
    target: course.target_grade,
  }
}

fn load_syllabus(caller: Participant, edit tx: Tx) -> List<Policy> {
  listed = assignments.list_assignments(caller, edit tx).assignments
  categories.list_categories(caller, edit tx).categories.map(stored => Policy {
    id: stored.id.value,
    name: stored.name,
    weight: stored.weight,
    drops_one: stored.drops_one,
    more_to_come: stored.more_to_come,
    late_penalty_per_day: stored.late_penalty_per_day,
    assignments: listed.filter(each => each.category_id == stored.id.value).map(each => Assignment {
      id: each.id.value,
      title: each.title,
      points_possible: each.points_possible,
      is_final: each.is_final,
      is_released: each.is_released,
    }),
  })
}
