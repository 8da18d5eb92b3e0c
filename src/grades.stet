// Running grades, and the mark needed on the final. They're computed for each request and never
// stored, so they can't be stale.
import json { Json }
import server/db { Page, Tx }
import server/http
import server/verbs { Verbs }
import ./access { Participant }
import ./accounts { Paging }
import ./assignments
import ./categories
import ./courses
import ./grading/final_exam { Outlook }
import ./grading/marks { Percent }
import ./grading/report { Assignment, Policy, Report, View }
import ./grading/weighting { running_grade }
import ./scores
import ./students { InSection }

pub fn add_routes(edit router: http.Router<Text>) {
  router.query("GET /courses/:course/grades", list_grades)
  router.query("GET /courses/:course/grades/:student", show_grade)
}

// Even staff get released scores unless they ask, so what they read out to a student is safe.
data Question is http.Query { scores: View = :released, target: Percent? = none }

pub fn load_syllabus(caller: Participant, edit tx: Tx) -> List<Policy> {
  listed = assignments.list_assignments(caller, edit tx).assignments
  categories.list_categories(caller, edit tx).categories.map(stored => Policy {
    id: stored.id.value,
    name: stored.name,
    weight: stored.weight,
    drops_one: stored.drops_one,
    late_penalty_per_day: stored.late_penalty_per_day,
    assignments: listed.filter(each => each.category_id == stored.id.value).map(each => Assignment {
      id: each.id.value,
      title: each.title,
      points_possible: each.points_possible,
      is_final: each.is_final,
      is_released: each.is_released,
    }),
  })
}

fn show_grade(caller: Participant, edit tx: Tx, student: Int, question: Question) -> Report {
  caller.check_view(question.scores)
  _ = students.find(caller, edit tx, student)
  target = question.target else courses.show_course(caller, edit tx).target_grade
  entered = scores.marks_of([student], caller.scores(), edit tx)
  report.report(load_syllabus(caller, edit tx), entered[0], question.scores, target)
}

data Summary {
  student_id: Int,
  name: Text,
  section_id: Int,
  grade: Percent?,
  target: Percent,
  final_exam: Outlook,
}

Summary is Json { writes_null = true }

fn list_grades(
  caller: Participant,
  edit tx: Tx,
  question: Question,
  filter: InSection,
  paging: Paging,
) -> Page<Summary> {
  caller.check_view(question.scores)
  page = students.list_students(caller, edit tx, filter, paging)
  target = question.target else courses.show_course(caller, edit tx).target_grade
  syllabus = load_syllabus(caller, edit tx)
  entered = scores.marks_of(page.items.map(each => each.student_id), caller.scores(), edit tx)

  var items = List<Summary>()
  for at, student in page.items {
    sheet = report.sheet(syllabus, entered[at], question.scores)
    items.push(Summary {
      student_id: student.student_id,
      name: student.name,
      section_id: student.section_id,
      grade: running_grade(sheet),
      target,
      final_exam: final_exam.outlook(sheet, target),
    })
  }

  Page { items, next: page.next }
}
