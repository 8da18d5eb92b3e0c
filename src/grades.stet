// Running grades, and the mark needed on the final. They're computed for each request and never
// stored, so they can't be stale.
import json { Json }
import server/db { Page, Tx }
import server/http
import server/verbs { Verbs }
import ./access { Participant }
import ./accounts { Paging }
import ./assignments
import ./categories
import ./courses
import ./grading/final_exam { Outlook }
import ./grading/marks { Percent }
import ./grading/report { Assignment, Marks, Policy, Report, View, agree_if_released }
import ./grading/weighting { running_grade }
import ./scores
import ./students { InSection, Student }

// A hundred students' grades take up to 0.2 s in the largest course, which is too near the usual
// limit of 250 ms.
pub const cpu_for_many = 2s

pub fn add_routes(edit router: http.Router<Text>) {
  router.with(
    http.Options { cpu: cpu_for_many },
    group => group.query("GET /courses/:course/grades", list_grades),
  )
  router.query("GET /courses/:course/grades/:student", show_grade)
}

// Even staff get released scores unless they ask, so what they read out to a student is safe.
data Question is http.Query { scores: View = :released, target: Percent? = none }

pub fn load_syllabus(caller: Participant, edit tx: Tx) -> List<Policy> {
  listed = assignments.list_assignments(caller, edit tx).assignments
  categories.list_categories(caller, edit tx).categories.map(stored => Policy {
    id: stored.id.value,
    name: stored.name,
    weight: stored.weight,
    drops_one: stored.drops_one,
    more_to_come: stored.more_to_come,
    late_penalty_per_day: stored.late_penalty_per_day,
    assignments: listed.filter(each => each.category_id == stored.id.value).map(each => Assignment {
      id: each.id.value,
      title: each.title,
      points_possible: each.points_possible,
      is_final: each.is_final,
      is_released: each.is_released,
    }),
  })
}

fn show_grade(caller: Participant, edit tx: Tx, student: Int, question: Question) -> Report {
  caller.check_view(question.scores)
  _ = students.find(caller, edit tx, student)
  target = question.target else courses.show_course(caller, edit tx).target_grade
  entered = scores.marks_of([student], caller.scores(), edit tx)
  report.report(load_syllabus(caller, edit tx), entered[0], question.scores, target)
}

data Summary {
  student_id: Int,
  name: Text,
  section_id: Int,
  grade: Percent?,
  target: Percent,
  final_exam: Outlook,
}

Summary is Json { writes_null = true }

fn list_grades(
  caller: Participant,
  edit tx: Tx,
  question: Question,
  filter: InSection,
  paging: Paging,
) -> Page<Summary> {
  caller.check_view(question.scores)
  page = students.list_students(caller, edit tx, filter, paging)
  target = question.target else courses.show_course(caller, edit tx).target_grade
  syllabus = load_syllabus(caller, edit tx)
  entered = scores.marks_of(page.items.map(each => each.student_id), caller.scores(), edit tx)
  summarize_page(page, syllabus, entered, question.scores, target)
}

fn summarize(
  student: Student,
  syllabus: [Policy],
  entered: Marks,
  view: View,
  target: Percent,
) -> Summary {
  claim result.student_id == student.student_id
    and result.name == student.name
    and result.section_id == student.section_id

  // The list never disagrees with the student's own report.
  claim if report.report(syllabus, entered, view, target) returns own {
    result.grade == own.grade
      and result.target == own.target
      and result.final_exam == own.final_exam
  }

  sheet = report.sheet(syllabus, entered, view)
  Summary {
    student_id: student.student_id,
    name: student.name,
    section_id: student.section_id,
    grade: running_grade(sheet),
    target,
    final_exam: final_exam.outlook(sheet, target),
  }
}

fn summarize_page(
  page: Page<Student>,
  syllabus: [Policy],
  entered: [Marks],
  view: View,
  target: Percent,
) -> Page<Summary> fails nothing {
  proved require entered.size == page.items.size
  claim result.next == page.next and result.items.size == page.items.size
  claim every at, student in page.items {
    result.items[at] == summarize(student, syllabus, entered[at], view, target)
  }

  items = List.filled_by(
    page.items.size,
    at => summarize(page.items[at], syllabus, entered[at], view, target),
  )
  Page { items, next: page.next }
}

// Entering, changing or removing anyone's unreleased scores changes nothing in a page of grades.
pub proof fn list_hides_unreleased_scores(
  page: Page<Student>,
  syllabus: [Policy],
  a: [Marks],
  b: [Marks],
  target: Percent,
) {
  require a.size == page.items.size, b.size == a.size
  require every at in 0..a.size { agree_if_released(syllabus, a[at], b[at]) }
  claim if summarize_page(page, syllabus, a, :released, target) returns first {
    if summarize_page(page, syllabus, b, :released, target) returns second {
      first.items == second.items and first.next == second.next
    }
  }

  if summarize_page(page, syllabus, a, :released, target) returns first
      and summarize_page(page, syllabus, b, :released, target) returns second {
    prove every at in 0..a.size { first.items[at] == second.items[at] } by {
      report.sheet_hides_unreleased_scores(syllabus, a[at], b[at])
    }
  }
}
