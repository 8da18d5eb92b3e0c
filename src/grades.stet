// Running grades, and the mark needed on the final. They're computed for each request and never
// stored, so they can't be stale.
import error
import format
import json { Json }
import server/db { Page, Tx }
import server/http
import server/verbs { Verbs }
import ./access { Participant }
import ./accounts { Paging }
import ./assignments
import ./categories
import ./courses { Course }
import ./grading/final_exam { Outlook }
import ./grading/marks { Percent }
import ./grading/report { Assignment, Marks, Policy, Report, View, agree_if_released }
import ./grading/scale { Letter, Scale, letter_for }
import ./grading/weighting { Rounding, running_grade }
import ./scores
import ./students { InSection, Standing, Student }

// A hundred students' grades take up to 0.2 s in the largest course, which is too near the usual
// limit of 250 ms.
pub const cpu_for_many = 2s

pub fn add_routes(edit router: http.Router<Text>) {
  router.with(
    http.Options { cpu: cpu_for_many },
    group => group.query("GET /courses/:course/grades", list_grades),
  )
  router.query("GET /courses/:course/grades/:student", show_grade)
}

// Even staff get released scores unless they ask, so what they read out to a student is safe.
data Question is http.Query {
  scores: View = :released,
  target: Percent? = none,
  target_letter: Text? = none,
}

fn Question.target_in(self, course: Course) -> Percent {
  letter = @target_letter else return @target else course.target_grade
  if @target is not none {
    fail error.bad_request("Give a target or a target_letter, and not both.")
  }

  found = scale.start_of(course.letters.value, letter)
  error.check_field("target_letter", found, "isn't a letter of this course")
}

pub fn load_syllabus(caller: Participant, edit tx: Tx) -> List<Policy> {
  listed = assignments.list_assignments(caller, edit tx).assignments
  categories.list_categories(caller, edit tx).categories.map(stored => Policy {
    id: stored.id.value,
    name: stored.name,
    weight: stored.weight,
    drops_one: stored.drops_one,
    more_to_come: stored.more_to_come,
    late_penalty_per_day: stored.late_penalty_per_day,
    assignments: listed.filter(each => each.category_id == stored.id.value).map(each => Assignment {
      id: each.id.value,
      title: each.title,
      points_possible: each.points_possible,
      is_final: each.is_final,
      is_released: each.is_released,
    }),
  })
}

data WithStanding is Json { standing: Standing, report: format.Flat<Report> }

fn show_grade(caller: Participant, edit tx: Tx, student: Int, question: Question) -> WithStanding {
  caller.check_view(question.scores)
  standing = students.find(caller, edit tx, student).standing
  course = courses.show_course(caller, edit tx)
  target = question.target_in(course)
  syllabus = load_syllabus(caller, edit tx)
  entered = scores.marks_of([student], caller.scores(), edit tx)
  shown = report.report(
    syllabus,
    entered[0],
    question.scores,
    target,
    course.letters.value,
    course.rounding(),
  )
  WithStanding { standing, report: format.Flat(shown) }
}

data Summary {
  student_id: Int,
  name: Text,
  section_id: Int,
  standing: Standing,
  grade: Percent?,
  letter: Letter?,
  target: Percent,
  final_exam: Outlook,
}

Summary is Json { writes_null = true }

fn list_grades(
  caller: Participant,
  edit tx: Tx,
  question: Question,
  filter: InSection,
  paging: Paging,
) -> Page<Summary> {
  caller.check_view(question.scores)
  page = students.list_students(caller, edit tx, filter, paging)
  course = courses.show_course(caller, edit tx)
  target = question.target_in(course)
  syllabus = load_syllabus(caller, edit tx)
  entered = scores.marks_of(page.items.map(each => each.student_id), caller.scores(), edit tx)
  summarize_page(
    page,
    syllabus,
    entered,
    question.scores,
    target,
    course.letters.value,
    course.rounding(),
  )
}

fn summarize(
  student: Student,
  syllabus: [Policy],
  entered: Marks,
  view: View,
  target: Percent,
  letters: Scale,
  rounding: Rounding,
) -> Summary {
  claim result.student_id == student.student_id
    and result.name == student.name
    and result.section_id == student.section_id
    and result.standing == student.standing

  // The list never disagrees with the student's own report.
  claim if report.report(syllabus, entered, view, target, letters, rounding) returns own {
    result.grade == own.grade
      and result.letter == own.letter
      and result.target == own.target
      and result.final_exam == own.final_exam
  }

  sheet = report.sheet(syllabus, entered, view)
  grade = running_grade(sheet, rounding)
  Summary {
    student_id: student.student_id,
    name: student.name,
    section_id: student.section_id,
    standing: student.standing,
    grade,
    letter: letter_for(letters, grade),
    target,
    final_exam: final_exam.outlook(sheet, target, rounding),
  }
}

fn summarize_page(
  page: Page<Student>,
  syllabus: [Policy],
  entered: [Marks],
  view: View,
  target: Percent,
  letters: Scale,
  rounding: Rounding,
) -> Page<Summary> fails nothing {
  proved require entered.size == page.items.size
  claim result.next == page.next and result.items.size == page.items.size
  claim every at, student in page.items {
    result.items[at] == summarize(student, syllabus, entered[at], view, target, letters, rounding)
  }

  items = List.filled_by(
    page.items.size,
    at => summarize(page.items[at], syllabus, entered[at], view, target, letters, rounding),
  )
  Page { items, next: page.next }
}

// Entering, changing or removing anyone's unreleased scores changes nothing in a page of grades.
pub proof fn list_hides_unreleased_scores(
  page: Page<Student>,
  syllabus: [Policy],
  a: [Marks],
  b: [Marks],
  target: Percent,
  letters: Scale,
  rounding: Rounding,
) {
  require a.size == page.items.size, b.size == a.size
  require every at in 0..a.size { agree_if_released(syllabus, a[at], b[at]) }
  claim if summarize_page(page, syllabus, a, :released, target, letters, rounding) returns first {
    if summarize_page(page, syllabus, b, :released, target, letters, rounding) returns second {
      first.items == second.items and first.next == second.next
    }
  }

  if summarize_page(page, syllabus, a, :released, target, letters, rounding) returns first
      and summarize_page(page, syllabus, b, :released, target, letters, rounding) returns second {
    prove every at in 0..a.size { first.items[at] == second.items[at] } by {
      report.sheet_hides_unreleased_scores(syllabus, a[at], b[at])
    }
  }
}
