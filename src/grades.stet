// Running grades, and the mark needed on the final. They're computed for each request and never
// stored, so they can't be stale.
import error
import format
import json { Json }
import server/db { Page, Tx }
import server/http
import server/verbs { Verbs }
import ./access { Participant }
import ./accounts { Paging }
import ./batches
import ./grading/final_exam { Outlook }
import ./grading/marks { Percent }
import ./grading/report { Marks, Report, Rubric, View, agree_if_released }
import ./grading/scale { Letter, letter_for }
import ./grading/weighting { running_grade }
import ./rubrics
import ./scores
import ./students { InSection, Standing, Student }

pub fn add_routes(edit router: http.Router<Text>) {
  router.with(
    http.Options { cpu: batches.cpu_limit },
    group => group.query("GET /courses/:course/grades", list_grades),
  )
  router.query("GET /courses/:course/grades/:student", show_grade)
}

// Even staff get released scores unless they ask, so what they read out to a student is safe.
data Question is http.Query {
  scores: View = :released,
  target: Percent? = none,
  target_letter: Text? = none,
}

fn Question.target_in(self, rubric: Rubric) -> Percent {
  letter = @target_letter else return @target else rubric.target
  if @target is not none {
    fail error.bad_request("Give a target or a target_letter, and not both.")
  }

  found = scale.start_of(rubric.letters, letter)
  error.check_field("target_letter", found, "isn't a letter of this course")
}

// The course's rubric, with whichever target was asked for.
fn Question.load_rubric(self, caller: Participant, edit tx: Tx) -> Rubric {
  var rubric = rubrics.load(caller, edit tx)
  rubric.target = @target_in(rubric)
  rubric
}

data WithStanding is Json { standing: Standing, report: format.Flat<Report> }

fn show_grade(caller: Participant, edit tx: Tx, student: Int, question: Question) -> WithStanding {
  caller.check_view(question.scores)
  standing = students.find(caller, edit tx, student).standing
  rubric = question.load_rubric(caller, edit tx)
  entered = scores.marks_of([student], caller.scores(), edit tx)
  shown = report.report(rubric, entered[0], question.scores)
  WithStanding { standing, report: format.Flat(shown) }
}

data Summary {
  student_id: Int,
  name: Text,
  section_id: Int,
  standing: Standing,
  grade: Percent?,
  letter: Letter?,
  target: Percent,
  final_exam: Outlook,
}

Summary is Json { writes_null = true }

fn list_grades(
  caller: Participant,
  edit tx: Tx,
  question: Question,
  filter: InSection,
  paging: Paging,
) -> Page<Summary> {
  caller.check_view(question.scores)
  page = students.list_students(caller, edit tx, filter, paging)
  rubric = question.load_rubric(caller, edit tx)
  entered = scores.marks_of(page.items.map(each => each.student_id), caller.scores(), edit tx)
  summarize_page(page, rubric, entered, question.scores)
}

fn summarize(student: Student, rubric: Rubric, entered: Marks, view: View) -> Summary {
  claim result.student_id == student.student_id
    and result.name == student.name
    and result.section_id == student.section_id
    and result.standing == student.standing

  // The list never disagrees with the student's own report.
  claim if report.report(rubric, entered, view) returns own {
    result.grade == own.grade
      and result.letter == own.letter
      and result.target == own.target
      and result.final_exam == own.final_exam
  }

  sheet = report.sheet(rubric.syllabus, entered, view)
  grade = running_grade(sheet, rubric.rounding)
  Summary {
    student_id: student.student_id,
    name: student.name,
    section_id: student.section_id,
    standing: student.standing,
    grade,
    letter: letter_for(rubric.letters, grade),
    target: rubric.target,
    final_exam: final_exam.outlook(sheet, rubric.target, rubric.rounding),
  }
}

fn summarize_page(
  page: Page<Student>,
  rubric: Rubric,
  entered: [Marks],
  view: View,
) -> Page<Summary> fails nothing {
  proved require entered.size == page.items.size
  claim result.next == page.next and result.items.size == page.items.size
  claim every at, student in page.items {
    result.items[at] == summarize(student, rubric, entered[at], view)
  }

  items =
    List.filled_by(page.items.size, at => summarize(page.items[at], rubric, entered[at], view))
  Page { items, next: page.next }
}

// Entering, changing or removing anyone's unreleased scores changes nothing in a page of grades.
pub proof fn list_hides_unreleased_scores(
  page: Page<Student>,
  rubric: Rubric,
  a: [Marks],
  b: [Marks],
) {
  require a.size == page.items.size, b.size == a.size
  require every at in 0..a.size { agree_if_released(rubric.syllabus, a[at], b[at]) }
  claim if summarize_page(page, rubric, a, :released) returns first {
    if summarize_page(page, rubric, b, :released) returns second {
      first.items == second.items and first.next == second.next
    }
  }

  if summarize_page(page, rubric, a, :released) returns first
      and summarize_page(page, rubric, b, :released) returns second {
    prove every at in 0..a.size { first.items[at] == second.items[at] } by {
      report.sheet_hides_unreleased_scores(rubric.syllabus, a[at], b[at])
    }
  }
}
