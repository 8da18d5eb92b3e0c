// Department heads and teachers compare a course's grades across its sections.
import json { Json }
import sql { Row }
import server/db { Tx }
import server/http
import server/verbs { Verbs }
import ./access { Reviewer }
import ./batches
import ./grading/distribution { Distribution, summarize }
import ./grading/marks { Percent }
import ./grading/report { Marks, Rubric, View, agree_if_released }
import ./grading/weighting { running_grade }
import ./rubrics
import ./sections { Section }
import ./whole_course

pub fn add_routes(edit router: http.Router<Text>) {
  router.with(
    whole_course.options,
    group => group.read("GET /courses/:course/distribution", compare_in_turn),
  )
}

data Question is http.Query { scores: View = :released }
data OfSection { section_id: Int, name: Text, distribution: Distribution }
data Comparison is Json { scores: View, course: Distribution, sections: List<OfSection> }
data Seat is Row { student_id: Int, section_id: Int }

fn compare_in_turn(reviewer: Reviewer, question: Question) -> Comparison {
  whole_course.in_turn(
    () => db.snapshot(tx => compare_sections(reviewer.admit_again(edit tx), edit tx, question))
  )
}

fn compare_sections(reviewer: Reviewer, edit tx: Tx, question: Question) -> Comparison {
  rows = reviewer.scores(question.scores)
  rubric = rubrics.load(reviewer.participant, edit tx)
  seats = tx.all<Seat>("select * from {reviewer.enrollments()} order by student_id")
  var graded = List<Graded>()
  batches.for_each(seats, seat => seat.student_id, rows, edit tx, (batch, entered) => {
    graded.append(grade_batch(batch, rubric, entered, question.scores))
  })

  compare(graded, sections.list_sections(reviewer.participant, edit tx).sections, question.scores)
}

// All that a comparison knows of one student.
data Graded { section_id: Int, grade: Percent? }

fn grade_batch(seats: [Seat], rubric: Rubric, entered: [Marks], view: View) -> List<Graded>
    fails nothing {
  proved require entered.size == seats.size
  claim result.size == seats.size
  claim every at, seat in seats {
    result[at].section_id == seat.section_id
      and result[at].grade
        == running_grade(report.sheet(rubric.syllabus, entered[at], view), rubric.rounding)
  }

  List.filled_by(seats.size, at => Graded {
    section_id: seats[at].section_id,
    grade: running_grade(report.sheet(rubric.syllabus, entered[at], view), rubric.rounding),
  })
}

fn compare(graded: [Graded], listed: [Section], view: View) -> Comparison {
  Comparison {
    scores: view,
    course: summarize(graded.map(each => each.grade)),
    sections: listed.map(section => OfSection {
      section_id: section.id.value,
      name: section.name,
      distribution: summarize(grades_in(graded, section.id.value)),
    }),
  }
}

fn grades_in(graded: [Graded], section_id: Int) -> List<Percent?> {
  graded.filter(each => each.section_id == section_id).map(each => each.grade)
}

// Entering, changing or removing anyone's unreleased scores changes nothing that `compare` is
// given.
pub proof fn comparison_hides_unreleased_scores(
  seats: [Seat],
  rubric: Rubric,
  a: [Marks],
  b: [Marks],
) {
  require a.size == seats.size, b.size == a.size
  require every at in 0..a.size { agree_if_released(rubric.syllabus, a[at], b[at]) }
  claim if grade_batch(seats, rubric, a, :released) returns first {
    if grade_batch(seats, rubric, b, :released) returns second { first == second }
  }
}
