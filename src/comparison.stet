// Department heads and teachers compare a course's grades across its sections.
import json { Json }
import sql { Row }
import server/db { Tx }
import server/http
import server/verbs { Verbs }
import ./access { Reviewer }
import ./grades
import ./grading/distribution { Distribution, summarize }
import ./grading/marks { Percent }
import ./grading/report { View }
import ./grading/weighting { running_grade }
import ./scores
import ./sections

pub fn add_routes(edit router: http.Router<Text>) {
  router.query("GET /courses/:course/distribution", compare_sections)
}

data Question is http.Query { scores: View = :released }
data OfSection { section_id: Int, name: Text, distribution: Distribution }
data Comparison is Json { scores: View, course: Distribution, sections: List<OfSection> }
data Seat is Row { student_id: Int, section_id: Int }

// A large course's scores are read in batches, so that they're never all in memory, and other
// requests get their turns in between.
const students_per_batch = 100

fn grades_by_section(reviewer: Reviewer, edit tx: Tx, view: View) -> Map<Int, List<Percent?>> {
  rows = reviewer.scores(view)
  syllabus = grades.load_syllabus(reviewer.participant, edit tx)
  seats = tx.all<Seat>("select * from {reviewer.enrollments()} order by student_id")
  var found = Map<Int, List<Percent?>>()
  for batch in seats.chunks(students_per_batch) {
    entered = scores.marks_of(batch.map(seat => seat.student_id), rows, edit tx)
    for at, seat in batch {
      grade = running_grade(report.sheet(syllabus, entered[at], view))
      found.get_or_insert(seat.section_id, []).push(grade)
    }
  }

  found
}

fn compare_sections(reviewer: Reviewer, edit tx: Tx, question: Question) -> Comparison {
  by_section = grades_by_section(reviewer, edit tx, question.scores)
  listed = sections.list_sections(reviewer.participant, edit tx).sections
  Comparison {
    scores: question.scores,
    course: summarize(by_section.values().flat_map(each => each)),
    sections: listed.map(section => OfSection {
      section_id: section.id.value,
      name: section.name,
      distribution: summarize(by_section.get(section.id.value) else []),
    }),
  }
}
