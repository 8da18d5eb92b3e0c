// The list of a closed course's grades, which its teacher sends to the registrar.
import csv { Csv }
import error
import server/db { Tx }
import server/http
import server/verbs { Verbs }
import ./access { Teacher }
import ./batches
import ./grading/marks { Percent }
import ./grading/report { Marks, Rubric }
import ./grading/scale { Letter, letter_for }
import ./grading/weighting { running_grade }
import ./rubrics
import ./sections
import ./students { Standing, Student }
import ./whole_course

pub fn add_routes(edit router: http.Router<Text>) {
  router.with(
    whole_course.options,
    group => group.read("GET /courses/:course/final-grades", send_list),
  )
}

fn send_list(teacher: Teacher) -> http.Response {
  text =
    whole_course.in_turn(() => db.snapshot(tx => write_list(teacher.admit_again(edit tx), edit tx)))
  http.bytes(200, "text/csv; charset=utf-8", text.into_bytes())
}

data Entry is Csv {
  student_id: Int,
  name: Text,
  section: Text,
  grade: Percent?,
  letter: Letter?,
  standing: Standing,
}

fn write_list(teacher: Teacher, edit tx: Tx) -> Text {
  caller = teacher.participant
  if not caller.is_closed {
    fail error.conflict("The course is open.", code: "course_open")
  }

  rows = caller.scores()
  rubric = rubrics.load(caller, edit tx)
  listed = sections.list_sections(caller, edit tx).sections
  section_names = Map.of(listed, section => (section.id.value, section.name))
  enrolled = tx.all<Student>("select * from {students.visible(caller)} student order by student_id")

  // `for_people` would change a name or a letter that looks like a formula.
  var out = csv.Writer.for_programs(',')
  out.write_header<Entry>()
  batches.for_each(enrolled, each => each.student_id, rows, edit tx, (batch, entered) => {
    for at, student in batch {
      section =
        section_names.get(student.section_id) else panic("a student's section is the course's")
      entry = entry_for(student, section, rubric, entered[at])
      out.write_record(entry) catch _ { panic("each of an entry's fields fits in a cell") }
    }
  })

  out.take_text()
}

fn entry_for(student: Student, section: Str, rubric: Rubric, entered: Marks) -> Entry
    fails nothing {
  claim result.student_id == student.student_id
    and result.name == student.name
    and result.section == section
    and result.standing == student.standing

  // The registrar is told a final grade just as the student is, and isn't told one that may change.
  claim if student.standing is :final {
    every target: Percent {
      if report.report(Rubric { ..rubric, target }, entered, :released) returns own {
        result.grade == own.grade and result.letter == own.letter
      }
    }
  } else {
    result.grade is none and result.letter is none
  }

  grade = if student.standing is :final {
    running_grade(report.sheet(rubric.syllabus, entered, :released), rubric.rounding)
  } else {
    none
  }

  Entry {
    student_id: student.student_id,
    name: student.name,
    section,
    grade,
    letter: letter_for(rubric.letters, grade),
    standing: student.standing,
  }
}
