// A course near the end of its term, for the scenes about letters and closing.
import json
import server/scenarios { Reply }
import ./school { Course, Person, Section, excused, graded, open_course }

// Everything is released. The students are in Monday, and Dan was withdrawn with no scores.
//
//         H1 /10   H2 /10    H3 /20   Final /100
//   Ann   10       5         18       88
//   Bea   9                           75
//   Cal   8        excused   14
pub data Class {
  course: Course,
  monday: Section,
  friday: Section,
  ann: Person,
  bea: Person,
  cal: Person,
  dan: Person,
  h1: Text,
  h2: Text,
  h3: Text,
  exam: Text,
}

pub fn open_class(anns_name: Str = "Lee, Ann") -> Class {
  course = open_course()
  saved = course.put_categories([
    `{"id":1,"name":"Homework","weight":40,"drops_one":true,"late_penalty_per_day":0}`,
    `{"id":3,"name":"Exams","weight":60}`,
  ])
  expect saved.status() == 200

  (monday, friday) = (course.open_section("Monday"), course.open_section("Friday"))
  (ann, bea) = (course.add_student(anns_name, monday), course.add_student("Bea", monday))
  (cal, dan) = (course.add_student("Cal", monday), course.add_student("Dan", monday))
  expect course.withdraw(dan).status() == 204

  (h1, h2) = (course.assign(course.homework, 10), course.assign(course.homework, 10))
  (h3, exam) = (course.assign(course.homework, 20), course.assign(course.exams, 100, true))
  for assignment in [h1, h2, h3, exam] { course.release(assignment) }

  class = Class { course, monday, friday, ann, bea, cal, dan, h1, h2, h3, exam }
  for (student, assignment, mark) in [
    (ann, h1, graded(10)),
    (ann, h2, graded(5)),
    (ann, h3, graded(18)),
    (ann, exam, graded(88)),
    (bea, h1, graded(9)),
    (bea, exam, graded(75)),
    (cal, h1, graded(8)),
    (cal, h2, copy excused),
    (cal, h3, graded(14)),
  ] {
    expect monday.assistant.enter(assignment, student, mark).status() == 204
  }

  class
}

// The teacher reads a route under the course.
pub fn Class.get(self, route: Str) -> Reply { @course.tess.client.get("{@course.path}{route}") }

pub fn Class.withhold(self, assignment: Str) -> Reply {
  @course.tess.client.delete("{assignment}/release")
}

pub fn Class.close(self, body: Str) -> Reply {
  @course.tess.client.put("{@course.path}/closing", body)
}

pub fn Class.reopen(self) -> Reply { @course.tess.client.delete("{@course.path}/closing") }

pub const as_missing: Str = `{"unmarked":"missing"}`

pub fn more_time_for(students: [Person]) -> Text {
  json.object().put("incomplete", students.map(student => student.id)).finish()
}

// Bea's unmarked work is missing, and Cal is incomplete.
pub fn closed_class() -> Class {
  class = open_class()
  body = json.object().put("unmarked", "missing").put("incomplete", [class.cal.id]).finish()
  expect class.close(body).status() == 204
  class
}

// A student's own report, which has to agree with their row in the list of grades.
pub fn Class.report(self, student: Person, query: Str = "") -> Reply {
  report = student.client.get("{@course.path}/grades/{student.id}{query}")
  listed = student.client.get("{@course.path}/grades{query}")
  for field in ["grade", "letter", "standing", "target", "final_exam"] {
    expect listed.json_at("items.0.{field}") == report.json_at(field)
  }

  report
}

// Returns the student's grade, letter and standing, as in "81.00 B running".
pub fn Class.grade(self, student: Person) -> Text {
  report = @report(student)
  "{report.json_at("grade")} {report.json_at("letter").replace(`"`, "")} {report.text_at("standing")}"
}

pub fn Class.grades(self) -> List<Text> { [@ann, @bea, @cal].map(student => @grade(student)) }

// Only Cal's final is unmarked. Homework drops a score, and loses 10% a day.
//
//         H1 /10   H2 /10   H3 /20           Final /100
//   Ann   10       5        18, a day late   93
//   Bea   9        9        18               75
//   Cal   10       10       20
pub fn marked_class() -> Class {
  class = open_class("Ann")
  tess = class.course.tess
  saved = class.course.put_categories([
    `{"id":1,"name":"Homework","weight":40,"late_penalty_per_day":10}`,
    `{"id":3,"name":"Exams","weight":60}`,
  ])
  expect saved.status() == 200

  for (student, assignment, mark) in [
    (class.ann, class.h3, school.late(18, 1)),
    (class.ann, class.exam, graded(93)),
    (class.bea, class.h2, graded(9)),
    (class.bea, class.h3, graded(18)),
    (class.cal, class.h1, graded(10)),
    (class.cal, class.h2, graded(10)),
    (class.cal, class.h3, graded(20)),
  ] {
    expect tess.enter(assignment, student, mark).status() == 204
  }

  class
}
