// A course near the end of its term, for the scenes about letters and closing.
import json
import server/scenarios { Reply }
import ./school { Course, Person, Section, excused, graded, late, open_course }

// Homework is 40% and drops a score, and Exams is 60%. H1 and H2 have 10 points, H3 has 20 and the
// final has 100, and all are released. The students are in Monday, and Dan has been withdrawn.
pub data Class {
  course: Course,
  monday: Section,
  friday: Section,
  ann: Person,
  bea: Person,
  cal: Person,
  dan: Person,
  h1: Text,
  h2: Text,
  h3: Text,
  exam: Text,
}

// Nobody has a score yet.
pub fn unmarked_class(anns_name: Str = "Ann", late_penalty_per_day: Int = 0) -> Class {
  course = open_course()
  homework = json.object()
    .put("id", course.homework)
    .put("name", "Homework")
    .put("weight", 40)
    .put("drops_one", true)
    .put("late_penalty_per_day", late_penalty_per_day)
    .finish()
  expect course.put_categories([homework, `{"id":3,"name":"Exams","weight":60}`]).status() == 200

  (monday, friday) = (course.open_section("Monday"), course.open_section("Friday"))
  (ann, bea) = (course.add_student(anns_name, monday), course.add_student("Bea", monday))
  (cal, dan) = (course.add_student("Cal", monday), course.add_student("Dan", monday))
  expect course.withdraw(dan).status() == 204

  (h1, h2) = (course.assign(course.homework, 10), course.assign(course.homework, 10))
  (h3, exam) = (course.assign(course.homework, 20), course.assign(course.exams, 100, true))
  for assignment in [h1, h2, h3, exam] { course.release(assignment) }

  Class { course, monday, friday, ann, bea, cal, dan, h1, h2, h3, exam }
}

// Enters a student's marks on H1, H2, H3 and the final, in that order.
pub fn Class.mark(self, student: Person, marks: [Text?; 4]) {
  for at, assignment in [@h1, @h2, @h3, @exam] {
    mark = marks[at] else continue
    expect @monday.assistant.enter(assignment, student, mark).status() == 204
  }
}

// Bea and Cal have work with no score.
pub fn open_class() -> Class {
  class = unmarked_class(anns_name: "Lee, Ann")
  class.mark(class.ann, [graded(10), graded(5), graded(18), graded(88)])
  class.mark(class.bea, [graded(9), none, none, graded(75)])
  class.mark(class.cal, [graded(8), copy excused, graded(14), none])
  class
}

// Only Cal's final has no score, and homework loses 10% a day.
pub fn marked_class() -> Class {
  class = unmarked_class(late_penalty_per_day: 10)
  class.mark(class.ann, [graded(10), graded(5), late(18, days_late: 1), graded(93)])
  class.mark(class.bea, [graded(9), graded(9), graded(18), graded(75)])
  class.mark(class.cal, [graded(10), graded(10), graded(20), none])
  class
}

// The teacher reads a route under the course.
pub fn Class.get(self, route: Str) -> Reply { @course.tess.client.get("{@course.path}{route}") }

pub fn Class.withhold(self, assignment: Str) -> Reply {
  @course.tess.client.delete("{assignment}/release")
}

pub fn Class.close(self, body: Str) -> Reply {
  @course.tess.client.put("{@course.path}/closing", body)
}

pub fn Class.reopen(self) -> Reply { @course.tess.client.delete("{@course.path}/closing") }

pub const as_missing: Str = `{"unmarked":"missing"}`

pub fn more_time_for(students: [Person]) -> Text {
  json.object().put("incomplete", students.map(student => student.id)).finish()
}

// Bea's unmarked work is missing, and Cal is incomplete.
pub fn closed_class() -> Class {
  class = open_class()
  body = json.object().put("unmarked", "missing").put("incomplete", [class.cal.id]).finish()
  expect class.close(body).status() == 204
  class
}

// A student's own report, which has to agree with their row in the list of grades.
pub fn Class.report(self, student: Person, query: Str = "") -> Reply {
  report = student.client.get("{@course.path}/grades/{student.id}{query}")
  listed = student.client.get("{@course.path}/grades{query}")
  for field in ["grade", "letter", "standing", "target", "final_exam"] {
    expect listed.json_at("items.0.{field}") == report.json_at(field)
  }

  report
}

// Returns the student's grade, letter and standing, as in "81.00 B running".
pub fn Class.grade(self, student: Person) -> Text {
  report = @report(student)
  "{report.json_at("grade")} {report.json_at("letter").replace(`"`, "")} {report.text_at("standing")}"
}

pub fn Class.grades(self) -> List<Text> { [@ann, @bea, @cal].map(student => @grade(student)) }
