// Teachers set up courses.
import error
import json { Json }
import sql { Row }
import server/db { Page, Tx }
import server/http { Created, SignedIn }
import server/row
import server/row_ids { Id }
import server/verbs { Verbs }
import ./access { AnyTeacher, Courses, Participant, Teacher }
import ./accounts { Name, Paging }
import ./categories { Scheme }
import ./grading/marks { Percent }
import ./grading/scale { Scale }

pub fn add_routes(edit router: http.Router<Text>) {
  router.read("GET /courses", list_courses)
  router.change("POST /courses", add_course)
  router.query("GET /courses/:course", show_course)
  router.change("PATCH /courses/:course", change_course)
}

pub data Course is Json, Row {
  id: Id<Courses>,
  department_id: Int,
  teacher_id: Int,
  title: Text,
  target_grade: Percent,
  rounds_grades: Bool,
  letters: json.AsText<Scale>,
}

// The letters are part of the course's row, so they have no ids of their own.
pub Course is row_ids.Searchable { skip letters }

fn list_courses(caller: SignedIn<Text>, paging: Paging) -> Page<Course> {
  db.page<Course>(access.courses_of(caller), "id", paging.page())
}

pub fn show_course(caller: Participant, edit tx: Tx) -> Course {
  row.required(tx.one<Course>("select * from {caller.course()}"))
}

data NewCourse is Json {
  department_id: Int,
  title: Name,
  target_grade: Percent = 60,
  rounds_grades: Bool = false,
  letters: Scale = scale.usual,
  categories: Scheme,
}

fn add_course(caller: AnyTeacher, edit tx: Tx, new: NewCourse) -> Created<Course> {
  found = tx.one<Int>("select id from {access.departments()} where id = {new.department_id}")
  department_id = error.check_field("department_id", found, "isn't a department")
  teacher = access.create_course(
    caller,
    edit tx,
    department_id,
    new.title,
    new.target_grade,
    new.rounds_grades,
    new.letters,
  )
  categories.save(teacher, edit tx, new.categories)
  Created(show_course(teacher.participant, edit tx))
}

data Details is Json, Row {
  title: Name,
  target_grade: Percent,
  rounds_grades: Bool,
  letters: json.AsText<Scale>,
}

fn change_course(teacher: Teacher, edit tx: Tx, patch: http.Patch<Details>) -> Course {
  details = patch.applied_to(row.required(tx.one<Details>("select * from {teacher.course()}")))
  row.required(tx.execute_one<Course>("""
    update {teacher.course()} set title = {details.title}, target_grade = {details.target_grade},
      rounds_grades = {details.rounds_grades}, letters = {details.letters}
    where true returning *
    """))
}
