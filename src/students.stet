// A course's students, each of whom is in one section.
import error
import json { Json }
import sql { Row }
import server/db { Page, Tx }
import server/http
import server/verbs { Verbs }
import ./access { Participant, Teacher }
import ./accounts { Paging }

pub fn add_routes(edit router: http.Router<Text>) {
  router.query("GET /courses/:course/students", list_students)
  router.change("PUT /courses/:course/students/:student", enroll)
  router.change("DELETE /courses/:course/students/:student", withdraw)
}

// Everyone in an open course is running, and nobody in a closed one.
pub type Standing = running | final | incomplete
pub Standing is Json
pub Standing is Row

pub data Student is Row {
  student_id: Int,
  name: Text,
  section_id: Int,
  standing: Standing = :running,
}

pub Student is Json { skip standing }  // It's shown with their grade.

pub data InSection is http.Query { section_id: Int? = none }

// The students whose scores the caller may see. Each name is looked up by its key, since a join
// might try every pair.
pub fn visible(caller: Participant, filter: InSection = InSection {}) -> sql.Rows<Student> {
  rows: sql.Rows<Student> = """
    select enrollment.student_id, enrollment.section_id,
      (select account.name from {caller.students()} where account.id = enrollment.student_id) as name,
      case when not {caller.is_closed} then 'running'
        when enrollment.is_incomplete then 'incomplete' else 'final' end as standing
    from {caller.enrollments()}
    """

  section_id = filter.section_id else return rows
  rows.where("section_id = {section_id}")
}

// Fails with 404 if the caller may not see that student.
pub fn find(caller: Participant, edit tx: Tx, id: Int) -> Student {
  error.found(tx.one<Student>("select * from {visible(caller)} student where student_id = {id}"))
}

pub fn list_students(
  caller: Participant,
  edit tx: Tx,
  filter: InSection,
  paging: Paging,
) -> Page<Student> {
  tx.page<Student>(visible(caller, filter), "student_id", paging.page())
}

data Placement is Json { section_id: Int }

// A head who's already enrolled has no oversight of the course to lose, and may still be moved.
fn would_shut_out_head(teacher: Teacher, edit tx: Tx, student: Int) -> Bool {
  teacher.lock_head(edit tx) == student
    and tx.one<Int>("select student_id from {teacher.enrollments()} where student_id = {student}")
      is none
}

// A student who's already enrolled moves to that section, and keeps their scores.
fn enroll(teacher: Teacher, edit tx: Tx, student: Int, placement: Placement) {
  rows = teacher.enrollments()
  _ = error.found(tx.one<Int>("select id from {teacher.accounts()} where id = {student}"))
  found = tx.one<Int>("select id from {teacher.sections()} where id = {placement.section_id}")
  section_id = error.check_field("section_id", found, "isn't a section of this course")
  if would_shut_out_head(teacher, edit tx, student) {
    fail error.conflict("That person heads the course's department.", code: "heads_department")
  }

  tx.execute("""
    insert into {rows} (course_id, student_id, section_id)
    values ({teacher.course_id()}, {student}, {section_id})
    on conflict (course_id, student_id) do update set section_id = excluded.section_id
    """)
}

// Their scores are kept, out of sight, in case they're enrolled again.
fn withdraw(teacher: Teacher, edit tx: Tx, student: Int) {
  tx.must_change("delete from {teacher.enrollments()} where student_id = {student}")
}
