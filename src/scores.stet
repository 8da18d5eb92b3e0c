// Assistants enter scores for their own sections, and the teacher for any.
import error
import json { Json }
import sql { Row }
import server/db { Page, Tx }
import server/http
import server/verbs { Verbs }
import ./access { Grader, Participant, Scores }
import ./accounts { Paging }
import ./grading/marks { DaysLate, Late, Mark, OnTime, Points, PointsPossible }
import ./grading/report { Marks }
import ./students { InSection, Student }

pub fn add_routes(edit router: http.Router<Text>) {
  router.query("GET /courses/:course/assignments/:assignment/scores", list_scores)
  router.change("PUT /courses/:course/assignments/:assignment/scores/:student", enter_score)
  router.change("DELETE /courses/:course/assignments/:assignment/scores/:student", remove_score)
}

// ## A mark in the database

type Status = graded | late | missing | excused
Status is Row

data Columns is Row { status: Status, points: Points? = none, days_late: DaysLate? = none }

fn columns_of(mark: Mark) -> Columns {
  claim result.mark() == mark

  match mark {
    :graded(work) => Columns { status: :graded, points: work.points }
    :late(work) => Columns { status: :late, points: work.points, days_late: work.days_late }
    :missing => Columns { status: :missing }
    :excused => Columns { status: :excused }
  }
}

fn Columns.mark(self) -> Mark {
  match (@status, @points, @days_late) {
    (:graded, some(points), none) => :graded(OnTime { points })
    (:late, some(points), some(days_late)) => :late(Late { points, days_late })
    (:missing, none, none) => :missing
    (:excused, none, none) => :excused
    else => panic("the table's constraints tie the columns to the status")
  }
}

data Stored is Row { student_id: Int, assignment_id: Int, columns: Columns }

// Without the range, Postgres may read all of a course's scores for each batch of its students.
fn of_students(rows: sql.Rows<Scores>, ids: [Int]) -> sql.Rows<Scores> {
  rows.where("student_id = any({ids}) and student_id between {ids.min()} and {ids.max()}")
}

// Returns each of those students' marks, in the same order.
pub fn marks_of(student_ids: [Int], rows: sql.Rows<Scores>, edit tx: Tx) -> List<Marks> {
  claim if succeeds { result.size == student_ids.size }

  var found = Map<Int, Map<Int, Mark>>()
  for score in tx.all<Stored>("select * from {of_students(rows, student_ids)}") {
    found.get_or_insert(score.student_id, Map())[score.assignment_id] = score.columns.mark()
  }

  student_ids.map(id => Marks(found.swap_remove(id) else Map()))
}

// ## Routes

data Entry { student_id: Int, name: Text, section_id: Int, score: Mark? }
Entry is Json { writes_null = true }

fn points_possible(caller: Participant, edit tx: Tx, assignment: Int) -> PointsPossible {
  error.found(
    tx.one<PointsPossible>(
      "select points_possible from {caller.assignments()} where id = {assignment}"
    )
  )
}

// Lists the students who have no score too, since they're the ones who are left to grade.
fn list_scores(
  grader: Grader,
  edit tx: Tx,
  assignment: Int,
  filter: InSection,
  paging: Paging,
) -> Page<Entry> {
  caller = grader.participant
  _ = points_possible(caller, edit tx, assignment)
  page = students.list_students(caller, edit tx, filter, paging)
  ids = page.items.map(student => student.student_id)
  stored = tx.all<Stored>(
    "select * from {of_students(caller.scores(), ids)} where assignment_id = {assignment}"
  )

  by_student = Map.of(stored, score => (score.student_id, score.columns.mark()))
  items = page.items.map(student => Entry {
    student_id: student.student_id,
    name: student.name,
    section_id: student.section_id,
    score: by_student.get(student.student_id),
  })

  Page { items, next: page.next }
}

fn check_not_final(grader: Grader, edit tx: Tx, student: Int) {
  if students.find(grader.participant, edit tx, student).standing is :final {
    fail access.course_closed()
  }
}

fn enter_score(grader: Grader, edit tx: Tx, assignment: Int, student: Int, mark: Mark) {
  possible = points_possible(grader.participant, edit tx, assignment)
  check_not_final(grader, edit tx, student)
  if not mark.is_within(possible) {
    fail error.bad_request("That's more than the points possible.", code: "too_many_points")
  }

  Columns { status, points, days_late } = columns_of(mark)
  added = tx.execute_and_count("""
    insert into {grader.scores()}
      (course_id, assignment_id, points_possible, student_id, status, points, days_late)
    values ({grader.course_id()}, {assignment}, {possible}, {student}, {status}, {points}, {days_late})
    on conflict (assignment_id, student_id) do nothing
    """)

  // If another grader removes the score just now, it's as if they had done so after this update.
  if added == 0 {
    tx.execute("""
      update {grader.scores()} set status = {status}, points = {points}, days_late = {days_late}
      where assignment_id = {assignment} and student_id = {student}
      """)
  }
}

fn remove_score(grader: Grader, edit tx: Tx, assignment: Int, student: Int) {
  _ = points_possible(grader.participant, edit tx, assignment)
  check_not_final(grader, edit tx, student)
  tx.must_change(
    "delete from {grader.scores()} where assignment_id = {assignment} and student_id = {student}"
  )
}
