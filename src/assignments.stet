// A course's assignments, and the release of their scores.
import error
import json { Json }
import sql { Row }
import server/db { Tx }
import server/http { Created }
import server/row
import server/row_ids { Id }
import server/verbs { Verbs }
import ./access { Assignments, Participant, Teacher }
import ./accounts { Name }
import ./grading/marks { PointsPossible }

pub fn add_routes(edit router: http.Router<Text>) {
  router.query("GET /courses/:course/assignments", list_assignments)
  router.change("POST /courses/:course/assignments", add_assignment)
  router.change("PATCH /courses/:course/assignments/:assignment", change_assignment)
  router.change("DELETE /courses/:course/assignments/:assignment", remove_assignment)
  router.change("PUT /courses/:course/assignments/:assignment/release", release)
  router.change("DELETE /courses/:course/assignments/:assignment/release", withhold)
}

pub data Stored is Json, Row {
  id: Id<Assignments>,
  category_id: Int,
  title: Text,
  points_possible: PointsPossible,
  is_final: Bool,
  is_released: Bool,
}

pub data Listed is Json { assignments: List<Stored> }

pub fn list_assignments(caller: Participant, edit tx: Tx) -> Listed {
  Listed { assignments: tx.all<Stored>("select * from {caller.assignments()} order by id") }
}

data Details is Json, Row {
  category_id: Int,
  title: Name,
  points_possible: PointsPossible,
  is_final: Bool = false,
}

// `id` is none for an assignment that's being added.
fn check_details(teacher: Teacher, edit tx: Tx, details: Details, id: Int?) {
  found = tx.one<Int>("select id from {teacher.categories()} where id = {details.category_id}")
  _ = error.check_field("category_id", found, "isn't a category of this course")
  if not details.is_final { return }

  current_final = tx.one<Int>("select id from {teacher.assignments()} where is_final")
  if current_final is not none and current_final != id {
    fail error.conflict("The course already has a final exam.", code: "has_final")
  }
}

fn add_assignment(teacher: Teacher, edit tx: Tx, new: Details) -> Created<Stored> {
  check_details(teacher, edit tx, new, none)
  Created(row.required(tx.execute_one<Stored>("""
    insert into {teacher.assignments()} (course_id, category_id, title, points_possible, is_final)
    values ({teacher.course_id()}, {new.category_id}, {new.title}, {new.points_possible},
      {new.is_final})
    returning *
    """)))
}

fn change_assignment(
  teacher: Teacher,
  edit tx: Tx,
  assignment: Int,
  patch: http.Patch<Details>,
) -> Stored {
  rows = teacher.assignments()
  current = error.found(tx.one<Details>("select * from {rows} where id = {assignment}"))
  new = patch.applied_to(current)
  check_details(teacher, edit tx, new, assignment)
  row.required(tx.execute_one<Stored>("""
    update {rows} set category_id = {new.category_id}, title = {new.title},
      points_possible = {new.points_possible}, is_final = {new.is_final}
    where id = {assignment} returning *
    """)) catch e {
    if e.cause != :constraint("within_possible") { fail e }
    fail error.conflict("A score is more than that many points.", code: "too_few_points")
  }
}

fn remove_assignment(teacher: Teacher, edit tx: Tx, assignment: Int) {
  rows = teacher.assignments()
  scored = teacher.participant.scores().where("assignment_id = {assignment}")
  if tx.one<Int>("select student_id from {scored} limit 1") is not none {
    fail error.conflict("That assignment has scores.", code: "has_scores")
  }

  tx.must_change("delete from {rows} where id = {assignment}")
}

fn release(teacher: Teacher, edit tx: Tx, assignment: Int) {
  tx.must_change("update {teacher.assignments()} set is_released = true where id = {assignment}")
}

fn withhold(teacher: Teacher, edit tx: Tx, assignment: Int) {
  tx.must_change("update {teacher.assignments()} set is_released = false where id = {assignment}")
}
