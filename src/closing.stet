// At the end of a term the teacher closes the course, which makes its grades final.
import error
import json { Json }
import sql { Row }
import server/db { Tx }
import server/http
import server/row
import server/verbs { Verbs }
import ./access { Enrollments, Participant, Teacher }
import ./students { Standing }

pub fn add_routes(edit router: http.Router<Text>) {
  router.query("GET /courses/:course/closing", show_closing)
  router.change("DELETE /courses/:course/closing", reopen)

  // It takes over a minute to record all of the largest course's work as missing.
  router.with(
    http.Options { time_limit: 10m },
    group => group.change("PUT /courses/:course/closing", close),
  )
}

// ## What stands in the way

// An assignment, and how many students have no score on it.
data Gap is Json { assignment_id: Int, students: Int }

data Closing {
  is_closed: Bool,
  incomplete: List<Int>,
  open_categories: List<Int>,
  unreleased: List<Int>,
  gaps: List<Gap>,
}

Closing is Json { gaps as "unmarked" }

fn show_closing(teacher: Teacher, edit tx: Tx) -> Closing {
  caller = teacher.participant
  Closing {
    is_closed: caller.is_closed,
    incomplete: given_more_time(caller, edit tx),
    open_categories: open_categories(caller, edit tx),
    unreleased: unreleased(caller, edit tx),
    gaps: find_gaps(caller, edit tx, caller.enrollments()),
  }
}

// Those whom the last closing listed as incomplete, even if the course has been reopened since.
fn given_more_time(caller: Participant, edit tx: Tx) -> List<Int> {
  tx.all<Int>(
    "select student_id from {caller.enrollments()} where is_incomplete order by student_id"
  )
}

fn open_categories(caller: Participant, edit tx: Tx) -> List<Int> {
  tx.all<Int>("""
    select id from {caller.categories()}
    where more_to_come
      or not exists (select 1 from {caller.assignments()} where assignment.category_id = category.id)
    order by id
    """)
}

fn unreleased(caller: Participant, edit tx: Tx) -> List<Int> {
  tx.all<Int>("select id from {caller.assignments()} where not is_released order by id")
}

data ScoreCount is Row { assignment_id: Int, students: Int }

// The counts are matched up here, since a join might count the scores again for each assignment.
fn find_gaps(caller: Participant, edit tx: Tx, due: sql.Rows<Enrollments>) -> List<Gap> {
  enrolled = row.required(tx.one<Int>("select count(*) from {due}"))
  counts = tx.all<ScoreCount>("""
    select assignment_id, count(*) as students from {caller.scores()}
    where (student_id in (select enrollment.student_id from {due})) is true group by assignment_id
    """)

  scored = Map.of(counts, each => (each.assignment_id, each.students))
  tx.all<Int>("select id from {caller.assignments()} order by id")
    .map(id => Gap { assignment_id: id, students: enrolled - (scored.get(id) else 0) })
    .filter(each => each.students > 0)
}

// ## Closing and reopening

// What may be recorded in place of a score that was never entered.
type Filler = | missing

data Wanted { incomplete: List<Int>?? = none, fill_gaps_with: Filler? = none }
Wanted is Json { fill_gaps_with as "unmarked" }

// Returns none if `incomplete` was left out, and refuses a null. `null_is_none`, which does that
// for a category's settings, would change which fault is named in a body that has two.
fn Wanted.listed(self) -> List<Int>? { error.check_field("incomplete", try @incomplete, "is null") }

// The teacher has the course's lock alone, so any other write to it either has committed already,
// or waits and then finds it closed.
fn close(teacher: Teacher, edit tx: Tx, wanted: Wanted) {
  plan = plan_closing(teacher.participant, edit tx, wanted)
  record_missing(teacher, edit tx, plan)
  teacher.set_closed(edit tx, plan.incomplete)
}

fn reopen(teacher: Teacher, edit tx: Tx) { teacher.set_open(edit tx) }

// ## Whether it may close

// Who gets more time, and the gaps in everyone else's scores, which will be recorded as missing.
data Plan { incomplete: List<Int>, gaps: List<Gap> }

// Makes every check, in the order of their refusals, and writes nothing.
fn plan_closing(caller: Participant, edit tx: Tx, wanted: Wanted) -> Plan {
  listed = wanted.listed()
  incomplete = listed else []
  check_incomplete(caller, edit tx, incomplete)
  check_all_set_and_released(caller, edit tx)
  check_nobody_is_forgotten(caller, edit tx, listed)

  gaps = find_gaps(caller, edit tx, caller.enrollments().where("student_id <> all({incomplete})"))
  if not gaps.is_empty() and wanted.fill_gaps_with is none {
    fail not_ready("Some work has no score.")
  }

  Plan { incomplete, gaps }
}

fn not_ready(why: error.Sentence) -> error.Error { error.conflict(why, code: "not_ready") }

fn check_incomplete(caller: Participant, edit tx: Tx, ids: [Int]) {
  standings = tx.all<Standing>(
    "select standing from {students.visible(caller)} student where student_id = any({ids})"
  )

  if standings.size < Set.of(ids).size {
    fail error.bad_request("An incomplete student isn't enrolled.", code: "not_enrolled")
  }

  if standings.has(:final) { fail access.course_closed() }
}

fn check_all_set_and_released(caller: Participant, edit tx: Tx) {
  if not open_categories(caller, edit tx).is_empty() {
    fail not_ready("A category is empty, or has more to come.")
  }

  if not unreleased(caller, edit tx).is_empty() {
    fail not_ready("An assignment hasn't been released.")
  }
}

// A teacher who reopened the course to correct one grade may have forgotten who was given more
// time. So while any of those students lacks a score, the closing has to say who is still
// incomplete.
fn check_nobody_is_forgotten(caller: Participant, edit tx: Tx, listed: List<Int>?) {
  if caller.is_closed or listed is not none { return }
  if given_more_time(caller, edit tx).is_empty() { return }
  if not find_gaps(caller, edit tx, caller.enrollments().where("is_incomplete")).is_empty() {
    fail not_ready(
      "A student who was given more time has work with no score. Say who is still incomplete."
    )
  }
}

// ## Filling the gaps

// `except` reads the scores once, where `not exists` might read them for each gap.
fn record_missing(teacher: Teacher, edit tx: Tx, plan: Plan) {
  if plan.gaps.is_empty() { return }

  assignment_ids = plan.gaps.map(gap => gap.assignment_id)
  caller = teacher.participant
  tx.execute("""
    insert into {teacher.scores()} (course_id, assignment_id, points_possible, student_id, status)
    select {teacher.course_id()}, gap.id, gap.points_possible, gap.student_id, 'missing'
    from (
      select assignment.id, assignment.points_possible, enrollment.student_id
      from {caller.assignments()} cross join {caller.enrollments()}
      where assignment.id = any({assignment_ids}) and enrollment.student_id <> all({plan.incomplete})
      except
      select score.assignment_id, score.points_possible, score.student_id from {caller.scores()}
      where score.assignment_id = any({assignment_ids})
    ) gap order by gap.id, gap.student_id
    """)
}
