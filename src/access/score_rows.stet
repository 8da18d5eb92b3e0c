// The scores that each caller may read or change.
part of access

pub type Scores {}

Scores is tables.Shared {
  name = "score"
  fixed = ["course_id", "assignment_id", "student_id"]
}

fn Participant.of_their_students(self) -> sql.Where<Scores> {
  "student_id in (select enrollment.student_id from {@enrollments()})"
}

// This leaves out the `is true` that the top of access.stet calls for. A statement that changes or
// removes a score names its student, so a join looks up one enrollment, where `is true` would read
// all of the course's. To read many scores, use `Participant.scores`.
fn Participant.changeable_scores(self) -> sql.Writable<Scores, sql.Everyone> {
  rows = Scores.rows().restrict_to("course_id = {@course_id} and {@of_their_students()}")
  if not @is_closed { return rows }
  rows.restrict_to(
    "student_id in (select enrollment.student_id from {@enrollments()} where enrollment.is_incomplete)"
  )
}

pub fn Grader.scores(self) -> sql.Writable<Scores, sql.Everyone> {
  @participant.changeable_scores()
}

pub fn Teacher.scores(self) -> sql.Writable<Scores, sql.Everyone> {
  @participant.changeable_scores()
}

// A student can't reach an unreleased score, so no route can show them one or compute from it.
pub fn Participant.scores(self) -> sql.Rows<Scores> {
  rows =
    Scores.rows().where("course_id = {@course_id} and ({@of_their_students()}) is true").read_only()
  if @is_grader() { return rows }
  @only_released(rows)
}

fn Participant.only_released(self, take rows: sql.Rows<Scores>) -> sql.Rows<Scores> {
  rows.where(
    "(assignment_id in (select assignment.id from {@assignments()} where assignment.is_released)) is true"
  )
}

// The rows above would give a student only released scores anyway, but mustn't be called all.
pub fn Participant.check_view(self, view: View) {
  claim succeeds == (view is :released or @parts.teaches or @parts.assists)

  if view is :all and not @is_grader() { fail error.forbidden() }
}

// ## Comparing sections

// These two reach every student, so package.stet keeps them to the module that sums grades up.
pub fn Reviewer.enrollments(self) -> sql.Rows<Enrollments> {
  Enrollments.rows().where("course_id = {@participant.course_id}").read_only()
}

pub fn Reviewer.scores(self, view: View) -> sql.Rows<Scores> {
  claim succeeds == (view is :released or @participant.parts.teaches)

  rows = Scores.rows().where("course_id = {@participant.course_id}").read_only()
  if view is :released { return @participant.only_released(rows) }
  if not @participant.parts.teaches { fail error.forbidden() }
  rows
}
