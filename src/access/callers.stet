// The parts that someone can have in a course. A handler takes one of these callers, and only runs
// for someone who's admitted as one.
part of access

// ## Anyone in the course

// One person may have several parts in a course, though the database doesn't let a student teach or
// assist in it.
data Parts is Row { teaches: Bool, assists: Bool, studies: Bool, heads: Bool }

// Someone who has a part in the path's course. Anyone else gets 404, as if it didn't exist.
pub check Participant {
  course_id: Int,
  account_id: Int,
  parts: Parts,
  pub readonly is_closed: Bool,
}

data InCourse { course: Int, request: http.Request }
data Admission is Row { parts: Parts, is_closed: Bool }

fn admit_to(course_id: Int, me: Int, edit tx: Tx) -> Participant {
  Admission { parts, is_closed } = error.found(tx.one<Admission>("""
    select is_closed, teacher_id = {me} as teaches,
      exists (select 1 from {posts_of(me)} where assistant.course_id = course.id) as assists,
      exists (select 1 from {enrollments_of(me)} where enrollment.course_id = course.id) as studies,
      exists (select 1 from {departments()}
        where department.id = course.department_id and department.head_id = {me}) as heads
    from {courses_with(me)} where course.id = {course_id}
    """))

  Participant { course_id, account_id: me, parts, is_closed }
}

pub Participant is verbs.Caller<Text> {
  checks = ["in the course"]
  may_write = false  // It doesn't lock the course.
  fn admit(take by: SignedIn<Text>, given: InCourse, edit tx: Tx) -> Participant {
    admit_to(given.course, account_id(by), edit tx)
  }
}

// ## Its teacher

// The teacher of the path's course.
pub check Teacher { pub readonly participant: Participant }

pub Teacher is verbs.Caller<Text> {
  checks = ["in the course", "teaches it"]
  fn admit(take by: SignedIn<Text>, given: InCourse, edit tx: Tx) -> Teacher {
    given.lock_if_write(account_id(by), edit tx, is_shared: false)
    admit_teacher(given.course, account_id(by), edit tx)
  }
}

fn admit_teacher(course_id: Int, me: Int, edit tx: Tx) -> Teacher {
  participant = admit_to(course_id, me, edit tx)
  if not participant.parts.teaches { fail error.forbidden() }
  Teacher { participant }
}

// The course may have been closed or reopened while they waited.
pub fn Teacher.admit_again(self, edit tx: Tx) -> Teacher {
  admit_teacher(@course_id(), @participant.account_id, edit tx)
}

pub fn Teacher.course_id(self) -> Int { @participant.course_id }

// ## Those who enter scores

// The teacher of the path's course, or one of its assistants.
pub check Grader { pub readonly participant: Participant }

pub Grader is verbs.Caller<Text> {
  checks = ["in the course", "teaches or assists in it"]
  fn admit(take by: SignedIn<Text>, given: InCourse, edit tx: Tx) -> Grader {
    given.lock_if_write(account_id(by), edit tx, is_shared: true)
    participant = admit_to(given.course, account_id(by), edit tx)
    if not participant.is_grader() { fail error.forbidden() }
    Grader { participant }
  }
}

fn Participant.is_grader(self) -> Bool { @parts.teaches or @parts.assists }

pub fn Grader.course_id(self) -> Int { @participant.course_id }

// ## Those who compare sections

// The teacher of the path's course, or its department's head. A head who's enrolled in the course
// is only a student there.
pub check Reviewer { pub readonly participant: Participant }

pub Reviewer is verbs.Caller<Text> {
  checks = ["in the course", "teaches it or heads its department", "doesn't study it"]
  may_write = false  // It doesn't lock the course.
  fn admit(take by: SignedIn<Text>, given: InCourse, edit tx: Tx) -> Reviewer {
    admit_reviewer(given.course, account_id(by), edit tx)
  }
}

fn admit_reviewer(course_id: Int, me: Int, edit tx: Tx) -> Reviewer {
  participant = admit_to(course_id, me, edit tx)
  parts = participant.parts
  if parts.studies or not (parts.teaches or parts.heads) { fail error.forbidden() }
  Reviewer { participant }
}

// Someone who has had to wait may have lost their part meanwhile.
pub fn Reviewer.admit_again(self, edit tx: Tx) -> Reviewer {
  admit_reviewer(@participant.course_id, @participant.account_id, edit tx)
}
