// Who is calling, and which rows they may reach. A statement takes each table from one of these
// functions, so a handler can't forget the rule.
//
// Postgres takes a course that's newer than its statistics for a tiny one, and may then join its
// rows by trying every pair. So where both sides can be large, a rule says `(x in (…)) is true`.
// That's never made into a join: the subquery is read once, into a hash table.

import error
import json { Json }
import keys
import sql { Row }
import server/auth
import server/db { Tx }
import server/http { MaybeStaff, SignedIn, Staff }
import server/row
import server/row_ids
import server/tables
import server/verbs
import ./grading/marks { Percent }
import ./grading/report { View }
import ./grading/scale { Scale }

// ## Callers

// An account's role, in order of rank, since the library knows a role by its number. Students,
// assistants and department heads need only be members, as those are roles in a course.
pub type Role = member | teacher | admin
pub Role is Json
pub Role is Row

// A teacher or an admin, whether or not they have a course.
pub type AnyTeacher = verbs.HasRole<Text, 1>
expect Int(Role.teacher) == 1

// The first migration adds this account.
const admin_id: Str = "1"

data TokenOwner is Row { id: Int, role: Role }

// The admin's token is a setting. Every other is stored, as its hash.
pub fn sign_in(request: http.SignInRequest, admin_token: keys.Key) -> auth.SignIn<Text> {
  proof = auth.verify_key("ADMIN_TOKEN", request.bearer(), admin_token) catch e {
    return auth.key_unavailable(e)
  }

  if proof is not none {
    return auth.by_proof_lookup(proof, _ => :found(copy admin_id, Int(Role.admin)))
  }

  auth.by_hash(request.bearer(), hash => {
    owner = Accounts.whole().find_by_token<TokenOwner>("token_hash", hash) else return :unknown
    :found("{owner.id}", Int(owner.role))
  })
}

pub fn account_id(caller: SignedIn<Text>) -> Int {
  caller.id.to_int() else panic("sign_in gives each caller their account's id")
}

// ## Accounts and departments
// Several parties see each table's rows, so these functions are the rules for who reaches which.

pub type Accounts {}
Accounts is tables.Shared { name = "account" }

pub type Departments {}
Departments is tables.Shared { name = "department" }

// This allows an `Id<Departments>`. A change that replies with a row's text needs one, so that the
// reply isn't repeated after the row has been deleted.
pub Departments is row_ids.Table {
  Key = Int
  fn column() -> row_ids.Column { Departments.whole().ids_in("id") }
}

pub fn accounts_for_admin(_: Staff<Text>) -> sql.Writable<Accounts, sql.Everyone> {
  Accounts.rows()
}

// Teachers look people up in order to enroll them.
pub fn accounts_for_teacher(_: AnyTeacher) -> sql.Rows<Accounts> { Accounts.rows().read_only() }

pub fn own_account(caller: SignedIn<Text>) -> sql.Rows<Accounts> {
  Accounts.rows().where("id = {account_id(caller)}").read_only()
}

pub fn departments() -> sql.Rows<Departments> { Departments.rows().read_only() }

pub fn departments_for_admin(_: Staff<Text>) -> sql.Writable<Departments, sql.Everyone> {
  Departments.rows()
}

// ## Courses

pub type Courses {}

Courses is tables.Shared {
  name = "course"
  fixed = ["department_id", "teacher_id"]
}

pub Courses is row_ids.Table {
  Key = Int
  fn column() -> row_ids.Column { Courses.whole().ids_in("id") }
}

// The courses that the caller has any part in.
pub fn courses_of(caller: SignedIn<Text>) -> sql.Rows<Courses> { courses_with(account_id(caller)) }

fn courses_with(me: Int) -> sql.Rows<Courses> {
  Courses.rows()
    .where_any([
      "teacher_id = {me}",
      "id in (select assistant.course_id from {posts_of(me)})",
      "id in (select enrollment.course_id from {enrollments_of(me)})",
      "department_id in (select department.id from {departments()} where department.head_id = {me})",
    ])
    .read_only()
}

// One person may have several parts in a course, though the database doesn't let a student teach or
// assist in it.
data Parts is Row { teaches: Bool, assists: Bool, studies: Bool, heads: Bool }

// Someone who has a part in the path's course. Anyone else gets 404, as if it didn't exist.
pub check Participant {
  course_id: Int,
  account_id: Int,
  parts: Parts,
  pub readonly is_closed: Bool,
}

data InCourse { course: Int, request: http.Request }
data Admission is Row { parts: Parts, is_closed: Bool }

fn admit_to(course_id: Int, me: Int, edit tx: Tx) -> Participant {
  Admission { parts, is_closed } = error.found(tx.one<Admission>("""
    select is_closed, teacher_id = {me} as teaches,
      exists (select 1 from {posts_of(me)} where assistant.course_id = course.id) as assists,
      exists (select 1 from {enrollments_of(me)} where enrollment.course_id = course.id) as studies,
      exists (select 1 from {departments()}
        where department.id = course.department_id and department.head_id = {me}) as heads
    from {courses_with(me)} where course.id = {course_id}
    """))

  Participant { course_id, account_id: me, parts, is_closed }
}

// A write locks its course before it reads anything, and until it commits. Graders share the lock,
// and the teacher's other writes have it alone. Unlike a row's lock, it's granted in order, so busy
// graders can't keep a closing waiting.
fn InCourse.lock_if_write(self, me: Int, edit tx: Tx, is_shared: Bool) {
  if not @request.may_write() { return }

  _ = error.found(tx.one<Text>("""
    select case when {is_shared} or teacher_id <> {me}
      then pg_advisory_xact_lock_shared(key)::text else pg_advisory_xact_lock(key)::text end
    from {courses_with(me)},
      lateral (select hashtextextended(current_schema() || ' course', course.id) as key) lock
    where course.id = {@course}
    """))
}

pub Participant is verbs.Caller<Text> {
  checks = ["in the course"]
  may_write = false  // It doesn't lock the course.
  fn admit(take by: SignedIn<Text>, given: InCourse, edit tx: Tx) -> Participant {
    admit_to(given.course, account_id(by), edit tx)
  }
}

pub fn Participant.course(self) -> sql.Rows<Courses> {
  Courses.rows().where("id = {@course_id}").read_only()
}

// The teacher of the path's course.
pub check Teacher { pub readonly participant: Participant }

pub Teacher is verbs.Caller<Text> {
  checks = ["in the course", "teaches it"]
  fn admit(take by: SignedIn<Text>, given: InCourse, edit tx: Tx) -> Teacher {
    given.lock_if_write(account_id(by), edit tx, is_shared: false)
    admit_teacher(given.course, account_id(by), edit tx)
  }
}

fn admit_teacher(course_id: Int, me: Int, edit tx: Tx) -> Teacher {
  participant = admit_to(course_id, me, edit tx)
  if not participant.parts.teaches { fail error.forbidden() }
  Teacher { participant }
}

// The course may have been closed or reopened while they waited.
pub fn Teacher.admit_again(self, edit tx: Tx) -> Teacher {
  admit_teacher(@course_id(), @participant.account_id, edit tx)
}

pub fn Teacher.course_id(self) -> Int { @participant.course_id }

// A closed course gives out no rows to write, but its assistants and its incomplete students'
// scores. This isn't in `admit`, which would also refuse the repeat of a write from before the
// closing.
fn Teacher.check_open(self) {
  if @participant.is_closed { fail course_closed() }
}

pub fn Teacher.course(self) -> sql.Writable<Courses, sql.Everyone> {
  @check_open()
  Courses.rows().restrict_to("id = {@course_id()}")
}

// Whoever creates a course teaches it.
pub fn create_course(
  teacher: AnyTeacher,
  edit tx: Tx,
  department_id: Int,
  title: Str,
  target_grade: Percent,
  rounds_grades: Bool,
  letters: Scale,
) -> Teacher {
  course_id = row.required(tx.execute_one<Int>("""
    insert into {Courses.rows()}
      (department_id, teacher_id, title, target_grade, rounds_grades, letters)
    values ({department_id}, {account_id(teacher.caller)}, {title}, {target_grade},
      {rounds_grades}, {json.AsText(letters)})
    returning id
    """))

  Teacher { participant: admit_to(course_id, account_id(teacher.caller), edit tx) }
}

// ## A course's syllabus
// Everyone in the course may read it, and only the teacher may change it.

pub type Categories {}

Categories is tables.Shared {
  name = "category"
  fixed = ["course_id"]
}

pub Categories is row_ids.Table {
  Key = Int
  fn column() -> row_ids.Column { Categories.whole().ids_in("id") }
}

pub fn Participant.categories(self) -> sql.Rows<Categories> {
  Categories.rows().where("course_id = {@course_id}").read_only()
}

pub fn Teacher.categories(self) -> sql.Writable<Categories, sql.Everyone> {
  @check_open()
  Categories.rows().restrict_to("course_id = {@course_id()}")
}

pub type Assignments {}

Assignments is tables.Shared {
  name = "assignment"
  fixed = ["course_id"]
}

pub Assignments is row_ids.Table {
  Key = Int
  fn column() -> row_ids.Column { Assignments.whole().ids_in("id") }
}

pub fn Participant.assignments(self) -> sql.Rows<Assignments> {
  Assignments.rows().where("course_id = {@course_id}").read_only()
}

pub fn Teacher.assignments(self) -> sql.Writable<Assignments, sql.Everyone> {
  @check_open()
  Assignments.rows().restrict_to("course_id = {@course_id()}")
}

// ## Sections and their people

pub type Sections {}

Sections is tables.Shared {
  name = "section"
  fixed = ["course_id"]
}

pub Sections is row_ids.Table {
  Key = Int
  fn column() -> row_ids.Column { Sections.whole().ids_in("id") }
}

pub type Assistants {}
Assistants is tables.Shared { name = "assistant" }

pub fn Teacher.accounts(self) -> sql.Rows<Accounts> { Accounts.rows().read_only() }

pub fn Participant.sections(self) -> sql.Rows<Sections> {
  Sections.rows().where("course_id = {@course_id}").read_only()
}

pub fn Teacher.sections(self) -> sql.Writable<Sections, sql.Everyone> {
  @check_open()
  Sections.rows().restrict_to("course_id = {@course_id()}")
}

pub fn Participant.assistants(self) -> sql.Rows<Assistants> {
  Assistants.rows().where("course_id = {@course_id}").read_only()
}

pub fn Teacher.assistants(self) -> sql.Writable<Assistants, sql.Everyone> {
  Assistants.rows().restrict_to("course_id = {@course_id()}")
}

fn posts_of(account_id: Int) -> sql.Rows<Assistants> {
  Assistants.rows().where("account_id = {account_id}").read_only()
}

pub type Enrollments {}

Enrollments is tables.Shared {
  name = "enrollment"
  fixed = ["course_id", "student_id"]
}

fn enrollments_of(account_id: Int) -> sql.Rows<Enrollments> {
  Enrollments.rows().where("student_id = {account_id}").read_only()
}

// A student reaches their own, an assistant those in their sections, and the teacher everyone's.
// Heading the department doesn't reach any one student.
pub fn Participant.enrollments(self) -> sql.Rows<Enrollments> {
  all = Enrollments.rows().where("course_id = {@course_id}").read_only()
  if @parts.studies { return all.where("student_id = {@account_id}") }
  if @parts.teaches { return all }
  if not @parts.assists { fail error.forbidden() }
  all.where("(section_id in (select assistant.section_id from {posts_of(@account_id)})) is true")
}

// The admin can't name another head of the course's department until the transaction ends.
pub fn Teacher.lock_head(self, edit tx: Tx) -> Int? {
  row.required(tx.one<Int?>("""
    select head_id from {Departments.rows()}
    where id = (select course.department_id from {Courses.rows()} where course.id = {@course_id()})
    for share
    """))
}

pub fn Participant.students(self) -> sql.Rows<Accounts> {
  Accounts.rows().where("id in (select enrollment.student_id from {@enrollments()})").read_only()
}

pub fn Teacher.enrollments(self) -> sql.Writable<Enrollments, sql.Everyone> {
  @check_open()
  Enrollments.rows().restrict_to("course_id = {@course_id()}")
}

// ## Scores

pub type Scores {}

Scores is tables.Shared {
  name = "score"
  fixed = ["course_id", "assignment_id", "student_id"]
}

// The teacher of the path's course, or one of its assistants.
pub check Grader { pub readonly participant: Participant }

pub Grader is verbs.Caller<Text> {
  checks = ["in the course", "teaches or assists in it"]
  fn admit(take by: SignedIn<Text>, given: InCourse, edit tx: Tx) -> Grader {
    given.lock_if_write(account_id(by), edit tx, is_shared: true)
    participant = admit_to(given.course, account_id(by), edit tx)
    if not participant.is_grader() { fail error.forbidden() }
    Grader { participant }
  }
}

fn Participant.is_grader(self) -> Bool { @parts.teaches or @parts.assists }

pub fn Grader.course_id(self) -> Int { @participant.course_id }

fn Participant.of_their_students(self) -> sql.Where<Scores> {
  "student_id in (select enrollment.student_id from {@enrollments()})"
}

fn Participant.changeable_scores(self) -> sql.Writable<Scores, sql.Everyone> {
  rows = Scores.rows().restrict_to("course_id = {@course_id} and {@of_their_students()}")
  if not @is_closed { return rows }
  rows.restrict_to(
    "student_id in (select enrollment.student_id from {@enrollments()} where enrollment.is_incomplete)"
  )
}

pub fn Grader.scores(self) -> sql.Writable<Scores, sql.Everyone> {
  @participant.changeable_scores()
}

pub fn Teacher.scores(self) -> sql.Writable<Scores, sql.Everyone> {
  @participant.changeable_scores()
}

// A student can't reach an unreleased score, so no route can show them one or compute from it.
pub fn Participant.scores(self) -> sql.Rows<Scores> {
  rows =
    Scores.rows().where("course_id = {@course_id} and ({@of_their_students()}) is true").read_only()
  if @is_grader() { return rows }
  @only_released(rows)
}

fn Participant.only_released(self, take rows: sql.Rows<Scores>) -> sql.Rows<Scores> {
  rows.where(
    "(assignment_id in (select assignment.id from {@assignments()} where assignment.is_released)) is true"
  )
}

// The rows above would give a student only released scores anyway, but mustn't be called all.
pub fn Participant.check_view(self, view: View) {
  claim succeeds == (view is :released or @parts.teaches or @parts.assists)

  if view is :all and not @is_grader() { fail error.forbidden() }
}

// ## Closing a course

// package.stet keeps this to the module that checks whether a course is ready.
pub fn Teacher.set_closed(self, edit tx: Tx, incomplete: [Int]) {
  tx.must_change("update {Courses.rows()} set is_closed = true where id = {@course_id()}")
  tx.execute("""
    update {Enrollments.rows()} set is_incomplete = not is_incomplete
    where course_id = {@course_id()} and is_incomplete <> (student_id = any({incomplete}))
    """)
}

// The list of incomplete students is kept for the next closing.
pub fn Teacher.set_open(self, edit tx: Tx) {
  tx.must_change("update {Courses.rows()} set is_closed = false where id = {@course_id()}")
}

pub fn course_closed() -> error.Error {
  error.conflict("The course is closed.", code: "course_closed")
}

// ## Comparing sections

// The teacher of the path's course, or its department's head. A head who's enrolled in the course
// is only a student there.
pub check Reviewer { pub readonly participant: Participant }

pub Reviewer is verbs.Caller<Text> {
  checks = ["in the course", "teaches it or heads its department", "doesn't study it"]
  may_write = false  // It doesn't lock the course.
  fn admit(take by: SignedIn<Text>, given: InCourse, edit tx: Tx) -> Reviewer {
    admit_reviewer(given.course, account_id(by), edit tx)
  }
}

fn admit_reviewer(course_id: Int, me: Int, edit tx: Tx) -> Reviewer {
  participant = admit_to(course_id, me, edit tx)
  parts = participant.parts
  if parts.studies or not (parts.teaches or parts.heads) { fail error.forbidden() }
  Reviewer { participant }
}

// Someone who has had to wait may have lost their part meanwhile.
pub fn Reviewer.admit_again(self, edit tx: Tx) -> Reviewer {
  admit_reviewer(@participant.course_id, @participant.account_id, edit tx)
}

// These two reach every student, so package.stet keeps them to the module that sums grades up.
pub fn Reviewer.enrollments(self) -> sql.Rows<Enrollments> {
  Enrollments.rows().where("course_id = {@participant.course_id}").read_only()
}

pub fn Reviewer.scores(self, view: View) -> sql.Rows<Scores> {
  claim succeeds == (view is :released or @participant.parts.teaches)

  rows = Scores.rows().where("course_id = {@participant.course_id}").read_only()
  if view is :released { return @participant.only_released(rows) }
  if not @participant.parts.teaches { fail error.forbidden() }
  rows
}
