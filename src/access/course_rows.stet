// A course's own row, and its syllabus, sections and people.
part of access

// A closed course gives out no rows to write, but its assistants and its incomplete students'
// scores. This isn't in `admit`, which would also refuse the repeat of a write from before the
// closing.
fn Teacher.check_open(self) {
  if @participant.is_closed { fail course_closed() }
}

// ## Courses

pub type Courses {}

Courses is tables.Shared {
  name = "course"
  fixed = ["department_id", "teacher_id"]
}

pub Courses is row_ids.Table {
  Key = Int
  fn column() -> row_ids.Column { Courses.whole().ids_in("id") }
}

// The courses that the caller has any part in.
pub fn courses_of(caller: SignedIn<Text>) -> sql.Rows<Courses> { courses_with(account_id(caller)) }

fn courses_with(me: Int) -> sql.Rows<Courses> {
  Courses.rows()
    .where_any([
      "teacher_id = {me}",
      "id in (select assistant.course_id from {posts_of(me)})",
      "id in (select enrollment.course_id from {enrollments_of(me)})",
      "department_id in (select department.id from {departments()} where department.head_id = {me})",
    ])
    .read_only()
}

pub fn Participant.course(self) -> sql.Rows<Courses> {
  Courses.rows().where("id = {@course_id}").read_only()
}

pub fn Teacher.course(self) -> sql.Writable<Courses, sql.Everyone> {
  @check_open()
  Courses.rows().restrict_to("id = {@course_id()}")
}

// ## A course's syllabus
// Everyone in the course may read it, and only the teacher may change it.

pub type Categories {}

Categories is tables.Shared {
  name = "category"
  fixed = ["course_id"]
}

pub Categories is row_ids.Table {
  Key = Int
  fn column() -> row_ids.Column { Categories.whole().ids_in("id") }
}

pub fn Participant.categories(self) -> sql.Rows<Categories> {
  Categories.rows().where("course_id = {@course_id}").read_only()
}

pub fn Teacher.categories(self) -> sql.Writable<Categories, sql.Everyone> {
  @check_open()
  Categories.rows().restrict_to("course_id = {@course_id()}")
}

pub type Assignments {}

Assignments is tables.Shared {
  name = "assignment"
  fixed = ["course_id"]
}

pub Assignments is row_ids.Table {
  Key = Int
  fn column() -> row_ids.Column { Assignments.whole().ids_in("id") }
}

pub fn Participant.assignments(self) -> sql.Rows<Assignments> {
  Assignments.rows().where("course_id = {@course_id}").read_only()
}

pub fn Teacher.assignments(self) -> sql.Writable<Assignments, sql.Everyone> {
  @check_open()
  Assignments.rows().restrict_to("course_id = {@course_id()}")
}

// ## Sections and their people

pub type Sections {}

Sections is tables.Shared {
  name = "section"
  fixed = ["course_id"]
}

pub Sections is row_ids.Table {
  Key = Int
  fn column() -> row_ids.Column { Sections.whole().ids_in("id") }
}

pub type Assistants {}
Assistants is tables.Shared { name = "assistant" }

pub fn Participant.sections(self) -> sql.Rows<Sections> {
  Sections.rows().where("course_id = {@course_id}").read_only()
}

pub fn Teacher.sections(self) -> sql.Writable<Sections, sql.Everyone> {
  @check_open()
  Sections.rows().restrict_to("course_id = {@course_id()}")
}

pub fn Participant.assistants(self) -> sql.Rows<Assistants> {
  Assistants.rows().where("course_id = {@course_id}").read_only()
}

pub fn Teacher.assistants(self) -> sql.Writable<Assistants, sql.Everyone> {
  Assistants.rows().restrict_to("course_id = {@course_id()}")
}

fn posts_of(account_id: Int) -> sql.Rows<Assistants> {
  Assistants.rows().where("account_id = {account_id}").read_only()
}

pub type Enrollments {}

Enrollments is tables.Shared {
  name = "enrollment"
  fixed = ["course_id", "student_id"]
}

fn enrollments_of(account_id: Int) -> sql.Rows<Enrollments> {
  Enrollments.rows().where("student_id = {account_id}").read_only()
}

// A student reaches their own, an assistant those in their sections, and the teacher everyone's.
// Heading the department doesn't reach any one student.
pub fn Participant.enrollments(self) -> sql.Rows<Enrollments> {
  all = Enrollments.rows().where("course_id = {@course_id}").read_only()
  if @parts.studies { return all.where("student_id = {@account_id}") }
  if @parts.teaches { return all }
  if not @parts.assists { fail error.forbidden() }
  all.where("(section_id in (select assistant.section_id from {posts_of(@account_id)})) is true")
}

pub fn Participant.students(self) -> sql.Rows<Accounts> {
  Accounts.rows().where("id in (select enrollment.student_id from {@enrollments()})").read_only()
}

pub fn Teacher.enrollments(self) -> sql.Writable<Enrollments, sql.Everyone> {
  @check_open()
  Enrollments.rows().restrict_to("course_id = {@course_id()}")
}
