// Transactions are at read committed, so these locks keep what a write has checked true until it
// commits.
part of access

// A write locks its course before it reads anything, and until it commits. Graders share the lock,
// and the teacher's other writes have it alone. Unlike a row's lock, it's granted in order, so busy
// graders can't keep a closing waiting.
//
// This runs before the caller's part is checked. Someone other than the teacher who tries one of
// the teacher's routes is about to get 403, so `teacher_id <> {me}` only lets them share the lock.
// Otherwise any student could hold up the graders, by sending writes that will be refused.
fn InCourse.lock_if_write(self, me: Int, edit tx: Tx, is_shared: Bool) {
  if not @request.may_write() { return }

  _ = error.found(tx.one<Text>("""
    select case when {is_shared} or teacher_id <> {me}
      then pg_advisory_xact_lock_shared(key)::text else pg_advisory_xact_lock(key)::text end
    from {courses_with(me)},
      lateral (select hashtextextended(current_schema() || ' course', course.id) as key) lock
    where course.id = {@course}
    """))
}

// The admin can't name another head of the course's department until the transaction ends.
pub fn Teacher.lock_head(self, edit tx: Tx) -> Int? {
  row.required(tx.one<Int?>("""
    select head_id from {Departments.rows()}
    where id = (select course.department_id from {Courses.rows()} where course.id = {@course_id()})
    for share
    """))
}
