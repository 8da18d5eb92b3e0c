// Creating, closing and reopening a course. No caller is given the rows for these writes, since the
// course doesn't exist yet or may be closed, so their statements are here.
part of access

// Whoever creates a course teaches it.
pub fn create_course(
  teacher: AnyTeacher,
  edit tx: Tx,
  department_id: Int,
  title: Str,
  target_grade: Percent,
  rounds_grades: Bool,
  letters: Scale,
) -> Teacher {
  course_id = row.required(tx.execute_one<Int>("""
    insert into {Courses.rows()}
      (department_id, teacher_id, title, target_grade, rounds_grades, letters)
    values ({department_id}, {account_id(teacher.caller)}, {title}, {target_grade},
      {rounds_grades}, {json.AsText(letters)})
    returning id
    """))

  Teacher { participant: admit_to(course_id, account_id(teacher.caller), edit tx) }
}

// package.stet keeps this to the module that checks whether a course is ready.
pub fn Teacher.set_closed(self, edit tx: Tx, incomplete: [Int]) {
  tx.must_change("update {Courses.rows()} set is_closed = true where id = {@course_id()}")

  // This writes only the rows whose flag disagrees with the list, which flipping it puts right.
  // Setting every student's would rewrite up to 5,000 rows, though few of them change.
  tx.execute("""
    update {Enrollments.rows()} set is_incomplete = not is_incomplete
    where course_id = {@course_id()} and is_incomplete <> (student_id = any({incomplete}))
    """)
}

// The list of incomplete students is kept for the next closing.
pub fn Teacher.set_open(self, edit tx: Tx) {
  tx.must_change("update {Courses.rows()} set is_closed = false where id = {@course_id()}")
}

pub fn course_closed() -> error.Error {
  error.conflict("The course is closed.", code: "course_closed")
}
