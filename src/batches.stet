// A large course's scores are read in batches of students, so that they're never all in memory, and
// other requests get their turns in between.
import sql
import server/db { Tx }
import ./access { Scores }
import ./grading/report { Marks }
import ./scores

// The longest page of grades has this many too.
const students_per_batch = 100

// That many students' grades take up to 0.2 s in the largest course, which is too near the usual
// limit of 250 ms.
pub const cpu_limit = 2s

// Calls `visit` with each batch, and with its students' marks in the same order. It's inline so
// that the prover knows, inside `visit`, that the two lists are of one size.
pub inline fn for_each<Student>(
  students: [Student],
  id_of: fn(Student) -> Int,
  rows: sql.Rows<Scores>,
  edit tx: Tx,
  visit: fn([Student], [Marks]),
) {
  for batch in students.chunks(students_per_batch) {
    visit(batch, scores.marks_of(batch.map(student => id_of(student)), rows, edit tx))
  }
}
