// Limits for the routes that work out all of a course's grades in one request, which takes seconds.
import error
import server/http
import ./batches
import ./turns

const max_running = 4

// With a time limit, the CPU limit applies to each batch of students, and not to their total.
pub const options = http.Options { time_limit: 2 * turns.longest_wait, cpu: batches.cpu_limit }

// One person's requests can't take every turn.
pub fn in_turn<R: Owned>(work: fn() -> R fails error.Error) -> R {
  turns.run_in_turn("whole courses", max_running, max_per_person: max_running - 1, work)
}
