// Limits for the routes that work out all of a course's grades in one request.
import error
import server/http
import server/slots
import ./batches

// Such a request keeps a connection to the database for seconds. So only a few run at once, and the
// others wait without one. One person's can't take every turn.
const max_running = 4
const longest_wait = 30s

// With a time limit, the CPU limit applies to each batch of students, and not to their total.
pub const options = http.Options { time_limit: 2 * longest_wait, cpu: batches.cpu_limit }

pub fn in_turn<R: Owned>(work: fn() -> R fails error.Error) -> R {
  slots.run_when_free(
    "whole courses",
    () => max_running,
    longest_wait,
    max_per_tenant: max_running - 1,
    work,
  ) else fail error.with_retry_after(error.unavailable(code: "busy"), 10s)
}
