// Some requests keep a connection to the database for a long time. So only a few of a kind run at
// once, and the others wait here for a turn, without one.
import error
import server/slots

pub const longest_wait = 30s

// Runs `work` once there's room in that queue, or fails with 503 if that takes too long.
pub fn run_in_turn<R: Owned>(
  queue: Str,
  max_running: Int,
  max_per_person: Int? = none,
  work: fn() -> R fails error.Error,
) -> R {
  slots.run_when_free(queue, () => max_running, longest_wait, max_per_tenant: max_per_person, work)
    else fail error.with_retry_after(error.unavailable(code: "busy"), 10s)
}
