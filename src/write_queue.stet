// A write that waits for its course's lock keeps a connection to the database, and a closing can
// hold that lock for a minute. So only a few of a course's writes run at once, and the others wait
// here.
import error
import server/http
import server/slots

const max_running = 6
const longest_wait = 30s

pub data ByCourse { max_body: Size }

// Requests are refused in the usual order.
pub ByCourse is http.Order<Text> {
  fn answer(self, edit arrived: http.Arrived<Text>, steps: http.OrderSteps<Text>) -> http.Response {
    arrived.require_path()
    route = arrived.require_route()
    if not route.writes { return arrived.run(steps, route) }
    id = course_in(arrived.values(route)) else return arrived.run(steps, route)

    // The body comes first, or anyone could keep a course's turns by sending theirs slowly.
    arrived.require_caller()
    arrived.read_body(steps, @max_body) catch error.Error { status: 413, .. } {
      return arrived.run(steps, route)  // It has other refusals to try first.
    }

    slots.run_when_free(
      "writes to {id}",
      () => max_running,
      longest_wait,
      () => arrived.run(steps, route),
    ) else fail error.with_retry_after(error.unavailable(code: "busy"), 10s)
  }
}

fn course_in(path_values: [(Str, Str)]) -> Int? {
  (_, id) = try path_values.first_where(((name, _)) => name == "course")
  id.to_int()
}
