// A write that waits for its course's lock keeps a connection to the database, and a closing can
// hold that lock for a minute. So only a few of a course's writes run at once, and the others wait
// for a turn.
import error
import server/http
import ./turns

const max_running = 6

pub data ByCourse { max_body: Size }

// Requests are refused in the usual order.
pub ByCourse is http.Order<Text> {
  fn answer(self, edit arrived: http.Arrived<Text>, steps: http.OrderSteps<Text>) -> http.Response {
    arrived.require_path()
    route = arrived.require_route()
    if not route.writes { return arrived.run(steps, route) }
    id = course_in(arrived.values(route)) else return arrived.run(steps, route)

    // The body comes first, or anyone could keep a course's turns by sending theirs slowly.
    arrived.require_caller()
    arrived.read_body(steps, @max_body) catch error.Error { status: 413, .. } {
      // Someone who may not make this write has to get 403 or 404, and not 413, and only the route
      // can tell. So it's run now, and gives the 413 itself when it comes to read the body. Taking
      // a turn would only delay the refusal. A route that reads no body goes ahead without one.
      return arrived.run(steps, route)
    }

    turns.run_in_turn("writes to {id}", max_running, () => arrived.run(steps, route))
  }
}

fn course_in(path_values: [(Str, Str)]) -> Int? {
  (_, id) = try path_values.first_where(((name, _)) => name == "course")
  id.to_int()
}
