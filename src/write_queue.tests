// test/courses_apart.py has the writes that wait in the queue.
import keys
import server/scenarios
import ./essay_class { essay_class }
import ./school { add_person, with_server, with_token }

with scenarios
with keys.Keys, KeyChecks = school.test_keys()

test "only someone who may make a write is told that its body is too large" {
  with_server(() => {
    class = essay_class()
    (path, tess) = (class.course.path, class.course.tess.client)
    body = `{"title":"New"}` + " ".repeat(300_000)
    callers = [tess, class.ann.client, add_person("Dan").client, with_token("nobody", "unknown")]
    expect callers.map(caller => caller.patch(path, body).status()) == [413, 403, 404, 401]
    expect tess.get(path).text_at("title") == "Algebra"
  })
}
