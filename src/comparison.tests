import keys
import tasks
import server/scenarios { Reply, set_peer, wait }
import ./school { Person, graded, open_course, with_server }

with scenarios
with keys.Keys, KeyChecks = school.test_keys()

test "a head compares sections by their released scores" {
  with_server(() => {
    course = open_course()
    (monday, friday) = (course.open_section("Monday"), course.open_section("Friday"))
    _ = course.open_section("Empty")
    _ = course.add_student("Ungraded", friday)
    quiz = course.assign(course.quizzes, 100)
    for (section, points) in [(monday, 95), (friday, 55), (monday, 70), (monday, 72)] {
      student = course.add_student("Sam {points}", section)
      expect section.assistant.enter(quiz, student, graded(points)).status() == 204
    }

    (hana, path) = (course.hana.client, "{course.path}/distribution")
    expect hana.get(path).int_at("course.without_grade") == 5
    expect hana.get("{path}?scores=all").status() == 403
    expect course.tess.client.get("{path}?scores=all").json_at("course.mean") == "73.00"

    course.release(quiz)
    shown = hana.get(path)
    expect shown.json_at("course.median") == "71.00" and not shown.contains("Sam")
    expect shown.json_at("sections.0.distribution.mean") == "79.00"
    expect shown.json_at("sections.0.distribution.bands.7") == `{"from":70,"students":2}`
    expect shown.text_at("sections.1.name") == "Friday"
    expect shown.int_at("sections.1.distribution.students") == 2
    expect shown.json_at("sections.1.distribution.mean") == "55.00"
    expect shown.json_at("sections.2.distribution.mean") == "null"
  })
}

test "students, assistants and other heads can't compare sections" {
  with_server(() => {
    (course, other) = (open_course(), open_course("Biology"))
    monday = course.open_section("Monday")
    path = "{course.path}/distribution"
    expect course.add_student("Sam", monday).client.get(path).status() == 403
    expect monday.assistant.client.get(path).status() == 403
    expect other.hana.client.get(path).status() == 404

    // A head who's enrolled while the admin has cleared the post is only a student there.
    course.name_head(none)
    expect course.place(course.hana, monday).status() == 204
    course.name_head(course.hana.id)
    expect course.hana.client.get(path).status() == 403

    expect school.admin().patch("/departments/2", `{"head_id":null}`).status() == 200
    expect other.hana.client.get("{other.path}/distribution").status() == 404
  })
}

test "a withdrawn student is in no figure, and one who moves is counted in their new section" {
  with_server(() => {
    course = open_course()
    (monday, friday) = (course.open_section("Monday"), course.open_section("Friday"))
    (sam, sue) = (course.add_student("Sam", monday), course.add_student("Sue", monday))
    quiz = course.assign(course.quizzes, 100)
    course.release(quiz)
    expect course.tess.enter(quiz, sue, graded(80)).status() == 204

    // Sam is enrolled before Sue, so that his scores could be taken for hers.
    (hana, path) = (course.hana.client, "{course.path}/distribution")
    expect course.tess.enter(quiz, sam, graded(20)).status() == 204
    expect hana.get(path).json_at("course.mean") == "50.00"

    expect course.withdraw(sam).status() == 204
    only_sue = json.encode(summarize([80]))
    for shown in [hana.get(path), course.tess.client.get("{path}?scores=all")] {
      expect shown.json_at("course") == only_sue
      expect shown.json_at("sections.0.distribution") == only_sue
    }

    expect course.place(sam, friday).status() == 204
    moved = hana.get(path)
    expect moved.json_at("course") == json.encode(summarize([20, 80]))
    expect moved.json_at("sections.0.distribution") == only_sue
    expect moved.json_at("sections.1.distribution") == json.encode(summarize([20]))
  })
}

// ## Waiting for a turn
// A slow database stands in for a large course, since a scene's work takes no time.

// Sends that many requests at once, and returns their replies.
fn in_crowd(size: Size, person: Person, path: Str, meanwhile: fn()) -> List<Reply> {
  set_peer("sql", :slow(500ms))
  tasks.all(() => tasks.map_index(size, _ => person.client.get(path)), meanwhile).0
}

test "a head's backlog doesn't hold up another head, and what waits too long is told to retry" {
  with_server(() => {
    (course, other) = (open_course(), open_course("Biology"))
    path = "{course.path}/distribution"
    alone = course.hana.client.get(path).body
    replies = in_crowd(40, course.hana, path, () => {
      wait(15s)
      began = Clock.monotonic()
      expect other.hana.client.get("{other.path}/distribution").status() == 200
      expect Clock.monotonic() - began < 10s  // The backlog lasts for over 15 s more.
    })

    answered = replies.count(reply => reply.status() == 200 and reply.body == alone)
    refused = replies.count(reply => reply.status() == 503 and reply.header("retry-after") == "10")
    expect answered >= 20 and refused > 0 and answered + refused == 40
    expect course.hana.client.get(path).body == alone
  })
}

test "a head who's replaced while their request waits isn't shown the figures" {
  with_server(() => {
    course = open_course()
    replies = in_crowd(6, course.hana, "{course.path}/distribution", () => {
      wait(1.5s)
      expect school.admin().patch("/departments/1", `{"head_id":null}`).status() == 200
    })

    // Three had begun by then.
    expect replies.map(reply => reply.status()).sorted() == [200, 200, 200, 404, 404, 404]
  })
}
