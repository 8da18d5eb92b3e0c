import keys
import tasks
import server/scenarios
import ./essay_class { essay_class }
import ./school { assignment_body, database_refuses, is_conflict, open_course, with_server }

with scenarios
with keys.Keys, KeyChecks = school.test_keys()

test "only the teacher changes or releases an assignment" {
  with_server(() => {
    course = open_course()
    (tess, ada) = (course.tess.client, course.open_section("Monday").assistant.client)
    (path, essay) = ("{course.path}/assignments", course.assign(course.homework, 10))
    expect ada.post(path, assignment_body(course.homework, 10)).status() == 403
    expect ada.patch(essay, `{"title":"Essay"}`).status() == 403
    expect ada.put("{essay}/release", "").status() == 403

    expect tess.patch(essay, `{"title":"Essay","points_possible":12.5}`).status() == 200
    expect ada.get(path).json_at("assignments.0")
      == `{"id":1,"category_id":1,"title":"Essay","points_possible":12.50,"is_final":false,`
        + `"is_released":false}`

    course.release(essay)
    expect ada.get(path).json_at("assignments.0.is_released") == "true"
    expect tess.delete("{essay}/release").status() == 204
    expect ada.get(path).json_at("assignments.0.is_released") == "false"
    expect tess.delete(essay).status() == 204
    expect ada.get(path).int_at("assignments.size") == 0
  })
}

test "an assignment has points, and always has a category of its own course" {
  with_server(() => {
    (course, other) = (open_course(), open_course("Biology"))
    (tess, path) = (course.tess.client, "{course.path}/assignments")
    expect tess.post(path, assignment_body(course.homework, 0)).status() == 400
    expect tess.post(path, assignment_body(other.homework, 10)).status() == 400

    _ = course.assign(course.homework, 10)
    only_exams = course.put_categories([`{"id":3,"name":"Exams","weight":100}`])
    expect only_exams.text_at("code") == "has_assignments"
  })
}

test "changing the points possible doesn't scale the scores, but does the late penalty" {
  with_server(() => {
    class = essay_class()
    expect class.grades() == ["90.00 A running", "70.00 C running", "60.00 D running"]
    expect class.course.tess.client.patch(class.essay, `{"points_possible":20}`).status() == 200
    expect class.grades() == ["45.00 F running", "30.00 F running", "30.00 F running"]
  })
}

test "the points possible can't be lowered beneath a withdrawn student's score" {
  with_server(() => {
    class = essay_class()
    (course, tess) = (class.course, class.course.tess.client)
    expect course.withdraw(class.ann).status() == 204
    expect is_conflict(tess.patch(class.essay, `{"points_possible":8.99}`), "too_few_points")
    expect tess.patch(class.essay, `{"points_possible":9}`).status() == 200

    expect course.place(class.ann, class.monday).status() == 204
    expect class.grades() == ["100.00 A running", "78.88 C running", "66.66 D running"]
  })
}

test "a course has one final, even if two are added at once" {
  with_server(() => {
    course = open_course()
    (tess, path) = (course.tess.client, "{course.path}/assignments")
    replies = tasks.map_index(2, _ => tess.post(path, assignment_body(course.exams, 100, true)))
    expect replies.map(reply => reply.status()).sorted() == [201, 409]

    exam = "{path}/{tess.get(path).int_at("assignments.0.id")}"
    expect tess.patch(exam, `{"title":"Final"}`).status() == 200
    midterm = course.assign(course.exams, 100)
    expect tess.patch(midterm, `{"is_final":true}`).text_at("code") == "has_final"
    expect database_refuses("update assignment set is_final = true")
  })
}

// This runs many times, and loses a different reply each time.
test "a retry doesn't add an assignment twice, even if a reply is lost" {
  with_server(() => {
    course = open_course()
    tess = course.tess.client.with_header("idempotency-key", "k")
    (path, body) = ("{course.path}/assignments", assignment_body(course.homework, 10))
    _ = simulate(only: [:lost_reply], () => tess.post(path, body))
    expect tess.post(path, body).status() == 201
    expect tess.get(path).int_at("assignments.size") == 1
  })
}
