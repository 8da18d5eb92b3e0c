import keys
import tasks
import server/scenarios
import ./school { new_course, open_course, usual_letters, with_server }

with scenarios
with Keys, keys.KeyChecks = school.test_keys()

test "a course is seen by its teacher and its head, and changed only by its teacher" {
  with_server(() => {
    (course, other) = (open_course(), open_course("Biology"))
    expect course.hana.create(new_course(1, "Mine")).status() == 403
    expect course.tess.create(new_course(99, "Lost")).status() == 400

    expect course.hana.client.get("/courses").int_at("items.size") == 1
    expect other.tess.client.get(course.path).status() == 404
    expect other.hana.client.get(course.path).status() == 404

    change = `{"target_grade":72.5}`
    expect course.hana.client.patch(course.path, change).status() == 403
    expect course.tess.client.patch(course.path, change).status() == 200
    expect course.hana.client.get(course.path).body
      == `{"id":1,"department_id":1,"teacher_id":3,"title":"Algebra","target_grade":72.50,`
        + "\"rounds_grades\":false,\"letters\":{usual_letters}}"
  })
}

test "two changes at once to different fields are both kept" {
  with_server(() => {
    course = open_course()
    (tess, essay) = (course.tess.client, course.assign(course.homework, 10))
    (client, path, changes) = each(
      (tess, course.path, [`{"title":"Sums"}`, `{"rounds_grades":true}`]),
      (tess, essay, [`{"title":"Sums"}`, `{"is_final":true}`]),
      (school.admin(), "/departments/1", [`{"name":"Sums"}`, `{"head_id":null}`]),
    )

    statuses =
      simulate(only: [], () => tasks.map_index(2, i => client.patch(path, changes[i]).status()))
    stored = client.patch(path, `{}`).body
    expect statuses == [200, 200]
      and changes.all(change => stored.contains(change.trim_chars(ascii_set(`{}`))))
  })
}
