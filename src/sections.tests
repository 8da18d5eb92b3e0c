import keys
import server/scenarios
import ./school { open_course, with_server }

with scenarios
with keys.Keys, KeyChecks = school.test_keys()

test "an assistant is in a course for as long as they have a section in it" {
  with_server(() => {
    course = open_course()
    (tess, monday) = (course.tess.client, course.open_section("Monday"))
    ada = monday.assistant.client
    expect ada.get("{course.path}/sections").body
      == `{"sections":[{"id":1,"name":"Monday","assistant_ids":[4]}]}`
    expect ada.get("/courses").int_at("items.size") == 1

    post = "{course.path}/sections/{monday.id}/assistants/{monday.assistant.id}"
    expect ada.put(post, "").status() == 403
    expect tess.put(post, "").status() == 204
    expect tess.delete(post).status() == 204
    expect ada.get(course.path).status() == 404

    expect tess.put(post, "").status() == 204
    expect tess.delete("{course.path}/sections/{monday.id}").status() == 204
    expect ada.get(course.path).status() == 404
  })
}

test "a section needs a name of its own, and an assistant needs a section of that course" {
  with_server(() => {
    (course, other) = (open_course(), open_course("Biology"))
    (monday, theirs) = (course.open_section("Monday"), other.open_section("Monday"))
    (tess, path) = (course.tess.client, "{course.path}/sections")
    expect tess.post(path, `{"name":"Monday"}`).status() == 409
    expect tess.put("{path}/{theirs.id}/assistants/{monday.assistant.id}", "").status() == 404
    expect tess.put("{path}/{monday.id}/assistants/99", "").status() == 404
    expect tess.delete("{path}/{theirs.id}").status() == 404
  })
}
