import keys
import tasks
import server/scenarios
import ./essay_class { essay_class }
import ./school { add_person, items_in, open_course, with_server }

with scenarios
with keys.Keys, KeyChecks = school.test_keys()

test "a student sees themselves, an assistant their section and the teacher everyone" {
  with_server(() => {
    course = open_course()
    (monday, friday) = (course.open_section("Monday"), course.open_section("Friday"))
    (sam, _) = (course.add_student("Sam", monday), course.add_student("Sue", monday))
    _ = course.add_student("Sol", friday)

    path = "{course.path}/students"
    expect sam.sees(path) == "Sam"
    expect monday.assistant.sees(path) == "Sam, Sue"
    expect monday.assistant.sees("{path}?section_id={friday.id}") == ""
    expect course.tess.sees(path) == "Sam, Sue, Sol"
    expect course.tess.sees("{path}?section_id={friday.id}") == "Sol"
    expect course.hana.client.get(path).status() == 403

    expect course.place(sam, friday).status() == 204
    expect friday.assistant.sees(path) == "Sam, Sol"
    expect course.tess.client.delete("{course.path}/sections/{friday.id}").status() == 409

    expect friday.assistant.client.delete("{path}/{sam.id}").status() == 403
    expect course.tess.client.delete("{path}/{sam.id}").status() == 204
    expect sam.client.get(course.path).status() == 404
  })
}

test "lists of students, grades and scores come a page at a time" {
  with_server(() => {
    class = essay_class()
    (course, tess) = (class.course, class.course.tess.client)
    for path in ["{course.path}/students", "{course.path}/grades", "{class.essay}/scores"] {
      first = tess.get("{path}?limit=2")
      expect items_in(first).map(each => each.text_at("name")) == ["Ann", "Bea"]

      last = tess.get("{path}?limit=2&after={first.text_at("next")}")
      expect items_in(last).map(each => each.text_at("name")) == ["Cal"]
      expect not last.body.contains(`"next"`)
      for limit in [0, 101] { expect tess.get("{path}?limit={limit}").status() == 400 }
    }
  })
}

test "a course's staff can't be its students, but may study another" {
  with_server(() => {
    (course, other) = (open_course(), open_course("Biology"))
    (monday, theirs) = (course.open_section("Monday"), other.open_section("Friday"))
    sam = course.add_student("Sam", monday)
    expect course.place(course.tess, monday).status() == 409
    expect course.place(monday.assistant, monday).status() == 409
    post = "{course.path}/sections/{monday.id}/assistants/{sam.id}"
    expect course.tess.client.put(post, "").status() == 409

    expect course.place(sam, theirs).status() == 400
    expect other.place(monday.assistant, theirs).status() == 204
  })
}

test "someone who's enrolled and made an assistant at once becomes only one of them" {
  with_server(() => {
    (course, sam) = (open_course(), add_person("Sam"))
    monday = course.open_section("Monday")
    post = "{course.path}/sections/{monday.id}/assistants/{sam.id}"
    statuses = tasks.map_index(2, i => {
      if i == 0 {
        course.place(sam, monday).status()
      } else {
        course.tess.client.put(post, "").status()
      }
    })

    expect statuses.sorted() == [204, 409]
  })
}
