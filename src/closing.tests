import keys
import server/scenarios
import ./school { graded, with_server }
import ./small_class { open_class }

with scenarios
with keys.Keys, KeyChecks = school.test_keys()

const one_each: Text = `[{"assignment_id":2,"students":1},{"assignment_id":3,"students":1},`
  + `{"assignment_id":4,"students":1}]`

test "the teacher is told what's open, unreleased and unmarked" {
  with_server(() => {
    class = open_class()
    (course, tess) = (class.course, class.course.tess.client)
    expect class.get("/closing").body
      == `{"open_categories":[],"unreleased":[],` + "\"unmarked\":{one_each}}"

    scheme = small_class.scheme
      .replace("false", "true")
      .replace(`"weight":60}`, `"weight":50},{"name":"Labs","weight":10}`)
    expect tess.put("{course.path}/categories", scheme).status() == 200
    _ = course.assign(course.exams, 10)
    expect class.withhold(class.h1).status() == 204

    shown = class.get("/closing")
    expect shown.json_at("open_categories") == "[1,4]" and shown.json_at("unreleased") == "[1,5]"
    expect shown.json_at("unmarked") == one_each.replace("]", `,{"assignment_id":5,"students":3}]`)
  })
}

test "a withdrawn student's scores don't stand in for anyone's, and nor do another course's" {
  with_server(() => {
    (class, other) = (open_class(), school.open_course("Biology"))
    expect other.place(class.cal, other.open_section("Lab")).status() == 204
    expect other.tess.enter(other.assign(other.exams, 10), class.cal, graded(5)).status() == 204
    expect class.course.withdraw(class.bea).status() == 204

    shown = class.get("/closing")
    expect shown.json_at("open_categories") == "[]" and shown.json_at("unreleased") == "[]"
    expect shown.json_at("unmarked") == `[{"assignment_id":4,"students":1}]`
  })
}
