// A category keeps the settings that a request leaves out.
import keys
import server/scenarios { Reply }
import ./school { with_server }
import ./small_class { Class, marked_class }

with scenarios
with keys.Keys, KeyChecks = school.test_keys()

// `settings` is any more fields for Homework, each with a comma before it.
fn rename_homework(class: Class, settings: Str = "") -> Reply {
  homework = "\{\"id\":1,\"name\":\"Problem sets\",\"weight\":40{settings}}"
  class.course.put_categories([homework, `{"id":3,"name":"Exams","weight":60}`])
}

const setting_names: [Str] = ["drops_one", "more_to_come", "late_penalty_per_day"]

fn settings_at(listed: Reply, at: Int) -> List<Text> {
  setting_names.map(name => listed.json_at("categories.{at}.{name}"))
}

test "renaming a category changes no grade" {
  with_server(() => {
    class = marked_class()
    listed = rename_homework(class)
    expect listed.status() == 200 and listed.text_at("categories.0.name") == "Problem sets"
    expect settings_at(listed, 0) == ["true", "false", "10.00"]
    expect class.grades() == ["90.46 A running", "81.00 B running", "100.00 A running"]
  })
}

test "it takes false or 0 to turn a setting off, and null is refused" {
  with_server(() => {
    class = marked_class()
    for name in setting_names {
      expect rename_homework(class, ",\"{name}\":null").status() == 400
    }

    (setting, grade) = each(
      (`,"drops_one":false`, "86.80 B running"),
      (`,"late_penalty_per_day":0`, "93.13 A running"),
    )
    expect rename_homework(class, setting).status() == 200
    expect class.grade(class.ann) == grade
  })
}

test "a new category has the defaults, while the others keep their settings" {
  with_server(() => {
    class = marked_class()
    expect rename_homework(class, `,"more_to_come":true`).status() == 200
    listed = class.course.put_categories([
      `{"id":1,"name":"Homework","weight":40}`,
      `{"id":3,"name":"Exams","weight":50}`,
      each(`{"name":"Quizzes","weight":10}`, `{"id":null,"name":"Quizzes","weight":10}`),
    ])

    expect settings_at(listed, 0) == ["true", "true", "10.00"]
    expect settings_at(listed, 2) == ["false", "false", "0.00"]
    expect settings_at(rename_homework(class, `,"more_to_come":false`), 0)
      == ["true", "false", "10.00"]
  })
}

// ## Any fields that are left out

// Each setting is left out, turned off or turned on.
data Change { drops_one: Bool?, more_to_come: Bool?, has_penalty: Bool? }
type Changes = List<Change> where it.size <= 12

fn Change.values(self) -> List<Text?> {
  [
    @drops_one.map(is_on => "{is_on}"),
    @more_to_come.map(is_on => "{is_on}"),
    @has_penalty.map(is_on => if is_on { "12.50" } else { "0.00" }),
  ]
}

test "each setting is what it was last said to be" (changes: Changes) {
  with_server(() => {
    class = marked_class()
    var last_said: List<Text> = ["true", "false", "10.00"]
    for change in changes {
      var fields = ""
      for at, given in change.values() {
        value = given else continue
        fields.add(",\"{setting_names[at]}\":{value}")
        last_said[at] = value
      }

      listed = rename_homework(class, fields)
      expect settings_at(listed, 0) == last_said
      expect settings_at(listed, 1) == ["false", "false", "0.00"]
    }
  })
}

// No field has its default, so one that went back to it would show.
test "the other routes that change a row keep the fields that are left out too" {
  with_server(() => {
    class = marked_class()
    (path, tess) = (class.course.path, class.course.tess.client)
    unusual = `{"target_grade":75,"rounds_grades":true,"letters":[{"letter":"P","from":0}]}`
    course = tess.patch(path, unusual)
    expect course.status() == 200 and tess.patch(path, `{}`).body == course.body

    assignments = class.get("/assignments").body
    expect tess.patch(class.exam, `{}`).status() == 200
    expect class.get("/assignments").body == assignments

    expect school.admin().patch("/departments/1", `{}`).int_at("head_id") == class.course.hana.id
  })
}
