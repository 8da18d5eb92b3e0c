import keys
import server/scenarios { Reply }
import server/test_db
import ./school { Course, database_refuses, items_in, new_course, open_course, with_server }
import ./small_class { Class, marked_class }

with scenarios
with keys.Keys, KeyChecks = school.test_keys()

test "a course's weights always add up to 100" {
  with_server(() => {
    course = open_course()
    schemes: List<List<Text>> = [
      [],
      [`{"name":"A","weight":99.99}`],
      [`{"name":"A","weight":100}`, `{"name":"B","weight":0}`],
      [`{"name":"A","weight":50}`, `{"name":"A","weight":50}`],
      [`{"id":1,"name":"A","weight":50}`, `{"id":1,"name":"B","weight":50}`],
    ]
    for scheme in schemes {
      expect course.tess.create(new_course(1, "Odd", scheme)).status() == 400
      expect course.put_categories(scheme).status() == 400
    }

    expect course.tess.client.get("/courses").int_at("items.size") == 1
    expect database_refuses("update category set weight = 31 where id = 1")
    expect not database_refuses("update category set weight = 30 where id = 1")
  })
}

test "categories are changed, added and removed together" {
  with_server(() => {
    (course, _) = (open_course(), open_course("Biology"))
    labs = `{"name":"Labs","weight":25}`
    listed = course.put_categories([`{"id":3,"name":"Tests","weight":75}`, labs])
    expect listed.int_at("categories.size") == 2 and listed.text_at("categories.1.name") == "Labs"
    expect listed.json_at("categories.0")
      == `{"id":3,"name":"Tests","weight":75.00,"drops_one":false,"more_to_come":false,`
        + `"late_penalty_per_day":0.00}`

    // That id is one of the other course's.
    expect course.put_categories([`{"id":4,"name":"Tests","weight":75}`, labs]).status() == 404
    expect course.tess.client.get("{course.path}/categories").body == listed.body
  })
}

fn more_to_come_in(listed: Reply) -> List<Text> {
  items_in(listed, "categories").map(each => each.json_at("more_to_come"))
}

// `more_to_come` is that field's JSON, which needn't be a Bool.
fn category(id: Int?, name: Str, weight: Int, more_to_come: Str) -> Text {
  var fields = json.object()
  if id is some(known) { fields = fields.put("id", known) }
  fields.put("name", name).put("weight", weight).raw("more_to_come", more_to_come).finish()
}

test "a teacher says which categories have more to come, and a new one that doesn't say has none" {
  with_server(() => {
    first = open_course()
    (tess, silent) = (first.tess, `{"name":"B","weight":30}`)
    created = tess.create(new_course(1, "New", [category(none, "A", 70, "true"), silent]))
    course = Course { ..first, path: "/courses/{created.int_at("id")}" }
    path = "{course.path}/categories"
    expect more_to_come_in(tess.client.get(path)) == ["true", "false"]

    all_set = category(4, "A", 50, "false")
    listed = course.put_categories([
      all_set,
      category(5, "B", 30, "true"),
      category(none, "C", 20, "true"),
    ])
    expect more_to_come_in(listed) == ["false", "true", "true"]

    wrong = each(`"yes"`, "1", "null")
    expect tess.create(new_course(1, "Odd", [category(none, "A", 70, wrong), silent])).status()
      == 400
    refused =
      course.put_categories([all_set, category(5, "B", 30, wrong), category(none, "C", 20, wrong)])
    expect refused.status() == 400 and tess.client.get(path).body == listed.body
  })
}

test "a category from before the upgrade has no more to come" {
  school.with_old_course(migrations: 16, () => {
    expect more_to_come_in(school.admin().get("/courses/1/categories")) == ["false"]
  })
}

test "a category's id can't name one that the same request adds" {
  with_server(() => {
    course = open_course()

    // The course has three categories, so the next to be added is 4.
    scheme: List<Text> = [`{"name":"Labs","weight":50}`, `{"id":4,"name":"Tests","weight":50}`]
    expect course.tess.create(new_course(1, "New", scheme)).status() == 404
  })
}

// No id, two of the first course's, one of the second's, and the next two to be given out.
const some_ids: [Int?] = [none, 1, 3, 4, 7, 8]

test "a list of categories is saved whole if its ids are the course's, and else not at all" {
  (ids, is_new_course) = ([each(some_ids), each(some_ids)], each(false, true))
  with_server(() => {
    (course, _) = (open_course(), open_course("Biology"))
    before = test_db.rows("select * from category order by id")
    scheme = [
      json.encode(Wanted { id: ids[0], name: "A", weight: 40 }),
      json.encode(Wanted { id: ids[1], name: "B", weight: 60 }),
    ]

    reply = if is_new_course {
      course.tess.create(new_course(1, "New", scheme))
    } else {
      course.put_categories(scheme)
    }

    is_repeated = ids[0] is not none and ids[0] == ids[1]
    if is_repeated or ids.any(id => id is some(given) and (is_new_course or given > 3)) {
      expect reply.status() == if is_repeated { 400 } else { 404 }
      expect test_db.rows("select * from category order by id") == before
    } else {
      expect reply.status() == if is_new_course { 201 } else { 200 }
      expect test_db.rows("select name, weight from category where length(name) = 1 order by name")
        == [["A", "40.00"], ["B", "60.00"]]
    }
  })
}

// ## Settings that a request leaves out

// `settings` is any more fields for Homework, each with a comma before it.
fn rename_homework(class: Class, settings: Str = "") -> Reply {
  homework = "\{\"id\":1,\"name\":\"Problem sets\",\"weight\":40{settings}}"
  class.course.put_categories([homework, `{"id":3,"name":"Exams","weight":60}`])
}

const setting_names: [Str] = ["drops_one", "more_to_come", "late_penalty_per_day"]

fn settings_at(listed: Reply, at: Int) -> List<Text> {
  setting_names.map(name => listed.json_at("categories.{at}.{name}"))
}

test "renaming a category changes no grade" {
  with_server(() => {
    class = marked_class()
    listed = rename_homework(class)
    expect listed.status() == 200 and listed.text_at("categories.0.name") == "Problem sets"
    expect settings_at(listed, 0) == ["true", "false", "10.00"]
    expect class.grades() == ["90.46 A running", "81.00 B running", "100.00 A running"]
  })
}

test "it takes false or 0 to turn a setting off, and null is refused" {
  with_server(() => {
    class = marked_class()
    for name in setting_names {
      expect rename_homework(class, ",\"{name}\":null").status() == 400
    }

    (setting, grade) = each(
      (`,"drops_one":false`, "86.80 B running"),
      (`,"late_penalty_per_day":0`, "93.13 A running"),
    )
    expect rename_homework(class, setting).status() == 200
    expect class.grade(class.ann) == grade
  })
}

test "a new category has the defaults, while the others keep their settings" {
  with_server(() => {
    class = marked_class()
    expect rename_homework(class, `,"more_to_come":true`).status() == 200
    listed = class.course.put_categories([
      `{"id":1,"name":"Homework","weight":40}`,
      `{"id":3,"name":"Exams","weight":50}`,
      each(`{"name":"Quizzes","weight":10}`, `{"id":null,"name":"Quizzes","weight":10}`),
    ])

    expect settings_at(listed, 0) == ["true", "true", "10.00"]
    expect settings_at(listed, 2) == ["false", "false", "0.00"]
    expect settings_at(rename_homework(class, `,"more_to_come":false`), 0)
      == ["true", "false", "10.00"]
  })
}

// Each setting is left out, turned off or turned on.
data Change { drops_one: Bool?, more_to_come: Bool?, has_penalty: Bool? }
type Changes = List<Change> where it.size <= 12

fn Change.values(self) -> List<Text?> {
  [
    @drops_one.map(is_on => "{is_on}"),
    @more_to_come.map(is_on => "{is_on}"),
    @has_penalty.map(is_on => if is_on { "12.50" } else { "0.00" }),
  ]
}

test "each setting is what it was last said to be" (changes: Changes) {
  with_server(() => {
    class = marked_class()
    var last_said: List<Text> = ["true", "false", "10.00"]
    for change in changes {
      var fields = ""
      for at, given in change.values() {
        value = given else continue
        fields.add(",\"{setting_names[at]}\":{value}")
        last_said[at] = value
      }

      listed = rename_homework(class, fields)
      expect settings_at(listed, 0) == last_said
      expect settings_at(listed, 1) == ["false", "false", "0.00"]
    }
  })
}

// No field has its default, so one that went back to it would show.
test "the other routes that change a row keep the fields that are left out too" {
  with_server(() => {
    class = marked_class()
    (path, tess) = (class.course.path, class.course.tess.client)
    unusual = `{"target_grade":75,"rounds_grades":true,"letters":[{"letter":"P","from":0}]}`
    course = tess.patch(path, unusual)
    expect course.status() == 200 and tess.patch(path, `{}`).body == course.body

    assignments = class.get("/assignments").body
    expect tess.patch(class.exam, `{}`).status() == 200
    expect class.get("/assignments").body == assignments

    expect school.admin().patch("/departments/1", `{}`).int_at("head_id") == class.course.hana.id
  })
}
