import keys
import tasks
import server/scenarios { Reply }
import server/test_db
import ./database
import ./main
import ./school { Course, database_refuses, items_in, new_course, open_course, with_server }

with scenarios
with Keys, keys.KeyChecks = school.test_keys()

const usual_letters: Text = `[{"letter":"A","from":90.00},{"letter":"B","from":80.00},`
  + `{"letter":"C","from":70.00},{"letter":"D","from":60.00},{"letter":"F","from":0.00}]`

test "a course is seen by its teacher and its head, and changed only by its teacher" {
  with_server(() => {
    (course, other) = (open_course(), open_course("Biology"))
    expect course.hana.create(new_course(1, "Mine")).status() == 403
    expect course.tess.create(new_course(99, "Lost")).status() == 400

    expect course.hana.client.get("/courses").int_at("items.size") == 1
    expect other.tess.client.get(course.path).status() == 404
    expect other.hana.client.get(course.path).status() == 404

    change = `{"target_grade":72.5}`
    expect course.hana.client.patch(course.path, change).status() == 403
    expect course.tess.client.patch(course.path, change).status() == 200
    expect course.hana.client.get(course.path).body
      == `{"id":1,"department_id":1,"teacher_id":3,"title":"Algebra","target_grade":72.50,`
        + "\"rounds_grades\":false,\"letters\":{usual_letters}}"
  })
}

test "a course's weights always add up to 100" {
  with_server(() => {
    course = open_course()
    schemes: List<List<Text>> = [
      [],
      [`{"name":"A","weight":99.99}`],
      [`{"name":"A","weight":100}`, `{"name":"B","weight":0}`],
      [`{"name":"A","weight":50}`, `{"name":"A","weight":50}`],
      [`{"id":1,"name":"A","weight":50}`, `{"id":1,"name":"B","weight":50}`],
    ]
    for scheme in schemes {
      expect course.tess.create(new_course(1, "Odd", scheme)).status() == 400
      expect course.put_categories(scheme).status() == 400
    }

    expect course.tess.client.get("/courses").int_at("items.size") == 1
    expect database_refuses("update category set weight = 31 where id = 1")
    expect not database_refuses("update category set weight = 30 where id = 1")
  })
}

test "categories are changed, added and removed together" {
  with_server(() => {
    (course, _) = (open_course(), open_course("Biology"))
    labs = `{"name":"Labs","weight":25}`
    listed = course.put_categories([`{"id":3,"name":"Tests","weight":75}`, labs])
    expect listed.int_at("categories.size") == 2 and listed.text_at("categories.1.name") == "Labs"
    expect listed.json_at("categories.0")
      == `{"id":3,"name":"Tests","weight":75.00,"drops_one":false,"more_to_come":false,`
        + `"late_penalty_per_day":0.00}`

    // That id is one of the other course's.
    expect course.put_categories([`{"id":4,"name":"Tests","weight":75}`, labs]).status() == 404
    expect course.tess.client.get("{course.path}/categories").body == listed.body
  })
}

fn more_to_come_in(listed: Reply) -> List<Text> {
  items_in(listed, "categories").map(each => each.json_at("more_to_come"))
}

// `more_to_come` is that field's JSON, which needn't be a Bool.
fn category(id: Int?, name: Str, weight: Int, more_to_come: Str) -> Text {
  var fields = json.object()
  if id is some(known) { fields = fields.put("id", known) }
  fields.put("name", name).put("weight", weight).raw("more_to_come", more_to_come).finish()
}

test "a teacher says which categories have more to come, and a new one that doesn't say has none" {
  with_server(() => {
    first = open_course()
    (tess, silent) = (first.tess, `{"name":"B","weight":30}`)
    created = tess.create(new_course(1, "New", [category(none, "A", 70, "true"), silent]))
    course = Course { ..first, path: "/courses/{created.int_at("id")}" }
    path = "{course.path}/categories"
    expect more_to_come_in(tess.client.get(path)) == ["true", "false"]

    all_set = category(4, "A", 50, "false")
    listed = course.put_categories([
      all_set,
      category(5, "B", 30, "true"),
      category(none, "C", 20, "true"),
    ])
    expect more_to_come_in(listed) == ["false", "true", "true"]

    wrong = each(`"yes"`, "1", "null")
    expect tess.create(new_course(1, "Odd", [category(none, "A", 70, wrong), silent])).status()
      == 400
    refused =
      course.put_categories([all_set, category(5, "B", 30, wrong), category(none, "C", 20, wrong)])
    expect refused.status() == 400 and tess.client.get(path).body == listed.body
  })
}

// A course and its categories go in by one statement, since its weights always have to add up.
const old_course: Sql = """
  insert into department (name) values ('Math');
  with added as (
    insert into course (department_id, teacher_id, title, target_grade) values (1, 1, 'Algebra', 60))
  insert into category (course_id, name, weight, drops_one, late_penalty_per_day)
    values (1, 'All', 100, true, 0)
  """

test "a category from before the upgrade has no more to come" {
  test_db.run(main.main, database.Migrations.steps[..16], inserts: [old_course], () => {
    expect more_to_come_in(school.admin().get("/courses/1/categories")) == ["false"]
  })
}

test "a category's id can't name one that the same request adds" {
  with_server(() => {
    course = open_course()

    // The course has three categories, so the next to be added is 4.
    scheme: List<Text> = [`{"name":"Labs","weight":50}`, `{"id":4,"name":"Tests","weight":50}`]
    expect course.tess.create(new_course(1, "New", scheme)).status() == 404
  })
}

// No id, two of the first course's, one of the second's, and the next two to be given out.
const some_ids: [Int?] = [none, 1, 3, 4, 7, 8]

test "a list of categories is saved whole if its ids are the course's, and else not at all" {
  (ids, is_new_course) = ([each(some_ids), each(some_ids)], each(false, true))
  with_server(() => {
    (course, _) = (open_course(), open_course("Biology"))
    before = test_db.rows("select * from category order by id")
    scheme = [
      json.encode(categories.Wanted { id: ids[0], name: "A", weight: 40 }),
      json.encode(categories.Wanted { id: ids[1], name: "B", weight: 60 }),
    ]

    reply = if is_new_course {
      course.tess.create(new_course(1, "New", scheme))
    } else {
      course.put_categories(scheme)
    }

    is_repeated = ids[0] is not none and ids[0] == ids[1]
    if is_repeated or ids.any(id => id is some(given) and (is_new_course or given > 3)) {
      expect reply.status() == if is_repeated { 400 } else { 404 }
      expect test_db.rows("select * from category order by id") == before
    } else {
      expect reply.status() == if is_new_course { 201 } else { 200 }
      expect test_db.rows("select name, weight from category where length(name) = 1 order by name")
        == [["A", "40.00"], ["B", "60.00"]]
    }
  })
}

// ## Letters

const pass_or_fail: Str = `[{"letter":"Pass","from":60.00},{"letter":"Fail","from":0.00}]`

// Each has eight characters, most of which take several bytes.
fn long_letters(count: Size) -> Text {
  cutoffs = List.filled_by(
    count,
    at => json.object().put("letter", "優優優優優優{at.zero_pad(2)}").put("from", at).finish(),
  )
  "[{cutoffs.reversed().join(",")}]"
}

test "a course has the usual letters until its teacher gives others" {
  with_server(() => {
    course = open_course()
    tess = course.tess.client
    expect course.tess.create(new_course(1, "New").raw("letters", pass_or_fail)).json_at("letters")
      == pass_or_fail
    expect tess.get("/courses").json_at("items.0.letters") == usual_letters
    expect tess.get("/courses").json_at("items.1.letters") == pass_or_fail

    for count in [1, 20] {
      changed = tess.patch(course.path, "\{\"letters\":{long_letters(count)}}")
      expect changed.int_at("letters.size") == count
      expect tess.patch(course.path, `{"title":"Sums"}`).json_at("letters")
        == changed.json_at("letters")
    }
  })
}

test "letters are refused unless they're distinct, fall strictly and end at 0" {
  with_server(() => {
    course = open_course()
    tess = course.tess.client
    for letters in [
      "[]",
      "null",
      long_letters(21),
      `[{"letter":"Pass","from":60},{"letter":"Fail","from":50}]`,
      `[{"letter":"A","from":60},{"letter":"B","from":60},{"letter":"F","from":0}]`,
      `[{"letter":"B","from":60},{"letter":"A","from":70},{"letter":"F","from":0}]`,
      `[{"letter":"Pass","from":60},{"letter":"Fail","from":50},{"letter":"Pass","from":0}]`,
      `[{"letter":"A","from":100.01},{"letter":"F","from":0}]`,
      `[{"letter":"A","from":89.999},{"letter":"F","from":0}]`,
      `[{"letter":"","from":0}]`,
      `[{"letter":"Excellent","from":0}]`,
      `[{"letter":"\u0000","from":0}]`,
      `[{"letter":"F"}]`,
    ] {
      expect course.tess.create(new_course(1, "New").raw("letters", letters)).status() == 400
      expect tess.patch(course.path, "\{\"letters\":{letters}}").status() == 400
    }

    expect tess.get(course.path).json_at("letters") == usual_letters
  })
}

test "a course from before the upgrade has the usual letters, and is open" {
  test_db.run(main.main, database.Migrations.steps[..18], inserts: [old_course], () => {
    expect school.admin().get("/courses/1").json_at("letters") == usual_letters
    expect school.admin().get("/courses/1/closing").json_at("is_closed") == "false"
  })
}

// ## Rounding

test "a course rounds its grades only if its teacher says so" {
  with_server(() => {
    course = open_course()
    tess = course.tess.client
    expect tess.get(course.path).json_at("rounds_grades") == "false"
    for is_on in [true, false] {
      created = course.tess.create(new_course(1, "New").put("rounds_grades", is_on))
      expect created.json_at("rounds_grades") == "{is_on}"
    }

    listed = course.hana.client.get("/courses")
    expect [0, 1, 2].map(at => listed.json_at("items.{at}.rounds_grades"))
      == ["false", "true", "false"]

    expect tess.patch(course.path, `{"rounds_grades":true}`).json_at("rounds_grades") == "true"
    expect tess.patch(course.path, `{"title":"Sums"}`).json_at("rounds_grades") == "true"
    expect tess.patch(course.path, `{"rounds_grades":false}`).json_at("rounds_grades") == "false"
  })
}

test "rounds_grades is true or false, and only the teacher changes it" {
  with_server(() => {
    course = open_course()
    tess = course.tess.client
    expect tess.patch(course.path, `{"rounds_grades":true}`).status() == 200
    for wrong in [`"yes"`, `"true"`, "1", "0", "null"] {
      expect course.tess.create(new_course(1, "New").raw("rounds_grades", wrong)).status() == 400
      expect tess.patch(course.path, "\{\"rounds_grades\":{wrong}}").status() == 400
    }

    monday = course.open_section("Monday")
    for person in [monday.assistant, course.add_student("Ann", monday), course.hana] {
      expect person.client.patch(course.path, `{"rounds_grades":false}`).status() == 403
      expect person.client.get(course.path).json_at("rounds_grades") == "true"
    }
  })
}

test "a course from before the upgrade doesn't round" {
  test_db.run(main.main, database.Migrations.steps[..21], inserts: [old_course], () => {
    expect school.admin().get("/courses/1").json_at("rounds_grades") == "false"
  })
}

test "two changes at once to different fields are both kept" {
  with_server(() => {
    course = open_course()
    (tess, essay) = (course.tess.client, course.assign(course.homework, 10))
    (client, path, changes) = each(
      (tess, course.path, [`{"title":"Sums"}`, `{"rounds_grades":true}`]),
      (tess, essay, [`{"title":"Sums"}`, `{"is_final":true}`]),
      (school.admin(), "/departments/1", [`{"name":"Sums"}`, `{"head_id":null}`]),
    )

    statuses =
      simulate(only: [], () => tasks.map_index(2, i => client.patch(path, changes[i]).status()))
    stored = client.patch(path, `{}`).body
    expect statuses == [200, 200]
      and changes.all(change => stored.contains(change.trim_chars(ascii_set(`{}`))))
  })
}
