// A course that rounds its grades to whole percents.
import json
import keys
import server/scenarios { Reply, kill, start }
import ./school { Person, excused, graded, is_conflict, new_course, open_course, with_server }
import ./small_class { Class, unmarked_class }

with scenarios
with keys.Keys, KeyChecks = school.test_keys()

// ## Turning it on and off

test "a course rounds its grades only if its teacher says so" {
  with_server(() => {
    course = open_course()
    tess = course.tess.client
    expect tess.get(course.path).json_at("rounds_grades") == "false"
    for is_on in [true, false] {
      created = course.tess.create(new_course(1, "New").put("rounds_grades", is_on))
      expect created.json_at("rounds_grades") == "{is_on}"
    }

    listed = course.hana.client.get("/courses")
    expect [0, 1, 2].map(at => listed.json_at("items.{at}.rounds_grades"))
      == ["false", "true", "false"]

    expect tess.patch(course.path, `{"rounds_grades":true}`).json_at("rounds_grades") == "true"
    expect tess.patch(course.path, `{"title":"Sums"}`).json_at("rounds_grades") == "true"
    expect tess.patch(course.path, `{"rounds_grades":false}`).json_at("rounds_grades") == "false"
  })
}

test "rounds_grades is true or false, and only the teacher changes it" {
  with_server(() => {
    course = open_course()
    tess = course.tess.client
    expect tess.patch(course.path, `{"rounds_grades":true}`).status() == 200
    for wrong in [`"yes"`, `"true"`, "1", "0", "null"] {
      expect course.tess.create(new_course(1, "New").raw("rounds_grades", wrong)).status() == 400
      expect tess.patch(course.path, "\{\"rounds_grades\":{wrong}}").status() == 400
    }

    monday = course.open_section("Monday")
    for person in [monday.assistant, course.add_student("Ann", monday), course.hana] {
      expect person.client.patch(course.path, `{"rounds_grades":false}`).status() == 403
      expect person.client.get(course.path).json_at("rounds_grades") == "true"
    }
  })
}

test "a course from before the upgrade doesn't round" {
  school.with_old_course(migrations: 21, () => {
    expect school.admin().get("/courses/1").json_at("rounds_grades") == "false"
  })
}

// ## What it does to grades

fn patch(class: Class, body: Str) -> Reply {
  class.course.tess.client.patch(class.course.path, body)
}

fn set_rounding(class: Class, rounds_grades: Bool) {
  expect patch(class, "\{\"rounds_grades\":{rounds_grades}}").status() == 200
}

fn enter(class: Class, assignment: Str, student: Person, mark: Str) {
  expect class.monday.assistant.enter(assignment, student, mark).status() == 204
}

fn exactly(points: Str) -> Text {
  json.object().put("status", "graded").raw("points", points).finish()
}

fn mark_final(class: Class, student: Person, points: Str) {
  enter(class, class.exam, student, exactly(points))
}

// The course doesn't round yet, and Dan is enrolled again.
fn borderline_class() -> Class {
  class = unmarked_class()
  expect class.course.place(class.dan, class.monday).status() == 204
  class.mark(class.ann, [graded(10), graded(5), graded(18), exactly("86.95")])
  class.mark(class.bea, [graded(9), graded(9), graded(18), exactly("72.5")])
  class.mark(class.cal, [graded(8), copy excused, graded(14), exactly("45.83")])
  class.mark(class.dan, [copy excused, copy excused, copy excused, copy excused])
  class
}

fn rounding_class() -> Class {
  class = borderline_class()
  set_rounding(class, true)
  class
}

test "grades and letters are rounded while the teacher has it on, and subtotals aren't" {
  with_server(() => {
    class = borderline_class()
    expect class.get("").json_at("rounds_grades") == "false"
    expect class.grades() == ["89.50 B running", "79.50 C running", "59.49 F running"]
    before = class.report(class.ann)

    set_rounding(class, true)
    expect patch(class, `{"title":"Sums"}`).json_at("rounds_grades") == "true"
    expect class.grades() == ["90.00 A running", "80.00 B running", "59.00 F running"]
    expect class.grade(class.dan) == "null null running"

    report = class.report(class.ann)
    expect report.json_at("categories") == before.json_at("categories")
    expect report.json_at("categories.0.percent") == "93.33"
    expect report.json_at("categories.0.work.1.is_dropped") == "true"
    expect report.json_at("categories.1.percent") == "86.95"

    set_rounding(class, false)
    expect class.grades() == ["89.50 B running", "79.50 C running", "59.49 F running"]
    expect class.report(class.ann).body == before.body
  })
}

test "a hundredth of a point can decide which way a grade goes" {
  with_server(() => {
    class = rounding_class()
    mark_final(class, class.ann, "86.94")
    mark_final(class, class.bea, "67.5")
    mark_final(class, class.cal, "45.84")
    expect class.grades() == ["89.00 B running", "77.00 C running", "60.00 D running"]

    enter(class, class.h2, class.ann, graded(10))
    enter(class, class.h3, class.ann, graded(20))
    mark_final(class, class.ann, "99.17")
    expect class.grade(class.ann) == "100.00 A running"
  })
}

test "the rounded grade gets the letter that it reaches, wherever letters begin" {
  with_server(() => {
    class = rounding_class()
    letters = `
      {"letters":[{"letter":"A","from":90.01},{"letter":"B","from":79.75},{"letter":"F","from":0}]}
      `
    expect patch(class, letters).status() == 200
    expect class.grades() == ["90.00 B running", "80.00 B running", "59.00 F running"]
  })
}

test "a grade is rounded with or without unreleased scores" {
  with_server(() => {
    class = rounding_class()
    expect class.withhold(class.h3).status() == 204
    expect class.grade(class.ann) == "92.00 A running"

    all = class.get("/grades/{class.ann.id}?scores=all")
    expect all.json_at("grade") == "90.00" and all.text_at("letter") == "A"
    listed = class.get("/grades?scores=all")
    expect listed.json_at("items.0.grade") == "90.00" and listed.text_at("items.0.letter") == "A"
  })
}

// Returns Monday's figures, which are the whole course's, and where each student's band begins.
fn spread(class: Class) -> (List<Text>, List<Int>) {
  compared = class.course.hana.client.get("{class.course.path}/distribution")
  expect compared.json_at("sections.0.distribution") == compared.json_at("course")

  figures = ["students", "without_grade", "mean", "median", "lowest", "highest"]
  var bands = List<Int>()
  for at in 0..10 {
    band = "course.bands.{at}"
    bands.grow_by(compared.int_at("{band}.students"), compared.int_at("{band}.from"))
  }

  (figures.map(name => compared.json_at("course.{name}")), bands)
}

test "a distribution is worked out from the rounded grades" {
  with_server(() => {
    class = rounding_class()
    expect spread(class) == (["4", "1", "76.33", "80.00", "59.00", "90.00"], [50, 80, 90])

    set_rounding(class, false)
    expect spread(class) == (["4", "1", "76.16", "79.50", "59.49", "89.50"], [50, 70, 80])
  })
}

test "the registrar gets the rounded grades, and rounding can't change once they're final" {
  with_server(() => {
    class = rounding_class()
    expect class.close(`{}`).status() == 204
    if each(false, true) {
      kill()
      start([])
    }

    expect is_conflict(patch(class, `{"rounds_grades":false}`), "course_closed")
    expect class.grades() == ["90.00 A final", "80.00 B final", "59.00 F final"]
    expect class.get("/final-grades").body
      == "student_id,name,section,grade,letter,standing\r\n"
        + "{class.ann.id},Ann,Monday,90.00,A,final\r\n"
        + "{class.bea.id},Bea,Monday,80.00,B,final\r\n"
        + "{class.cal.id},Cal,Monday,59.00,F,final\r\n"
        + "{class.dan.id},Dan,Monday,,,final\r\n"
  })
}

test "the mark that a student is told they need is the least that rounds to the target" {
  with_server(() => {
    class = rounding_class()
    expect class.monday.assistant.client.delete("{class.exam}/scores/{class.ann.id}").status()
      == 204
    expect class.report(class.ann, "?target_letter=A").json_at("final_exam")
      == `{"status":"needed","points":86.95,"points_possible":100.00}`

    // Full marks would give her 97.33.
    expect class.report(class.ann, "?target=97.01").json_at("final_exam")
      == `{"status":"out_of_reach","best_grade":97.00}`
  })
}
