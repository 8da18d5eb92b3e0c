// What a student is told about the final, while some of their other work is still open.
import json
import keys
import server/scenarios
import ./school { Course, Person, excused, graded, items_in, missing, open_course, with_server }

with scenarios
with keys.Keys, KeyChecks = school.test_keys()

// Sam is the student who's asked about. The homework and the final are released.
data Term { course: Course, sam: Person, homework: List<Text>, exam: Text }

fn category(
  id: Int,
  name: Str,
  weight: Int,
  drops_one: Bool = false,
  more_to_come: Bool = false,
) -> Text {
  json.object()
    .put("id", id)
    .put("name", name)
    .put("weight", weight)
    .put("drops_one", drops_one)
    .put("more_to_come", more_to_come)
    .put("late_penalty_per_day", 0)
    .finish()
}

fn start_term(take course: Course, categories: [Text], homework_count: Size) -> Term {
  expect course.put_categories(categories).status() == 200
  sam = course.add_student("Sam", course.open_section("Monday"))
  homework = List.filled_by(homework_count, _ => course.assign(course.homework, 10))
  exam = course.assign(course.exams, 100, is_final: true)
  for assignment in homework + [exam] { course.release(assignment) }
  Term { course, sam, homework, exam }
}

// The midterm's category is empty until `add_midterm`.
fn course_a() -> Term {
  course = open_course()
  categories = [
    category(course.homework, "Homework", 40),
    category(course.quizzes, "Midterm", 40),
    category(course.exams, "Final", 20),
  ]

  start_term(course, categories, 10)
}

fn Term.add_midterm(self) -> Text { @course.assign(@course.quizzes, 100) }

fn course_b() -> Term {
  course = open_course()
  categories = [
    category(course.homework, "Homework", 50, drops_one: true),
    category(course.exams, "Final", 50),
  ]
  start_term(course, categories, 3)
}

fn Term.enter(self, assignment: Str, mark: Str) {
  expect @course.tess.enter(assignment, @sam, mark).status() == 204
}

fn Term.grade(self) -> Text {
  @sam.client.get("{@course.path}/grades/{@sam.id}").json_at("grade")
}

// Sam's report has to agree with his row in the teacher's list.
fn Term.outlook(self, reader: Person, query: Str) -> Text {
  reported = reader.client.get("{@course.path}/grades/{@sam.id}{query}").json_at("final_exam")
  listed = items_in(@course.tess.client.get("{@course.path}/grades{query}"))
  row = listed.first_where(each => each.int_at("student_id") == @sam.id)
    else panic("Sam is enrolled")
  expect row.json_at("final_exam") == reported
  reported
}

fn Term.told(self, query: Str = "") -> Text { @outlook(@sam, query) }

const secured: Str = `{"status":"secured"}`

fn out_of_reach(best: Str) -> Text { "\{\"status\":\"out_of_reach\",\"best_grade\":{best}}" }
fn needed(points: Str) -> Text { out_of_100("needed", points) }
fn estimate(points: Str) -> Text { out_of_100("estimate", points) }

fn out_of_100(status: Str, points: Str) -> Text {
  "\{\"status\":\"{status}\",\"points\":{points},\"points_possible\":100.00}"
}

test "one missing homework doesn't put passing out of reach" {
  with_server(() => {
    term = course_a()
    term.course.release(term.add_midterm())
    term.enter(term.homework[0], missing)
    expect term.grade() == "0.00"
    expect term.told() == estimate("null")
    expect term.told("?target=96") == estimate("null")
    expect term.told("?target=96.01") == out_of_reach("96.00")
  })
}

test "one good homework doesn't secure a pass" {
  with_server(() => {
    term = course_a()
    term.course.release(term.add_midterm())
    term.enter(term.homework[0], graded(9))
    expect term.grade() == "90.00"
    expect term.told() == estimate("0.00")
    expect term.told("?target=80") == estimate("60.00")
    expect term.told("?target=3.61") == estimate("0.00")
    expect term.told("?target=3.6") == secured
  })
}

test "work is open to a student until its score is released" {
  with_server(() => {
    term = course_a()
    midterm = term.add_midterm()
    for homework in term.homework { term.enter(homework, graded(9)) }
    expect term.told() == estimate("0.00") and term.told("?target=80") == estimate("60.00")

    term.enter(midterm, graded(80))
    expect term.told() == estimate("0.00") and term.told("?target=80") == estimate("60.00")
    expect term.outlook(term.course.tess, "?scores=all") == secured
    expect term.outlook(term.course.tess, "?scores=all&target=80") == needed("60.00")

    term.course.release(midterm)
    expect term.told() == secured and term.told("?target=80") == needed("60.00")
  })
}

test "a category with no assignments is open, and may end at 0% or 100%" {
  with_server(() => {
    term = course_a()
    for homework in term.homework { term.enter(homework, graded(9)) }
    expect term.told() == estimate("0.00")
    expect term.told("?target=36") == secured
    expect term.told("?target=97") == out_of_reach("96.00")
  })
}

test "a zero on open work may be dropped, and excused work isn't open" {
  with_server(() => {
    term = course_b()
    term.enter(term.homework[0], graded(10))
    term.enter(term.homework[1], graded(6))
    expect term.grade() == "100.00"
    expect term.told() == estimate("20.00")
    expect term.told("?target=40") == secured
    expect term.told("?target=40.01") == estimate("0.00")
    expect term.told("?target=100") == estimate("100.00")

    term.enter(term.homework[2], excused)
    expect term.told() == needed("20.00")
    expect term.told("?target=50") == secured
  })
}

test "a final that has been marked has no estimate, whatever is open" {
  with_server(() => {
    term = course_a()
    term.course.release(term.add_midterm())
    term.enter(term.homework[0], graded(9))
    term.enter(term.exam, graded(50))
    expect term.grade() == "76.66"
    expect term.told() == `{"status":"already_marked"}`
  })
}

// ## Categories that have more to come

test "nothing is promised from the first homework, until the teacher says that it's the last" {
  with_server(() => {
    course = open_course()
    homework = category(course.homework, "Homework", 70, more_to_come: true)
    exams = category(course.exams, "Final", 30)
    ann = start_term(course, [homework, exams], 1)
    bea = Term { ..ann, sam: course.add_student("Bea", course.open_section("Friday")) }
    ann.enter(ann.homework[0], graded(9))
    bea.enter(bea.homework[0], missing)

    expect ann.grade() == "90.00" and ann.told() == estimate("0.00")
    expect ann.told("?target=75") == estimate("40.00")
    expect ann.told("?target=100") == estimate("null")
    expect ann.told("?target=0") == secured
    expect bea.grade() == "0.00" and bea.told() == estimate("null")
    distribution = course.hana.client.get("{course.path}/distribution")
    expect distribution.json_at("course.mean") == "45.00"

    all_set = category(course.homework, "Homework", 70, more_to_come: false)
    expect course.put_categories([all_set, exams]).status() == 200
    expect ann.grade() == "90.00" and ann.told() == secured
    expect ann.told("?target=75") == needed("40.00")
    expect bea.grade() == "0.00" and bea.told() == out_of_reach("30.00")
    expect course.hana.client.get("{course.path}/distribution").body == distribution.body
  })
}

test "a category with more to come may end at 0% or 100%, whatever scores it has" {
  with_server(() => {
    course = open_course()
    categories = [
      category(course.homework, "Homework", 40, more_to_come: true),
      category(course.quizzes, "Midterm", 40),
      category(course.exams, "Final", 20),
    ]

    term = start_term(course, categories, 1)
    midterm = term.add_midterm()
    course.release(midterm)
    term.enter(term.homework[0], graded(5))
    term.enter(midterm, graded(80))
    expect term.grade() == "65.00" and term.told() == estimate("40.00")
    expect term.told("?target=32") == secured
    expect term.told("?target=32.01") == estimate("0.00")
    expect term.told("?target=92") == estimate("null")
    expect term.told("?target=92.01") == out_of_reach("92.00")
  })
}

test "a category with more to come is open even if it holds the final" {
  with_server(() => {
    course = open_course()
    categories = [
      category(course.homework, "Homework", 40),
      category(course.exams, "Exams", 60, more_to_come: true),
    ]

    term = start_term(course, categories, 1)
    midterm = course.assign(course.exams, 100)
    term.enter(term.homework[0], graded(10))

    // Its scores are hidden like any others until they're released.
    term.enter(midterm, graded(80))
    expect term.grade() == "100.00" and term.told("?target=70") == estimate("50.00")

    course.release(midterm)
    expect term.grade() == "88.00" and term.told() == estimate("0.00")
    expect term.told("?target=40") == secured
    expect term.told("?target=40.01") == estimate("0.00")
    expect term.told("?target=70") == estimate("20.00")

    term.enter(term.exam, graded(50))
    expect term.grade() == "79.00" and term.told() == `{"status":"already_marked"}`
  })
}
