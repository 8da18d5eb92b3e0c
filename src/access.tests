// Who can see and change what, across all of the routes.
import keys
import server/access_test { Customer }
import server/request_search
import server/scenarios
import server/test_db
import ./school { Course, Person, excused, graded, late, missing, open_course, with_server }

with scenarios
with keys.Keys, KeyChecks = school.test_keys()

// These try a few reads after every kind of mark. secrecy.tests tries all the routes, headers too.
fn all_seen_by(person: Person, course: Course, student: Person, assignment: Str) -> List<Text> {
  var seen = List<Text>()
  for route in ["", "/categories", "/sections", "/students", "/assignments"] {
    seen.push(person.client.get("{course.path}{route}").body)
  }

  seen.push(person.client.get("{assignment}/scores").body)
  for route in ["/grades", "/grades/{student.id}", "/distribution"] {
    for query in ["", "?target=75", "?scores=all"] {
      seen.push(person.client.get("{course.path}{route}{query}").body)
    }
  }

  seen
}

test "no reply tells a student or a head that an unreleased score has been entered" {
  with_server(() => {
    course = open_course()
    monday = course.open_section("Monday")
    (ada, sam) = (monday.assistant, course.add_student("Sam", monday))
    essay = course.assign(course.homework, 10)
    expect ada.enter(essay, sam, graded(6)).status() == 204
    course.release(essay)

    for draft in [course.assign(course.homework, 10), course.assign(course.exams, 10, true)] {
      before = [sam, course.hana, ada].map(person => all_seen_by(person, course, sam, draft))
      for mark in [graded(3), late(9, 1), copy missing, copy excused] {
        expect ada.enter(draft, sam, mark).status() == 204
        expect all_seen_by(sam, course, sam, draft) == before[0]
        expect all_seen_by(course.hana, course, sam, draft) == before[1]
        expect all_seen_by(ada, course, sam, draft) != before[2]
      }
    }
  })
}

test "no reply tells a classmate or another section's assistant what a student scored" {
  with_server(() => {
    course = open_course()
    (monday, friday) = (course.open_section("Monday"), course.open_section("Friday"))
    (sam, sue) = (course.add_student("Sam", monday), course.add_student("Sue", monday))
    quiz = course.assign(course.quizzes, 10)
    course.release(quiz)

    outsiders = [sue, friday.assistant]
    before = outsiders.map(person => all_seen_by(person, course, sam, quiz))
    expect monday.assistant.enter(quiz, sam, graded(9)).status() == 204
    expect outsiders.map(person => all_seen_by(person, course, sam, quiz)) == before
  })
}

// ## Tests that find each route by themselves, including any that's added later

fn set_up_course(name: Str) -> Customer {
  course = open_course(name)
  (monday, _) = (course.open_section("{name} Monday"), course.open_section("{name} Friday"))
  (ada, sam) = (monday.assistant, course.add_student("{name} Sam", monday))
  _ = course.add_student("{name} Sue", monday)
  (essay, _) = (course.assign(course.homework, 10), course.assign(course.exams, 10, true))
  _ = ada.enter(essay, sam, graded(6))
  course.release(essay)

  (tess, hana) = (course.tess.client, course.hana.client)
  _ = tess.put("{course.path}/categories", tess.get("{course.path}/categories").body)
  Customer {
    people: [tess, ada.client, hana, sam.client],
    refused: [
      (sam.client, "POST PUT PATCH DELETE /courses/*"),
      (hana, "POST PUT PATCH DELETE /courses/*"),
    ],
    never_changes: [
      ([sam.client, hana], "select * from score"),
      ([ada.client], "select * from assignment"),
      ([ada.client], "select * from category"),
      ([ada.client], "select * from enrollment"),
      ([ada.client], "select * from assistant"),
    ],
  }
}

test "each route keeps courses apart" {
  set_time_limit(5m)
  access_test.run(
    with_server,
    set_up_course,
    [
      // Only the admin can call these, which main.tests checks.
      :untested("POST /accounts"),
      :untested("POST /accounts/:id/token"),
      :untested("POST /departments"),
      :untested("PATCH /departments/:id"),

      // People and departments belong to the whole school, so a teacher may enroll anyone.
      :shared_reply("GET /accounts"),
      :shared_reply("GET /departments"),
      :shared_input("POST /courses", "department_id"),
      :shared_input("PUT /courses/:course/students/:student", "student"),
      :shared_input("PUT /courses/:course/sections/:section/assistants/:assistant", "assistant"),
    ],
    read_rows: test_db.rows,
  )
}

const admin_routes: [Str] = [
  "POST /accounts",
  "POST /accounts/:id/token",
  "POST /departments",
  "PATCH /departments/:id",
]

test "no request breaks a rule or gets a 500" (seed: request_search.Seed) {
  set_time_limit(5m)
  request_search.run(with_server, seed, set_up_course, admin_routes, requests: 200)
}
