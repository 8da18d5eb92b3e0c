// Who can see and change what, across all of the routes.
import keys
import server/access_test { Customer }
import server/request_search
import server/scenarios
import server/test_db
import ./school { Course, Person, excused, graded, late, missing, open_course, with_server }

with scenarios
with keys.Keys, KeyChecks = school.test_keys()

// These try a few reads after every kind of mark. secrecy.tests tries all the routes, headers too.
fn all_seen_by(person: Person, course: Course, student: Person, assignment: Str) -> List<Text> {
  var seen = List<Text>()
  for route in ["", "/categories", "/sections", "/students", "/assignments"] {
    seen.push(person.client.get("{course.path}{route}").body)
  }

  seen.push(person.client.get("{assignment}/scores").body)
  for route in ["/grades", "/grades/{student.id}", "/distribution"] {
    for query in ["", "?target=75", "?target_letter=B", "?scores=all"] {
      seen.push(person.client.get("{course.path}{route}{query}").body)
    }
  }

  seen
}

test "no reply tells a student or a head that an unreleased score has been entered" {
  with_server(() => {
    course = open_course()
    monday = course.open_section("Monday")
    (ada, sam) = (monday.assistant, course.add_student("Sam", monday))
    essay = course.assign(course.homework, 10)
    expect ada.enter(essay, sam, graded(6)).status() == 204
    course.release(essay)

    for draft in [course.assign(course.homework, 10), course.assign(course.exams, 10, true)] {
      before = [sam, course.hana, ada].map(person => all_seen_by(person, course, sam, draft))
      for mark in [graded(3), late(9, 1), copy missing, copy excused] {
        expect ada.enter(draft, sam, mark).status() == 204
        expect all_seen_by(sam, course, sam, draft) == before[0]
        expect all_seen_by(course.hana, course, sam, draft) == before[1]
        expect all_seen_by(ada, course, sam, draft) != before[2]
      }
    }
  })
}

test "no reply tells a classmate or another section's assistant what a student scored" {
  with_server(() => {
    course = open_course()
    (monday, friday) = (course.open_section("Monday"), course.open_section("Friday"))
    (sam, sue) = (course.add_student("Sam", monday), course.add_student("Sue", monday))
    quiz = course.assign(course.quizzes, 10)
    course.release(quiz)

    outsiders = [sue, friday.assistant]
    before = outsiders.map(person => all_seen_by(person, course, sam, quiz))
    expect monday.assistant.enter(quiz, sam, graded(9)).status() == 204
    expect outsiders.map(person => all_seen_by(person, course, sam, quiz)) == before
  })
}

// ## The rows that a statement can reach
// Today's handlers also look the student up and hide unreleased scores, so no reply would show a
// slip in these rules. A new handler may rely on them alone.

const no_parts = Parts { teaches: false, assists: false, studies: false, heads: false }

fn in_first_course(person: Person, parts: Parts, is_closed: Bool = false) -> Participant {
  Participant { course_id: 1, account_id: person.id, parts, is_closed }
}

// Each score in these scenes has different points, which serve as its name.
fn points_in(rows: sql.Rows<Scores>) -> List<Int> {
  with db.Pool = db.new_pool(), db.Db = test_db.of_scene() {
    db.all<Int>("select points::bigint from {rows} order by points")
  }
}

test "a statement reaches only the scores that its caller may see" {
  with_server(() => {
    (course, other) = (open_course(), open_course("Biology"))
    (monday, friday) = (course.open_section("Monday"), course.open_section("Friday"))
    (sam, sue) = (course.add_student("Sam", monday), course.add_student("Sue", monday))
    sol = course.add_student("Sol", friday)
    (quiz, draft) = (course.assign(course.quizzes, 100), course.assign(course.quizzes, 100))
    course.release(quiz)
    for (student, points) in [(sam, 1), (sue, 2), (sol, 3)] {
      expect course.tess.enter(quiz, student, graded(points)).status() == 204
      expect course.tess.enter(draft, student, graded(points + 10)).status() == 204
    }

    lab = other.assign(other.quizzes, 100)
    other.release(lab)
    expect other.place(sam, other.open_section("Lab")).status() == 204
    expect other.tess.enter(lab, sam, graded(99)).status() == 204

    student = in_first_course(sam, Parts { ..no_parts, studies: true })
    expect points_in(student.scores()) == [1]

    assistant = in_first_course(monday.assistant, Parts { ..no_parts, assists: true })
    expect points_in(assistant.scores()) == [1, 2, 11, 12]
    expect points_in(Grader { participant: assistant }.scores().read_only()) == [1, 2, 11, 12]

    teacher = in_first_course(course.tess, Parts { ..no_parts, teaches: true })
    expect points_in(teacher.scores()) == [1, 2, 3, 11, 12, 13]
    expect points_in(Reviewer { participant: teacher }.scores(:all)) == [1, 2, 3, 11, 12, 13]

    head = in_first_course(course.hana, Parts { ..no_parts, heads: true })
    expect head.scores() fails error.Error { status: 403, .. }
    expect points_in(Reviewer { participant: head }.scores(:released)) == [1, 2, 3]
    expect Reviewer { participant: head }.scores(:all) fails error.Error { status: 403, .. }
  })
}

fn add_zero(grader: Grader, student: Person) -> sql.Statement {
  """
    insert into {grader.scores()} (course_id, assignment_id, points_possible, student_id, status, points)
    values (1, 1, 10, {student.id}, 'graded', 0)
    """
}

test "an assistant's statement can't add a score outside their section" {
  with_server(() => {
    course = open_course()
    (monday, friday) = (course.open_section("Monday"), course.open_section("Friday"))
    (sam, sol) = (course.add_student("Sam", monday), course.add_student("Sol", friday))
    _ = course.assign(course.quizzes, 10)

    assistant = in_first_course(monday.assistant, Parts { ..no_parts, assists: true })
    expect school.database_refuses(add_zero(Grader { participant: assistant }, sol))
    expect not school.database_refuses(add_zero(Grader { participant: assistant }, sam))
    expect test_db.rows("select student_id from score") == [["{sam.id}"]]
  })
}

test "in a closed course, a statement can only add a score for an incomplete student" {
  with_server(() => {
    course = open_course()
    monday = course.open_section("Monday")
    (sam, sue) = (course.add_student("Sam", monday), course.add_student("Sue", monday))
    _ = course.assign(course.quizzes, 10)
    expect not school.database_refuses(
      "update enrollment set is_incomplete = true where student_id = {sue.id}"
    )

    teacher = in_first_course(course.tess, Parts { ..no_parts, teaches: true }, is_closed: true)
    grader = Grader { participant: teacher }
    expect school.database_refuses(add_zero(grader, sam))
    expect not school.database_refuses(add_zero(grader, sue))
  })
}

// ## Tests that find each route by themselves, including any that's added later

fn set_up_course(name: Str) -> Customer {
  course = open_course(name)
  (monday, friday) = (course.open_section("{name} Monday"), course.open_section("{name} Friday"))
  (ada, sam) = (monday.assistant, course.add_student("{name} Sam", monday))
  sue = course.add_student("{name} Sue", monday)
  (essay, _) = (course.assign(course.homework, 10), course.assign(course.exams, 10, true))
  _ = ada.enter(essay, sam, graded(6))
  course.release(essay)

  (tess, hana) = (course.tess.client, course.hana.client)
  _ = tess.put("{course.path}/categories", tess.get("{course.path}/categories").body)
  fridays_post = "{course.path}/sections/{friday.id}/assistants/{friday.assistant.id}"
  Customer {
    people: [tess, ada.client, hana, sam.client],
    refused: [
      (sam.client, "POST PUT PATCH DELETE /courses/*"),
      (hana, "POST PUT PATCH DELETE /courses/*"),
    ],
    never_changes: [
      ([sam.client, hana], "select * from score"),
      ([ada.client], "select * from assignment"),
      ([ada.client], "select * from category"),
      ([ada.client], "select * from enrollment"),
      ([ada.client], "select * from assistant"),
    ],
    leavers: [
      (sue.client, tess.new_request("DELETE", "{course.path}/students/{sue.id}", "")),
      (friday.assistant.client, tess.new_request("DELETE", fridays_post, "")),
    ],
  }
}

test "each route keeps courses apart" {
  set_time_limit(5m)
  access_test.run(
    with_server,
    set_up_course,
    [
      // Only the admin can call these, which main.tests checks.
      :untested("POST /accounts"),
      :untested("POST /accounts/:id/token"),
      :untested("POST /departments"),
      :untested("PATCH /departments/:id"),

      // These courses aren't ready to close. Their own scenes try these in each role, and as a
      // stranger.
      :untested("PUT /courses/:course/closing"),
      :untested("GET /courses/:course/final-grades"),

      // People and departments belong to the whole school, so a teacher may enroll anyone.
      :shared_reply("GET /accounts"),
      :shared_reply("GET /departments"),
      :shared_input("POST /courses", "department_id"),
      :shared_input("PUT /courses/:course/students/:student", "student"),
      :shared_input("PUT /courses/:course/sections/:section/assistants/:assistant", "assistant"),

      // Someone who leaves a course keeps their account.
      :outlives_removal("GET /me"),
    ],
    read_rows: test_db.rows,
  )
}

const admin_routes: [Str] = [
  "POST /accounts",
  "POST /accounts/:id/token",
  "POST /departments",
  "PATCH /departments/:id",
]

test "no request breaks a rule or gets a 500" (seed: request_search.Seed) {
  set_time_limit(5m)
  request_search.run(with_server, seed, set_up_course, admin_routes, requests: 200)
}
