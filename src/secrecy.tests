// Each test plays a scene twice, with a secret and without it. Then the outsiders call every GET
// route, including any that's added later, and must get the same statuses, headers and bodies.
import keys
import server/scenarios
import server/two_worlds { Worlds }
import ./school { Course, Person, excused, graded, late, missing, open_course, with_server }

with scenarios
with keys.Keys, KeyChecks = school.test_keys()

// Trying one write for one outsider repeats all of the reads, which for these would take ten
// minutes. So each scene sends the ones that touch scores itself. A write that's added later is
// tried.
const known_writes: [Str] = [
  "POST /accounts",
  "POST /accounts/:id/token",
  "POST /courses/:course/assignments",
  "PATCH /courses/:course/assignments/:assignment",
  "DELETE /courses/:course/assignments/:assignment",
  "PUT /courses/:course/assignments/:assignment/release",
  "DELETE /courses/:course/assignments/:assignment/release",
  "PUT /courses/:course/categories",
  "POST /courses",
  "PATCH /courses/:course",
  "POST /departments",
  "PATCH /departments/:id",
  "PUT /courses/:course/assignments/:assignment/scores/:student",
  "DELETE /courses/:course/assignments/:assignment/scores/:student",
  "POST /courses/:course/sections",
  "DELETE /courses/:course/sections/:section",
  "PUT /courses/:course/sections/:section/assistants/:assistant",
  "DELETE /courses/:course/sections/:section/assistants/:assistant",
  "PUT /courses/:course/students/:student",
  "DELETE /courses/:course/students/:student",
]

// The teacher's answers to these depend on the scores, so an outsider's mustn't.
fn try_to_change(outsiders: [Person], assignment: Str, student: Person) {
  for outsider in outsiders {
    _ = outsider.enter(assignment, student, graded(1))
    _ = outsider.client.delete("{assignment}/scores/{student.id}")
    _ = outsider.client.patch(assignment, `{"points_possible":1}`)
    _ = outsider.client.delete(assignment)
  }
}

// The routes are found without help, but not every pair of a student and a query's value.
fn ask_about(edit worlds: Worlds, course: Course, student: Person) {
  queries = ["", "?scores=all", "?target=75", "?target_letter=B"]
  for route in ["grades", "grades/{student.id}", "distribution"] {
    worlds.also_get(queries.map(query => "{course.path}/{route}{query}"))
  }
}

test "a student and a head can't tell that unreleased scores have been entered" {
  set_time_limit(5m)
  two_worlds.run(with_server, worlds => {
    course = open_course()
    monday = course.open_section("Monday")
    (ada, sam) = (monday.assistant, course.add_student("Sam", monday))
    essay = course.assign(course.homework, 10)
    expect ada.enter(essay, sam, graded(6)).status() == 204
    course.release(essay)

    drafts = [graded(3), late(9, 1), copy missing, copy excused].map(
      mark => (course.assign(course.homework, 10), mark)
    )
    exam = course.assign(course.exams, 10, is_final: true)
    _ = worlds.secretly(owner: ada.client, outsiders: [sam.client, course.hana.client], () => {
      for (draft, mark) in drafts { expect ada.enter(draft, sam, mark).status() == 204 }
      ada.enter(exam, sam, graded(7))
    })

    try_to_change([sam, course.hana], exam, sam)
    ask_about(edit worlds, course, sam)
  }, except: known_writes)
}

test "a student and a head can't tell what a withheld score was changed to" {
  set_time_limit(5m)
  two_worlds.run(with_server, worlds => {
    course = open_course()
    monday = course.open_section("Monday")
    (ada, sam) = (monday.assistant, course.add_student("Sam", monday))
    quiz = course.assign(course.quizzes, 10)
    expect ada.enter(quiz, sam, graded(6)).status() == 204
    course.release(quiz)
    expect sam.client.get("{course.path}/grades/{sam.id}").json_at("grade") == "60.00"
    expect course.tess.client.delete("{quiz}/release").status() == 204

    _ = worlds.secretly_either(
      owner: ada.client,
      outsiders: [sam.client, course.hana.client],
      () => ada.enter(quiz, sam, graded(10)),
      () => ada.client.delete("{quiz}/scores/{sam.id}"),
    )

    try_to_change([sam, course.hana], quiz, sam)
    ask_about(edit worlds, course, sam)
  }, except: known_writes)
}

test "a classmate and another section's assistant can't tell that a student has a released score" {
  set_time_limit(5m)
  two_worlds.run(with_server, worlds => {
    course = open_course()
    (monday, friday) = (course.open_section("Monday"), course.open_section("Friday"))
    (sam, sue) = (course.add_student("Sam", monday), course.add_student("Sue", monday))
    _ = course.add_student("Sol", friday)
    quiz = course.assign(course.quizzes, 10)
    course.release(quiz)

    _ = worlds.secretly(
      owner: sam.client,
      outsiders: [sue.client, friday.assistant.client],
      () => monday.assistant.enter(quiz, sam, graded(9)),
    )

    try_to_change([sue, friday.assistant], quiz, sam)
    ask_about(edit worlds, course, sam)
  }, except: known_writes)
}
