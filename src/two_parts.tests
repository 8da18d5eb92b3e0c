// People who have two parts at once, or one after another. Neither part may widen the other.
import keys
import tasks
import server/scenarios
import ./school { Course, Person, graded, open_course, with_server }

with scenarios
with keys.Keys, KeyChecks = school.test_keys()

// The statuses of reading a student's grade, entering their score and removing it.
fn tries(person: Person, course: Course, assignment: Str, student: Person) -> List<Int> {
  [
    person.client.get("{course.path}/grades/{student.id}?scores=all").status(),
    person.enter(assignment, student, graded(1)).status(),
    person.client.delete("{assignment}/scores/{student.id}").status(),
  ]
}

test "a head who assists grades their own section, and compares only released scores" {
  with_server(() => {
    course = open_course()
    (monday, friday) = (course.open_section("Monday"), course.open_section("Friday"))
    (sam, sol) = (course.add_student("Sam", monday), course.add_student("Sol", friday))
    (hana, quiz) = (course.hana, course.assign(course.quizzes, 10))
    expect course.appoint(hana, monday).status() == 204
    expect course.tess.enter(quiz, sol, graded(4)).status() == 204

    expect tries(hana, course, quiz, sam) == [200, 204, 204]
    expect tries(hana, course, quiz, sol) == [404, 404, 404]
    expect hana.enter(quiz, sam, graded(8)).status() == 204
    expect hana.sees("{quiz}/scores", "score.points") == "Sam 8.00"
    expect hana.sees("{course.path}/grades?scores=all", "grade") == "Sam 80.00"
    expect hana.client.put("{quiz}/release", "").status() == 403

    path = "{course.path}/distribution"
    expect hana.client.get("{path}?scores=all").status() == 403
    expect hana.client.get(path).int_at("course.without_grade") == 2
    course.release(quiz)
    expect hana.client.get(path).json_at("course.mean") == "60.00"

    expect course.dismiss(hana, monday).status() == 204
    expect tries(hana, course, quiz, sam) == [403, 403, 403]
    expect hana.client.get(path).json_at("course.mean") == "60.00"
  })
}

test "a teacher who assists in one section still grades them all" {
  with_server(() => {
    course = open_course()
    (monday, friday) = (course.open_section("Monday"), course.open_section("Friday"))
    (sol, quiz) = (course.add_student("Sol", friday), course.assign(course.quizzes, 10))
    expect course.appoint(course.tess, monday).status() == 204
    expect tries(course.tess, course, quiz, sol) == [200, 204, 204]
  })
}

test "an assistant, a teacher or a head who studies another course is only a student there" {
  with_server(() => {
    (course, other) = (open_course(), open_course("Biology"))
    (monday, lab) = (course.open_section("Monday"), other.open_section("Lab"))
    (quiz, draft) = (course.assign(course.quizzes, 10), other.assign(other.quizzes, 10))

    // Sam takes both courses, so Monday's assistant grades him in one and sits by him in the other.
    sam = course.add_student("Sam", monday)
    expect other.place(sam, lab).status() == 204
    expect other.tess.enter(draft, sam, graded(9)).status() == 204

    for person in [monday.assistant, course.tess, course.hana] {
      expect other.place(person, lab).status() == 204
      expect other.tess.enter(draft, person, graded(5)).status() == 204

      expect tries(person, other, draft, person) == [403, 403, 403]
      expect tries(person, other, draft, sam) == [403, 403, 403]
      expect person.client.get("{other.path}/grades/{sam.id}").status() == 404
      expect person.client.get("{draft}/scores").status() == 403
      expect person.client.get("{other.path}/distribution").status() == 403
      own = person.client.get("{other.path}/grades")
      expect own.int_at("items.size") == 1 and own.json_at("items.0.grade") == "null"
    }

    // Nor does the other course's assignment open under the path of the one where they're staff.
    ada = monday.assistant
    crossed = draft.replace(other.path, course.path)
    expect ada.client.get("{crossed}/scores").status() == 404
    expect tries(ada, course, crossed, sam) == [200, 404, 404]
    expect other.tess.client.get("{other.path}/grades/{sam.id}?scores=all").json_at("grade")
      == "90.00"

    expect ada.enter(quiz, sam, graded(7)).status() == 204
    expect ada.sees("{course.path}/grades?scores=all", "grade") == "Sam 70.00"
  })
}

test "an assistant who loses one of two sections keeps just the other" {
  with_server(() => {
    course = open_course()
    (monday, friday) = (course.open_section("Monday"), course.open_section("Friday"))
    (sam, sol) = (course.add_student("Sam", monday), course.add_student("Sol", friday))
    (ada, quiz) = (monday.assistant, course.assign(course.quizzes, 10))
    expect course.appoint(ada, friday).status() == 204
    expect ada.enter(quiz, sam, graded(8)).status() == 204
    expect ada.enter(quiz, sol, graded(4)).status() == 204
    expect ada.sees("{quiz}/scores", "score.points") == "Sam 8.00, Sol 4.00"

    expect course.dismiss(ada, monday).status() == 204
    expect tries(ada, course, quiz, sam) == [404, 404, 404]
    expect ada.sees("{quiz}/scores", "score.points") == "Sol 4.00"
    expect ada.sees("{quiz}/scores?section_id={monday.id}", "score") == ""
    expect ada.sees("{course.path}/grades?scores=all", "grade") == "Sol 40.00"
    expect course.tess.sees("{quiz}/scores", "score.points") == "Sam 8.00, Sol 4.00"
    expect tries(ada, course, quiz, sol) == [200, 204, 204]
  })
}

test "a score that's entered as its assistant loses the section is saved just if it's accepted" {
  with_server(() => {
    course = open_course()
    (monday, friday) = (course.open_section("Monday"), course.open_section("Friday"))
    (ada, sam) = (monday.assistant, course.add_student("Sam", monday))
    quiz = course.assign(course.quizzes, 10)
    expect course.appoint(ada, friday).status() == 204
    statuses = simulate(only: [], () => tasks.map_index(2, i => {
      if i == 0 { return ada.enter(quiz, sam, graded(8)).status() }
      course.dismiss(ada, monday).status()
    }))

    saved = course.tess.sees("{course.path}/grades?scores=all", "grade")
    expect (statuses == [204, 204] and saved == "Sam 80.00")
      or (statuses == [404, 204] and saved == "Sam null")
    expect ada.enter(quiz, sam, graded(9)).status() == 404
  })
}

test "a student who becomes an assistant can't reach their own old scores" {
  with_server(() => {
    course = open_course()
    monday = course.open_section("Monday")
    (sam, quiz) = (course.add_student("Sam", monday), course.assign(course.quizzes, 10))
    expect course.tess.enter(quiz, sam, graded(4)).status() == 204

    expect course.withdraw(sam).status() == 204 and course.appoint(sam, monday).status() == 204
    expect tries(sam, course, quiz, sam) == [404, 404, 404]
    expect sam.sees("{quiz}/scores", "score") == ""

    expect course.dismiss(sam, monday).status() == 204 and course.place(sam, monday).status() == 204
    expect tries(sam, course, quiz, sam) == [403, 403, 403]
    course.release(quiz)
    expect sam.sees("{course.path}/grades", "grade") == "Sam 40.00"
  })
}
