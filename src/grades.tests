import keys
import server/scenarios
import ./essay_class { essay_class }
import ./school { excused, graded, late, missing, open_course, with_server }

with scenarios
with keys.Keys, KeyChecks = school.test_keys()

test "a student's grade has the weights, the penalty, the drop and the excuse in it" {
  with_server(() => {
    course = open_course()
    monday = course.open_section("Monday")
    sam = course.add_student("Sam", monday)
    for (category_id, possible, mark) in [
      (course.homework, 10, copy missing),
      (course.homework, 100, late(80, 2)),  // This earns 60, and is dropped.
      (course.homework, 90, graded(90)),
      (course.quizzes, 20, graded(15)),
      (course.quizzes, 20, copy excused),
      (course.exams, 100, graded(70)),
    ] {
      assignment = course.assign(category_id, possible)
      expect monday.assistant.enter(assignment, sam, mark).status() == 204
      course.release(assignment)
    }

    exam = course.assign(course.exams, 100, is_final: true)
    path = "{course.path}/grades/{sam.id}"
    shown = sam.client.get(path)
    expect shown.json_at("grade") == "77.00"  // 30% of 90, 20% of 75 and 50% of 70
    expect shown.json_at("categories.0.work.1.earned") == "60.00"
    expect shown.json_at("categories.0.work.1.is_dropped") == "true"
    expect shown.json_at("categories.1.possible") == "20.00"
    expect shown.json_at("final_exam")
      == `{"status":"needed","points":2.00,"points_possible":100.00}`
    expect sam.client.get("{path}?target=80.5").json_at("final_exam.points") == "84.00"
    expect sam.client.get("{path}?target=90").json_at("final_exam.best_grade") == "84.50"
    expect sam.client.get("{path}?target=101").status() == 400

    expect monday.assistant.enter(exam, sam, graded(84)).status() == 204
    course.release(exam)
    expect sam.client.get("{course.path}/grades").json_at("items.0")
      == `{"student_id":5,"name":"Sam","section_id":1,"standing":"running","grade":80.50,`
        + `"letter":"B","target":60.00,"final_exam":{"status":"already_marked"}}`
  })
}

test "a score counts for a student only while it's released" {
  with_server(() => {
    course = open_course()
    monday = course.open_section("Monday")
    (ada, sam) = (monday.assistant, course.add_student("Sam", monday))
    (quiz, path) = (course.assign(course.quizzes, 10), "{course.path}/grades/{sam.id}")
    before = sam.client.get(path).body
    expect ada.enter(quiz, sam, graded(7)).status() == 204

    expect sam.client.get(path).body == before and ada.client.get(path).body == before
    expect sam.client.get("{path}?scores=all").status() == 403
    expect sam.client.get("{course.path}/grades?scores=all").status() == 403
    expect ada.client.get("{path}?scores=all").json_at("grade") == "70.00"
    expect ada.client.get("{course.path}/grades?scores=all").json_at("items.0.grade") == "70.00"

    course.release(quiz)
    expect sam.client.get(path).json_at("grade") == "70.00"
    expect course.tess.client.delete("{quiz}/release").status() == 204
    expect sam.client.get(path).body == before
  })
}

test "a grade is seen by its student, their assistant and the teacher, and by nobody else" {
  with_server(() => {
    course = open_course()
    (monday, friday) = (course.open_section("Monday"), course.open_section("Friday"))
    (sam, sue) = (course.add_student("Sam", monday), course.add_student("Sue", monday))
    people = [sam, monday.assistant, course.tess, sue, friday.assistant, course.hana]
    statuses = people.map(person => person.client.get("{course.path}/grades/{sam.id}").status())
    expect statuses == [200, 200, 200, 404, 404, 403]

    sizes =
      people[..5].map(person => person.client.get("{course.path}/grades").int_at("items.size"))
    expect sizes == [1, 2, 2, 1, 0]
    expect course.hana.client.get("{course.path}/grades").status() == 403
    expect school.admin().get("{course.path}/grades").status() == 404
  })
}

test "a student who's withdrawn and enrolled again has their scores back" {
  with_server(() => {
    course = open_course()
    monday = course.open_section("Monday")
    (tess, sam) = (course.tess, course.add_student("Sam", monday))
    (quiz, path) = (course.assign(course.quizzes, 10), "{course.path}/grades/{sam.id}?scores=all")
    expect tess.enter(quiz, sam, graded(7)).status() == 204
    expect tess.client.delete("{course.path}/students/{sam.id}").status() == 204
    expect tess.client.get(path).status() == 404
    expect course.place(sam, monday).status() == 204
    expect tess.client.get(path).json_at("grade") == "70.00"
  })
}

test "a grade is judged by its course's target, unless the request names another" {
  with_server(() => {
    course = open_course()
    sam = course.add_student("Sam", course.open_section("Monday"))
    expect course.tess.client.patch(course.path, `{"target_grade":72.5}`).status() == 200
    for (query, target) in [("", "72.50"), ("?target=40", "40.00")] {
      expect sam.client.get("{course.path}/grades/{sam.id}{query}").json_at("target") == target
      expect sam.client.get("{course.path}/grades{query}").json_at("items.0.target") == target
    }

    honors = school.new_course(1, "Honors").put("target_grade", 85)
    expect course.tess.create(honors).json_at("target_grade") == "85.00"
  })
}

test "an empty target or target letter counts as left out" {
  with_server(() => {
    class = essay_class()
    path = "{class.course.path}/grades/{class.ann.id}"
    for (query, target) in [
      ("target=", "60.00"),
      ("target_letter=", "60.00"),
      ("target=&target_letter=B", "80.00"),
      ("target=75&target_letter=", "75.00"),
    ] {
      expect class.ann.client.get("{path}?{query}").json_at("target") == target
    }
  })
}

test "a deleted assignment is gone for a withdrawn student too" {
  with_server(() => {
    course = open_course()
    monday = course.open_section("Monday")
    (tess, sam) = (course.tess, course.add_student("Sam", monday))
    (kept, deleted) = (course.assign(course.quizzes, 10), course.assign(course.quizzes, 10))
    for (quiz, points) in [(kept, 8), (deleted, 9)] {
      course.release(quiz)
      expect tess.enter(quiz, sam, graded(points)).status() == 204
    }

    // Each score was entered after its release, and is seen at once.
    path = "{course.path}/grades/{sam.id}"
    expect sam.client.get(path).json_at("grade") == "85.00"

    expect course.withdraw(sam).status() == 204 and tess.client.delete(deleted).status() == 204
    expect course.place(sam, monday).status() == 204
    expect sam.client.get(path).json_at("grade") == "80.00"
  })
}
