import keys
import tasks
import server/scenarios { kill, start }
import ./school { excused, graded, late, missing, open_course, with_server }

with scenarios
with keys.Keys, KeyChecks = school.test_keys()

test "an assistant enters scores for their own section alone" {
  with_server(() => {
    course = open_course()
    (monday, friday) = (course.open_section("Monday"), course.open_section("Friday"))
    (sam, sol) = (course.add_student("Sam", monday), course.add_student("Sol", friday))
    (ada, essay) = (monday.assistant, course.assign(course.homework, 10))

    expect ada.enter(essay, sam, graded(8)).status() == 204
    expect ada.enter(essay, sol, graded(8)).status() == 404
    expect course.tess.enter(essay, sol, graded(7)).status() == 204
    expect ada.enter(essay, sol, graded(8)).status() == 404
    expect ada.client.delete("{essay}/scores/{sol.id}").status() == 404
    expect ada.client.get("{essay}/scores").int_at("items.size") == 1
    expect course.tess.client.get("{essay}/scores").json_at("items.1.score.points") == "7.00"

    for outsider in [sam, course.hana] {
      expect outsider.enter(essay, sam, graded(10)).status() == 403
      expect outsider.client.get("{essay}/scores").status() == 403
    }

    // The score goes with the student.
    expect course.place(sam, friday).status() == 204
    expect ada.enter(essay, sam, graded(9)).status() == 404
    expect friday.assistant.client.get("{essay}/scores").json_at("items.0.score.points") == "8.00"
  })
}

test "each kind of mark replaces the last, and outlasts a restart" {
  with_server(() => {
    course = open_course()
    monday = course.open_section("Monday")
    (ada, sam) = (monday.assistant, course.add_student("Sam", monday))
    essay = course.assign(course.homework, 10)
    for mark in [`{"status":"late","points":9.25,"days_late":2}`, missing, excused] {
      expect ada.enter(essay, sam, mark).status() == 204
      kill()
      start([])
      expect ada.client.get("{essay}/scores").json_at("items.0.score") == mark
    }

    expect course.tess.client.delete(essay).text_at("code") == "has_scores"
    expect ada.client.delete("{essay}/scores/{sam.id}").status() == 204
    expect ada.client.get("{essay}/scores").json_at("items.0.score") == "null"
    expect course.tess.client.delete(essay).status() == 204
  })
}

test "a score is never negative, or more than the points possible" {
  with_server(() => {
    course = open_course()
    (tess, sam) = (course.tess, course.add_student("Sam", course.open_section("Monday")))
    essay = course.assign(course.homework, 10)
    for mark in [graded(-1), graded(11), late(11, 1), late(5, 0), `{"status":"graded"}`] {
      expect tess.enter(essay, sam, mark).status() == 400
    }

    expect tess.enter(essay, sam, graded(10)).status() == 204
    expect tess.client.patch(essay, `{"points_possible":9.99}`).status() == 409
    expect school.database_refuses("update score set points = 10.01")

    // Raising the points possible makes room for a higher score.
    expect tess.client.patch(essay, `{"points_possible":11}`).status() == 200
    expect tess.enter(essay, sam, graded(11)).status() == 204
    expect tess.client.patch(essay, `{"points_possible":10}`).text_at("code") == "too_few_points"
  })
}

test "a score isn't entered while the points possible are lowered beneath it" {
  with_server(() => {
    course = open_course()
    (tess, sam) = (course.tess, course.add_student("Sam", course.open_section("Monday")))
    essay = course.assign(course.homework, 10)
    statuses = tasks.map_index(2, i => {
      if i == 0 { return tess.enter(essay, sam, graded(10)).status() }
      tess.client.patch(essay, `{"points_possible":5}`).status()
    })

    expect statuses == [204, 409] or statuses == [400, 200]
  })
}

test "when two graders enter a score at once, one of them is kept whole" {
  with_server(() => {
    course = open_course()
    monday = course.open_section("Monday")
    (sam, essay) = (course.add_student("Sam", monday), course.assign(course.homework, 10))
    entries = [(course.tess, graded(10)), (monday.assistant, late(4, 2))]
    expect tasks.map_index(2, i => entries[i].0.enter(essay, sam, entries[i].1).status())
      == [204, 204]

    kept = course.tess.client.get("{essay}/scores").json_at("items.0.score")
    expect kept == `{"status":"graded","points":10.00}`
      or kept == `{"status":"late","points":4.00,"days_late":2}`
  })
}

test "a score that's changed and removed at once ends as the new one, or as none" {
  with_server(() => {
    course = open_course()
    monday = course.open_section("Monday")
    (sam, essay) = (course.add_student("Sam", monday), course.assign(course.homework, 10))
    expect course.tess.enter(essay, sam, graded(3)).status() == 204
    remover = each(0, 1)
    statuses = simulate(only: [], () => tasks.map_index(2, i => {
      if i == remover {
        return course.tess.client.delete("{essay}/scores/{sam.id}").status()
      }

      monday.assistant.enter(essay, sam, graded(10)).status()
    }))

    kept = course.tess.client.get("{essay}/scores").json_at("items.0.score")
    expect statuses == [204, 204]
    expect kept == "null" or kept == `{"status":"graded","points":10.00}`
  })
}
