// What can and can't be changed while a course is closed.
import keys
import tasks
import server/scenarios { Reply }
import ./school { assignment_body, graded, is_conflict, with_server }
import ./small_class { Class, as_missing, closed_class, more_time_for, open_class }

with scenarios
with keys.Keys, KeyChecks = school.test_keys()

// The writes that a closed course refuses.
type Write =
  | enter_score
  | change_score
  | remove_score
  | change_letters
  | change_rounding
  | change_weights
  | add_assignment
  | change_points
  | remove_assignment
  | release
  | withhold
  | add_section
  | remove_section
  | enroll
  | move
  | withdraw

fn send(class: Class, write: Write) -> Reply {
  (course, tess, ada) = (class.course, class.course.tess.client, class.monday.assistant)
  match write {
    :enter_score => ada.enter(class.h3, class.bea, graded(20))
    :change_score => ada.enter(class.h1, class.bea, graded(1))
    :remove_score => ada.client.delete("{class.h1}/scores/{class.bea.id}")
    :change_letters => tess.patch(course.path, `{"letters":[{"letter":"P","from":0}]}`)
    :change_rounding => tess.patch(course.path, `{"rounds_grades":true}`)
    :change_weights => course.put_categories([
      `{"id":1,"name":"Homework","weight":50}`,
      `{"id":3,"name":"Exams","weight":50}`,
    ])
    :add_assignment => tess.post("{course.path}/assignments", assignment_body(course.exams, 10))
    :change_points => tess.patch(class.h1, `{"points_possible":20}`)
    :remove_assignment => tess.delete(class.h1)
    :release => tess.put("{class.h1}/release", "")
    :withhold => class.withhold(class.h1)
    :add_section => tess.post("{course.path}/sections", `{"name":"Sunday"}`)
    :remove_section => tess.delete("{course.path}/sections/{class.friday.id}")
    :enroll => course.place(class.dan, class.monday)
    :move => course.place(class.cal, class.friday)
    :withdraw => course.withdraw(class.bea)
  }
}

test "a closed course refuses writes, and its reports stay as they were" {
  with_server(() => {
    class = closed_class()
    before = class.report(class.bea).body
    for write in Write.all { expect is_conflict(send(class, write), "course_closed") }
    expect class.report(class.bea).body == before
  })
}

test "someone who may not make a write isn't told that the course is closed" {
  with_server(() => {
    class = closed_class()
    abe = class.friday.assistant
    for student in [class.bea, class.cal] {
      expect abe.enter(class.h1, student, graded(1)).status() == 404
      expect abe.client.delete("{class.h1}/scores/{student.id}").status() == 404
      expect student.enter(class.h1, student, graded(10)).status() == 403
    }

    expect class.course.tess.enter(class.h1, class.dan, graded(1)).status() == 404
    expect abe.client.patch(class.course.path, `{"title":"Mine"}`).status() == 403
    expect class.dan.client.patch(class.course.path, `{"title":"Mine"}`).status() == 404
  })
}

test "assistants are still appointed and dismissed, and mark an incomplete student's work" {
  with_server(() => {
    class = closed_class()
    abe = class.friday.assistant
    expect class.course.dismiss(abe, class.friday).status() == 204
    expect class.course.appoint(abe, class.monday).status() == 204

    expect abe.enter(class.exam, class.cal, graded(10)).status() == 204
    expect abe.enter(class.exam, class.cal, graded(70)).status() == 204
    expect abe.client.delete("{class.h1}/scores/{class.cal.id}").status() == 204
    expect class.grade(class.cal) == "70.00 C incomplete"
    expect is_conflict(class.close(`{}`), "not_ready")
  })
}

test "a write that's repeated after the closing gets its first reply" {
  with_server(() => {
    class = open_class()
    tess = class.course.tess.client.with_header("idempotency-key", "the first and only")
    first = tess.patch(class.course.path, `{"title":"Sums"}`)
    expect first.status() == 200 and class.close(as_missing).status() == 204
    expect tess.patch(class.course.path, `{"title":"Sums"}`).body == first.body
  })
}

// ## Writes at the same time as the closing

test "a score that's entered as the course closes either counts or is refused" {
  set_time_limit(120s)
  with_server(() => {
    class = open_class()
    if each(false, true) {
      expect class.close(more_time_for([class.bea, class.cal])).status() == 204
    }

    closer = each(0, 1)
    replies = simulate(only: [], () => tasks.map_index(2, i => {
      if i == closer { return class.close(as_missing) }
      class.monday.assistant.enter(class.exam, class.cal, graded(80))
    }))

    expect replies[closer].status() == 204
    if replies[1 - closer].status() == 204 {
      expect class.grade(class.cal) == "80.00 B final"
    } else {
      expect is_conflict(replies[1 - closer], "course_closed")
      expect class.grade(class.cal) == "32.00 F final"
    }
  })
}

test "whatever is written as the course closes, a final report is whole and doesn't change" {
  set_time_limit(120s)
  (write, closer) = (each(Write.all), each(0, 1))
  with_server(() => {
    class = open_class()

    // Bea is the one who may be withdrawn, and her grade is already a whole percent.
    student = if write is :withdraw | :change_rounding { class.ann } else { class.bea }
    replies = simulate(only: [], () => tasks.map_index(2, i => {
      if i != closer { return send(class, write) }
      closed = class.close(as_missing)
      if closed.status() == 204 { class.report(student) } else { closed }
    }))

    seen = replies[closer]
    if seen.status() == 200 {
      expect seen.text_at("standing") == "final" and not seen.contains(`"score":null`)
      expect class.report(student).body == seen.body
    } else {
      expect is_conflict(seen, "not_ready") and write is :add_assignment | :withhold
    }
  })
}

test "whatever fails, a course is closed whole or not at all" {
  set_time_limit(120s)
  with_server(() => {
    class = open_class()
    before = class.grades()
    reply = simulate(() => class.close(as_missing))
    after = class.grades()
    expect after == ["90.13 A final", "63.00 D final", "32.00 F final"]
      or (after == before and reply.end is not :status(204))
  })
}
