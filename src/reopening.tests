// Students who were given more time keep it when their course is reopened.
import keys
import server/scenarios { kill, start }
import ./school { graded, with_server }
import ./small_class { Class, as_missing, is_conflict, marked_class, more_time_for }

with scenarios
with keys.Keys, KeyChecks = school.test_keys()

// It was closed with Cal as incomplete.
fn reopened_class() -> Class {
  class = marked_class()
  expect class.close(more_time_for([class.cal])).status() == 204
  expect class.reopen().status() == 204
  class
}

fn incomplete_in(class: Class) -> Text { class.get("/closing").json_at("incomplete") }

test "correcting one grade doesn't fail a student who was given more time" {
  with_server(() => {
    class = reopened_class()
    expect class.course.tess.enter(class.exam, class.bea, graded(90)).status() == 204
    if each(false, true) {
      kill()
      start([])
    }

    expect is_conflict(class.close(as_missing), "not_ready")
    expect class.get("/closing").json_at("is_closed") == "false"
    expect incomplete_in(class) == "[{class.cal.id}]"
    expect class.grade(class.cal) == "100.00 A running"
    expect class.report(class.cal).json_at("categories.1.work.0.score") == "null"

    expect class.close(more_time_for([class.cal])).status() == 204
    expect class.get("/final-grades").body.lines()[1..] == [
      "{class.ann.id},Ann,Monday,90.46,A,final",
      "{class.bea.id},Bea,Monday,90.00,A,final",
      "{class.cal.id},Cal,Monday,,,incomplete",
    ]

    expect class.close(as_missing).status() == 204
    expect class.grade(class.cal) == "40.00 F final"
  })
}

test "an empty list ends a student's extra time, and null isn't one" {
  with_server(() => {
    class = reopened_class()
    expect class.close(`{"incomplete":null,"unmarked":"missing"}`).status() == 400
    expect class.close(`{"incomplete":[],"unmarked":"missing"}`).status() == 204
    expect class.grade(class.cal) == "40.00 F final"
  })
}

test "a student who has finished their work needn't be mentioned" {
  with_server(() => {
    class = reopened_class()
    expect class.course.tess.enter(class.exam, class.cal, graded(80)).status() == 204
    expect class.close(each(`{}`, `{"unmarked":null}`)).status() == 204
    expect class.grade(class.cal) == "88.00 B final" and incomplete_in(class) == "[]"
  })
}

test "a student stays on the list until they're withdrawn" {
  with_server(() => {
    class = reopened_class()
    expect class.reopen().status() == 204
    expect class.course.place(class.cal, class.friday).status() == 204
    expect incomplete_in(class) == "[{class.cal.id}]"

    expect class.course.withdraw(class.cal).status() == 204
    expect class.course.place(class.cal, class.monday).status() == 204
    expect incomplete_in(class) == "[]"
  })
}
