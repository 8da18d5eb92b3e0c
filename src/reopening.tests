// Students who were given more time keep it when their course is reopened.
import json
import keys
import server/scenarios { Reply, kill, start }
import ./essay_class { essay_class }
import ./school { Person, graded, is_conflict, with_server }
import ./small_class { Class, as_missing, marked_class, more_time_for }

with scenarios
with keys.Keys, KeyChecks = school.test_keys()

// It was closed with Cal as incomplete.
fn reopened_class() -> Class {
  class = marked_class()
  expect class.close(more_time_for([class.cal])).status() == 204
  expect class.reopen().status() == 204
  class
}

fn incomplete_in(class: Class) -> Text { class.get("/closing").json_at("incomplete") }

test "correcting one grade doesn't fail a student who was given more time" {
  with_server(() => {
    class = reopened_class()
    expect class.course.tess.enter(class.exam, class.bea, graded(90)).status() == 204
    if each(false, true) {
      kill()
      start([])
    }

    expect is_conflict(class.close(as_missing), "not_ready")
    expect class.get("/closing").json_at("is_closed") == "false"
    expect incomplete_in(class) == "[{class.cal.id}]"
    expect class.grade(class.cal) == "100.00 A running"
    expect class.report(class.cal).json_at("categories.1.work.0.score") == "null"

    expect class.close(more_time_for([class.cal])).status() == 204
    expect class.get("/final-grades").body.lines()[1..] == [
      "{class.ann.id},Ann,Monday,90.46,A,final",
      "{class.bea.id},Bea,Monday,90.00,A,final",
      "{class.cal.id},Cal,Monday,,,incomplete",
    ]

    expect class.close(as_missing).status() == 204
    expect class.grade(class.cal) == "40.00 F final"
  })
}

test "an empty list ends a student's extra time, and null isn't one" {
  with_server(() => {
    class = reopened_class()
    expect class.close(`{"incomplete":null,"unmarked":"missing"}`).status() == 400
    expect class.close(`{"incomplete":[],"unmarked":"missing"}`).status() == 204
    expect class.grade(class.cal) == "40.00 F final"
  })
}

test "a student who has finished their work needn't be mentioned" {
  with_server(() => {
    class = reopened_class()
    expect class.course.tess.enter(class.exam, class.cal, graded(80)).status() == 204
    expect class.close(each(`{}`, `{"unmarked":null}`)).status() == 204
    expect class.grade(class.cal) == "88.00 B final" and incomplete_in(class) == "[]"
  })
}

test "a student stays on the list until they're withdrawn" {
  with_server(() => {
    class = reopened_class()
    expect class.reopen().status() == 204
    expect class.course.place(class.cal, class.friday).status() == 204
    expect incomplete_in(class) == "[{class.cal.id}]"

    expect class.course.withdraw(class.cal).status() == 204
    expect class.course.place(class.cal, class.monday).status() == 204
    expect incomplete_in(class) == "[]"
  })
}

test "a student's extra time covers work that's set after the reopening" {
  with_server(() => {
    class = essay_class()
    (course, tess) = (class.course, class.course.tess.client)
    path = "{course.path}/closing"
    expect tess.put(path, more_time_for([class.cal])).status() == 204
    expect tess.delete(path).status() == 204

    quiz = course.assign(course.homework, 10)
    course.release(quiz)
    expect is_conflict(tess.put(path, as_missing), "not_ready")
    expect course.tess.enter(quiz, class.cal, school.excused).status() == 204
    expect tess.put(path, as_missing).status() == 204
    expect class.grades() == ["45.00 F final", "35.00 F final", "60.00 D final"]
  })
}

test "a closing that's repeated with its key after a reopening doesn't close the course again" {
  with_server(() => {
    course = essay_class().course
    (path, tess) = ("{course.path}/closing", course.tess.client)
    with_key = tess.with_header("idempotency-key", "the first and only")
    expect with_key.put(path, `{}`).status() == 204 and tess.delete(path).status() == 204
    expect with_key.put(path, `{}`).status() == 204
    expect tess.get(path).json_at("is_closed") == "false"
  })
}

// ## Any history of closing and reopening

type Who = bea | cal

// A closing's `incomplete` may be left out, or list nobody, either student or both.
type Step =
  | close(incomplete: List<Who>?, records_missing: Bool)
  | reopen
  | mark(Who)
  | unmark(Who)
  | move(Who)
  | enroll_again(Who)

// What the teacher has been told, as README.md has it. Only the final can lack a score.
data Model { is_closed: Bool, listed: Set<Who>, unmarked: Set<Who> }

// Returns whether the step should succeed.
fn Model.follow(edit self, step: Step) -> Bool {
  match step {
    :close(incomplete, records_missing) => {
      listed = Set.of(incomplete else [])
      failed = @unmarked.difference(listed)
      if @is_closed and not @listed.has_all(listed) { return false }
      if not records_missing and not failed.is_empty() { return false }
      if not @is_closed and incomplete is none and failed.has_any(@listed) { return false }
      self = Model { is_closed: true, unmarked: @unmarked.intersection(listed), listed }
    }
    :reopen => @is_closed = false
    :mark(who) | :unmark(who) if @is_closed and not @listed.has(who) => return false
    :mark(who) => _ = @unmarked.swap_remove(who)
    :unmark(who) => {
      if @unmarked.has(who) { return false }
      @unmarked.add(who)
    }
    :move(_) | :enroll_again(_) if @is_closed => return false
    :move(_) => {}
    :enroll_again(who) => _ = @listed.swap_remove(who)
  }

  true
}

fn person(class: Class, who: Who) -> Person {
  if who is :bea { class.bea } else { class.cal }
}

fn send(class: Class, step: Step) -> Reply {
  course = class.course
  match step {
    :close(incomplete, records_missing) => {
      var body = json.object()
      if incomplete is some(listed) {
        body = body.put("incomplete", listed.map(who => person(class, who).id))
      }

      if records_missing { body = body.put("unmarked", "missing") }
      class.close(body.finish())
    }
    :reopen => class.reopen()
    :mark(who) => course.tess.enter(class.exam, person(class, who), graded(80))
    :unmark(who) => course.tess.client.delete("{class.exam}/scores/{person(class, who).id}")
    :move(who) => course.place(person(class, who), class.friday)
    :enroll_again(who) => {
      _ = course.withdraw(person(class, who))
      course.place(person(class, who), class.monday)
    }
  }
}

type History = List<Step> where it.size <= 12

test "after any history, nobody loses their extra time unless the teacher ends it" (
  steps: History,
) {
  with_server(() => {
    class = marked_class()
    var model = Model { is_closed: false, listed: Set(), unmarked: Set.of([Who.cal]) }
    first: List<Step> = [:close(some([:cal]), false)]
    last: List<Step> = [:reopen, :close(none, true)]
    for step in first + steps + last {
      expect (send(class, step).status() == 204) == model.follow(step)
      listed = Who.all.filter(who => model.listed.has(who)).map(who => person(class, who).id)
      expect incomplete_in(class) == json.encode(listed)
      for who in Who.all {
        score = class.get("/grades/{person(class, who).id}").json_at("categories.1.work.0.score")
        expect (score == "null") == model.unmarked.has(who)
      }
    }
  })
}
