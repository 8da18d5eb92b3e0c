import keys
import server/scenarios { kill, start }
import ./school { excused, graded, is_conflict, with_server }
import ./small_class { as_missing, closed_class, open_class }

with scenarios
with keys.Keys, KeyChecks = school.test_keys()

const header: Str = "student_id,name,section,grade,letter,standing\r\n"

test "the registrar's list has each enrolled student, and only grades that are final" {
  with_server(() => {
    class = closed_class()
    if each(false, true) {
      kill()
      start([])
    }

    list = class.get("/final-grades")
    expect list.header("content-type") == "text/csv; charset=utf-8"
    expect list.body
      == header
        + "{class.ann.id},\"Lee, Ann\",Monday,90.13,A,final\r\n"
        + "{class.bea.id},Bea,Monday,63.00,D,final\r\n"
        + "{class.cal.id},Cal,Monday,,,incomplete\r\n"

    ada = class.monday.assistant
    expect ada.enter(class.exam, class.cal, graded(50)).status() == 204
    expect class.get("/final-grades").body == list.body
    expect class.close(`{}`).status() == 204
    expect is_conflict(ada.enter(class.exam, class.cal, graded(90)), "course_closed")
    expect class.get("/final-grades").body.ends_with(",Cal,Monday,62.00,D,final\r\n")
  })
}

test "only the teacher gets the list, and only while the course is closed" {
  with_server(() => {
    class = open_class()
    path = "{class.course.path}/final-grades"
    expect is_conflict(class.get("/final-grades"), "course_open")
    expect class.close(as_missing).status() == 204
    for person in [class.monday.assistant, class.ann, class.course.hana] {
      expect person.client.get(path).status() == 403
    }

    for stranger in [class.dan, school.open_course("Biology").tess] {
      expect stranger.client.get(path).status() == 404
    }

    expect class.reopen().status() == 204
    expect is_conflict(class.get("/final-grades"), "course_open")
  })
}

test "a student who's excused from everything is final, with no grade" {
  with_server(() => {
    class = closed_class()
    expect class.reopen().status() == 204
    expect class.course.place(class.dan, class.monday).status() == 204
    for assignment in [class.h1, class.h2, class.h3, class.exam] {
      expect class.course.tess.enter(assignment, class.dan, excused).status() == 204
    }

    expect class.close(`{"incomplete":[],"unmarked":"missing"}`).status() == 204
    expect class.get("/final-grades").body
      .ends_with(",Cal,Monday,32.00,F,final\r\n{class.dan.id},Dan,Monday,,,final\r\n")
  })
}

test "names, sections and letters are written as they are, and other courses' students aren't" {
  with_server(() => {
    (class, other) = (open_class(), school.open_course("Biology"))
    course = class.course
    expect other.place(class.ann, other.open_section("Lab")).status() == 204
    for student in [class.ann, class.bea, class.cal] {
      expect course.withdraw(student).status() == 204
    }

    expect class.close(`{}`).status() == 204 and class.get("/final-grades").body == header

    expect class.reopen().status() == 204
    zoe = course.add_student(`Zoë "Z"`, course.open_section("9:00,\nlate"))
    expect course.tess.client.patch(course.path, `{"letters":[{"letter":"=","from":0}]}`).status()
      == 200
    expect class.close(as_missing).status() == 204
    expect class.get("/final-grades").body
      == header + "{zoe.id},\"Zoë \"\"Z\"\"\",\"9:00,\nlate\",0.00,=,final\r\n"
  })
}
