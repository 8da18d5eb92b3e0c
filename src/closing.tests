import keys
import server/scenarios { kill, start }
import server/test_db
import ./essay_class { essay_class }
import ./school { graded, is_conflict, with_server }
import ./small_class { as_missing, closed_class, more_time_for, open_class }

with scenarios
with keys.Keys, KeyChecks = school.test_keys()

const one_each: Text = `{"assignment_id":2,"students":1},{"assignment_id":3,"students":1},`
  + `{"assignment_id":4,"students":1}`

test "the teacher is told what's open, unreleased and unmarked" {
  with_server(() => {
    class = open_class()
    course = class.course
    expect class.get("/closing").body
      == `{"is_closed":false,"incomplete":[],"open_categories":[],"unreleased":[],`
        + "\"unmarked\":[{one_each}]}"

    saved = course.put_categories([
      `{"id":1,"name":"Homework","weight":40,"more_to_come":true}`,
      `{"id":3,"name":"Exams","weight":50}`,
      `{"name":"Labs","weight":10}`,
    ])
    expect saved.status() == 200
    _ = course.assign(course.exams, 10)
    expect class.withhold(class.h1).status() == 204

    shown = class.get("/closing")
    expect shown.json_at("open_categories") == "[1,4]" and shown.json_at("unreleased") == "[1,5]"
    expect shown.json_at("unmarked") == "[{one_each}," + `{"assignment_id":5,"students":3}]`
  })
}

test "a withdrawn student's scores don't stand in for anyone's, and nor do another course's" {
  with_server(() => {
    (class, other) = (open_class(), school.open_course("Biology"))
    expect other.place(class.cal, other.open_section("Lab")).status() == 204
    expect other.tess.enter(other.assign(other.exams, 10), class.cal, graded(5)).status() == 204
    expect class.course.withdraw(class.bea).status() == 204

    shown = class.get("/closing")
    expect shown.json_at("open_categories") == "[]" and shown.json_at("unreleased") == "[]"
    expect shown.json_at("unmarked") == `[{"assignment_id":4,"students":1}]`
  })
}

fn all_rows() -> List<List<Text?>> {
  test_db.rows("select course::text from course")
    + test_db.rows("select enrollment::text from enrollment order by student_id")
    + test_db.rows("select score::text from score order by assignment_id, student_id")
}

test "a course that isn't ready stays just as it was" {
  with_server(() => {
    class = open_class()
    course = class.course
    before = all_rows()
    expect is_conflict(class.close(`{}`), "not_ready")
    expect is_conflict(class.close(more_time_for([class.cal])), "not_ready")
    expect class.close(more_time_for([class.dan])).status() == 400
    expect class.close(more_time_for([class.bea, class.cal, class.cal, class.dan])).status() == 400
    expect class.close(`{"unmarked":"excused"}`).status() == 400

    expect class.withhold(class.h1).status() == 204
    expect is_conflict(class.close(as_missing), "not_ready")
    course.release(class.h1)

    more_to_come: List<Text> = [
      `{"id":1,"name":"Homework","weight":40,"more_to_come":true}`,
      `{"id":3,"name":"Exams","weight":60}`,
    ]
    with_empty_labs: List<Text> = [
      `{"id":1,"name":"Homework","weight":40,"more_to_come":false}`,
      `{"id":3,"name":"Exams","weight":50}`,
      `{"name":"Labs","weight":10}`,
    ]
    for scheme in [more_to_come, with_empty_labs] {
      expect course.put_categories(scheme).status() == 200
      expect is_conflict(class.close(as_missing), "not_ready")
    }

    expect all_rows() == before
  })
}

test "a null list of incomplete students is only named once the rest of the body has been read" {
  with_server(() => {
    class = open_class()
    expect class.close(`{"incomplete":null}`).text_at("error") == "incomplete: is null"
    expect class.close(`{"incomplete":null,"unmarked":"zero"}`).text_at("field") == "unmarked"
    expect class.close(`{"incomplete":3,"unmarked":"zero"}`).text_at("field") == "incomplete"
  })
}

test "closing makes unmarked work missing, but for students who get more time" {
  with_server(() => {
    class = closed_class()
    if each(false, true) {
      kill()
      start([])
    }

    expect class.grades() == ["90.13 A final", "63.00 D final", "80.00 B incomplete"]
    beas = class.report(class.bea)
    for at in [1, 2] {
      expect beas.json_at("categories.0.work.{at}.score") == school.missing
    }

    expect beas.json_at("categories.0.work.2.is_dropped") == "true"
    expect class.report(class.cal).json_at("final_exam")
      == `{"status":"needed","points":46.67,"points_possible":100.00}`

    shown = class.get("/closing")
    expect shown.json_at("is_closed") == "true"
      and shown.json_at("incomplete") == "[{class.cal.id}]"
    expect shown.json_at("unmarked") == `[{"assignment_id":4,"students":1}]`
    expect class.get("/distribution").json_at("course.mean") == "77.71"
  })
}

test "only the teacher closes a course, reopens it or asks about that" {
  with_server(() => {
    class = closed_class()
    path = "{class.course.path}/closing"
    if each(false, true) { expect class.reopen().status() == 204 }
    for (person, status) in [
      (class.monday.assistant, 403),
      (class.ann, 403),
      (class.course.hana, 403),
      (class.dan, 404),
      (school.open_course("Biology").tess, 404),
    ] {
      expect person.client.get(path).status() == status
      expect person.client.put(path, as_missing).status() == status
      expect person.client.delete(path).status() == status
    }
  })
}

test "the admin can only close a course by issuing its teacher's token" {
  with_server(() => {
    class = essay_class()
    (path, tess) = (class.course.path, class.course.tess)
    expect school.admin().put("{path}/closing", `{}`).status() == 404

    token = school.admin().post("/accounts/{tess.id}/token", "").text_at("token")
    stand_in = school.with_token("stand-in", token)
    expect tess.client.put("{path}/closing", `{}`).status() == 401
    expect stand_in.put("{path}/closing", `{}`).status() == 204
    expect stand_in.get("{path}/final-grades").body.lines()[1..] == [
      "{class.ann.id},Ann,Monday,90.00,A,final",
      "{class.bea.id},Bea,Monday,70.00,C,final",
      "{class.cal.id},Cal,Monday,60.00,D,final",
    ]
  })
}

test "closing and reopening leave other courses alone" {
  with_server(() => {
    (class, other) = (open_class(), school.open_course("Biology"))
    lab = other.open_section("Lab")
    expect other.place(class.bea, lab).status() == 204
    other.release(other.assign(other.exams, 10))
    expect class.close(more_time_for([other.add_student("Sol", lab)])).status() == 400

    before = other.tess.client.get("{other.path}/closing").body
    expect class.close(more_time_for([class.cal, class.bea])).status() == 204
    expect other.tess.client.get("{other.path}/closing").body == before
    expect other.tess.client.delete("{other.path}/closing").status() == 204
    expect class.get("/closing").json_at("incomplete") == "[{class.bea.id},{class.cal.id}]"

    expect class.close(as_missing).status() == 204
    expect other.tess.client.get("{other.path}/closing").body == before
  })
}

test "closing again makes final those who are left off, and can't undo that" {
  with_server(() => {
    class = closed_class()
    expect is_conflict(class.close(`{}`), "not_ready")
    expect is_conflict(class.close(more_time_for([class.bea, class.cal])), "course_closed")
    expect class.close(more_time_for([class.cal, class.cal])).status() == 204

    expect class.monday.assistant.enter(class.exam, class.cal, graded(50)).status() == 204
    expect class.grade(class.cal) == "62.00 D incomplete"
    for _ in 0..2 {
      expect class.close(`{}`).status() == 204
      expect class.grade(class.cal) == "62.00 D final"
    }
  })
}

test "closing again can make an incomplete student's unmarked work missing" {
  with_server(() => {
    class = closed_class()
    expect class.close(as_missing).status() == 204
    expect class.grades() == ["90.13 A final", "63.00 D final", "32.00 F final"]
  })
}

test "reopening makes everyone running, and keeps the scores that closing recorded" {
  with_server(() => {
    class = closed_class()
    ada = class.monday.assistant
    for _ in 0..2 {
      expect class.reopen().status() == 204
      expect class.grades() == ["90.13 A running", "63.00 D running", "80.00 B running"]
      expect class.get("/closing").body
        .starts_with("\{\"is_closed\":false,\"incomplete\":[{class.cal.id}],")
    }

    expect ada.enter(class.h3, class.bea, graded(20)).status() == 204
    expect class.grade(class.bea) == "83.66 B running"
    expect class.report(class.bea).json_at("categories.0.work.1.is_dropped") == "true"

    expect class.course.place(class.dan, class.monday).status() == 204
    expect class.grade(class.dan) == "null null running"
    for assignment in [class.h1, class.h2, class.h3, class.exam] {
      expect ada.enter(assignment, class.dan, school.excused).status() == 204
    }

    expect class.close(`{"incomplete":[],"unmarked":"missing"}`).status() == 204
    expect class.grade(class.cal) == "32.00 F final" and class.grade(class.dan) == "null null final"
  })
}
