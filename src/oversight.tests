// A teacher can't shut the department's head out of their course.
import keys
import server/scenarios { Reply }
import ./school { Course, Person, open_course, with_server }

with scenarios
with keys.Keys, KeyChecks = school.test_keys()

fn compares(person: Person, course: Course) -> Int {
  person.client.get("{course.path}/distribution").status()
}

fn is_refused_as_head(reply: Reply) -> Bool {
  reply.status() == 409 and reply.text_at("code") == "heads_department"
}

test "a teacher can't enroll their own department's head, but may enroll another's" {
  with_server(() => {
    (math, physics) = (open_course("Math"), open_course("Physics"))
    (monday, omar) = (math.open_section("Monday"), physics.hana)
    refusal = math.place(math.hana, monday)
    expect compares(math.hana, math) == 200
    expect is_refused_as_head(refusal)
    expect math.tess.client.get("{math.path}/students").int_at("items.size") == 0

    expect math.place(omar, monday).status() == 204
    expect compares(omar, physics) == 200
  })
}

test "a student who's made head stays a student, and once withdrawn can't be enrolled again" {
  with_server(() => {
    course = open_course()
    (monday, friday) = (course.open_section("Monday"), course.open_section("Friday"))
    sam = course.add_student("Sam", monday)
    course.name_head(sam.id)
    expect compares(sam, course) == 403
    expect sam.client.get("{course.path}/grades/{sam.id}").status() == 200

    expect course.place(sam, friday).status() == 204
    expect sam.client.get("{course.path}/students").int_at("items.0.section_id") == friday.id
    expect course.withdraw(sam).status() == 204
    expect compares(sam, course) == 200
    expect is_refused_as_head(course.place(sam, monday))

    course.name_head(course.hana.id)
    expect course.place(sam, monday).status() == 204
  })
}
