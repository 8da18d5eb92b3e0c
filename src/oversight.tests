// A teacher can't shut the department's head out of their course.
import keys
import tasks
import server/scenarios
import ./school {
  Course, Person, add_person, database_refuses, is_conflict, open_course, with_server,
}

with scenarios
with keys.Keys, KeyChecks = school.test_keys()

fn compares(person: Person, course: Course) -> Int {
  person.client.get("{course.path}/distribution").status()
}

test "a teacher can't enroll their own department's head, but may enroll another's" {
  with_server(() => {
    (math, physics) = (open_course("Math"), open_course("Physics"))
    (monday, omar) = (math.open_section("Monday"), physics.hana)
    refusal = math.place(math.hana, monday)
    expect compares(math.hana, math) == 200
    expect is_conflict(refusal, "heads_department")
    expect math.tess.client.get("{math.path}/students").int_at("items.size") == 0

    expect math.place(omar, monday).status() == 204
    expect compares(omar, physics) == 200
  })
}

test "a student who's made head stays a student, and once withdrawn can't be enrolled again" {
  with_server(() => {
    course = open_course()
    (monday, friday) = (course.open_section("Monday"), course.open_section("Friday"))
    sam = course.add_student("Sam", monday)
    course.name_head(sam.id)
    expect compares(sam, course) == 403
    expect sam.client.get("{course.path}/grades/{sam.id}").status() == 200

    expect course.place(sam, friday).status() == 204
    expect sam.client.get("{course.path}/students").int_at("items.0.section_id") == friday.id
    expect course.withdraw(sam).status() == 204
    expect compares(sam, course) == 200
    expect is_conflict(course.place(sam, monday), "heads_department")

    course.name_head(course.hana.id)
    expect course.place(sam, monday).status() == 204
  })
}

// Hana is the head at first, Tess teaches the course, and Sam has no part in it.
type Who = hana | tess | sam
type Step = enroll(Who) | withdraw(Who) | appoint(Who) | dismiss(Who) | make_head(Who) | clear_post
type Steps = List<Step> where it.size <= 12

test "whatever the teacher does, a head who can compare sections still can" (steps: Steps) {
  with_server(() => {
    course = open_course()
    (monday, people) =
      (course.open_section("Monday"), [course.hana, course.tess, add_person("Sam")])
    var head: Who? = Who.hana
    for step in steps {
      overseer = head.map(who => people[Int(who)])
      could_compare = overseer is some(person) and compares(person, course) == 200
      _ = match step {
        :enroll(who) => course.place(people[Int(who)], monday)
        :withdraw(who) => course.withdraw(people[Int(who)])
        :appoint(who) => course.appoint(people[Int(who)], monday)
        :dismiss(who) => course.dismiss(people[Int(who)], monday)
        :make_head(who) => {
          course.name_head(people[Int(who)].id)
          head = who
          continue
        }
        :clear_post => {
          course.name_head(none)
          head = none
          continue
        }
      }

      if could_compare and overseer is some(person) { expect compares(person, course) == 200 }
    }
  })
}

test "someone who's enrolled and made head at once is a student just if the teacher was told so" {
  with_server(() => {
    (course, sam) = (open_course(), add_person("Sam"))
    monday = course.open_section("Monday")
    (placed, _) = simulate(
      only: [],
      () => tasks.all(() => course.place(sam, monday), () => course.name_head(sam.id)),
    )

    expect (placed.status() == 204 and compares(sam, course) == 403)
      or (is_conflict(placed, "heads_department") and compares(sam, course) == 200)
  })
}

test "the database refuses to enroll a head, whichever route asks" {
  with_server(() => {
    (course, sam) = (open_course(), add_person("Sam"))
    monday = course.open_section("Monday")
    expect database_refuses("insert into enrollment values (1, {course.hana.id}, {monday.id})")
    expect not database_refuses("insert into enrollment values (1, {sam.id}, {monday.id})")
  })
}
