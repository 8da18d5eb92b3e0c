// The smallest course that has three different grades.
import ./school { Course, Person, Section, graded, items_in, late, open_course }

// Its one category loses 10% a day, and drops nothing. The essay is released.
//
//         Essay /10        Grade
//   Ann   9                90.00 A
//   Bea   8, a day late    70.00 C
//   Cal   6                60.00 D
pub data EssayClass {
  course: Course,
  monday: Section,
  ann: Person,
  bea: Person,
  cal: Person,
  essay: Text,
}

pub fn essay_class() -> EssayClass {
  course = open_course()
  homework = `{"id":1,"name":"Homework","weight":100,"drops_one":false,"late_penalty_per_day":10}`
  expect course.put_categories([homework]).status() == 200

  monday = course.open_section("Monday")
  (ann, bea) = (course.add_student("Ann", monday), course.add_student("Bea", monday))
  (cal, essay) = (course.add_student("Cal", monday), course.assign(course.homework, 10))
  course.release(essay)
  for (student, mark) in [(ann, graded(9)), (bea, late(8, 1)), (cal, graded(6))] {
    expect course.tess.enter(essay, student, mark).status() == 204
  }

  EssayClass { course, monday, ann, bea, cal, essay }
}

// The teacher's list of grades, each as in "90.00 A running".
pub fn EssayClass.grades(self) -> List<Text> {
  items_in(@course.tess.client.get("{@course.path}/grades"))
    .map(each => "{each.json_at("grade")} {each.text_at("letter")} {each.text_at("standing")}")
}
