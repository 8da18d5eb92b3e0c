import ./samples { as_final, dropping, keeping, marked, scored }

fn needs(points: Points, points_possible: PointsPossible) -> Outlook {
  :needed(Needed { points, points_possible })
}

fn estimates(points: Points?, points_possible: PointsPossible) -> Outlook {
  :estimate(Estimate { points, points_possible })
}

fn course_with(exam: Work) -> List<Category> {
  [keeping([scored(80, 100)], 60), keeping([as_final(exam)], 40)]
}

test "the mark needed is the least that reaches the target" {
  course = course_with(marked(none, 200))
  expect outlook(course, 85) == needs(185, 200)
  expect outlook(course, 88) == needs(200, 200)
  expect outlook(course, 48.01) == needs(0.05, 200)
  expect outlook(course_with(marked(none, 7)), 85) == needs(6.48, 7)  // 6.475 exactly
}

test "a target may be secured already, or out of reach" {
  course = course_with(marked(none, 200))
  expect outlook(course, 48) == :secured
  expect outlook(course, 88.01) == :out_of_reach(OutOfReach { best_grade: 88 })
}

test "nothing is needed if there's no final, or it has been marked" {
  expect outlook([keeping([marked(none, 10)])], 50) == :no_final
  expect outlook(course_with(scored(1, 200)), 85) == :already_marked
  expect outlook(course_with(marked(:excused, 200)), 85) == :already_marked
}

test "the final's mark can change which score is dropped" {
  exams = [dropping([scored(0, 10), scored(60, 100), as_final(marked(none, 100))])]
  expect outlook(exams, 40) == needs(20, 100)  // (60 + 20) / 200, without the 0/10
  expect outlook(exams, 90) == needs(99, 100)  // (0 + 99) / 110, without the 60/100
}

test "a student who has no marks is given the target itself as an estimate" {
  course = [keeping([], 60), keeping([as_final(marked(none, 50))], 40)]
  expect outlook(course, 70) == estimates(35, 50)
  expect outlook(course, 100) == estimates(50, 50)
  expect outlook(course, 0) == :secured
}

test "a category whose work is all excused is left out, and isn't open" {
  course = [keeping([marked(:excused, 10)], 60), keeping([as_final(marked(none, 50))], 40)]
  expect outlook(course, 70) == needs(35, 50)
}

test "work beside the final can be open, and changes which score is dropped" {
  exams = [dropping([scored(60, 100), marked(none, 100), as_final(marked(none, 100))])]
  expect outlook(exams, 30) == :secured  // (60 + 0) / 200, without the open work's zero
  expect outlook(exams, 30.01) == estimates(0.02, 100)
  expect outlook(exams, 100) == estimates(100, 100)  // The 60 is dropped.
}

fn with_more_to_come(category: Category) -> Category { Category { ..category, more_to_come: true } }

test "a category with more to come is open, even if all that counts in it has full marks" {
  work: List<Work> = [each(marked(:missing, 10), marked(:excused, 10)), scored(10, 10)]
  course = [with_more_to_come(dropping(work, 60)), keeping([as_final(marked(none, 50))], 40)]
  expect outlook(course, 0) == :secured
  expect outlook(course, 0.01) is :estimate(_)
  expect outlook(course, 100) == estimates(50, 50)
}

test "a course's only category may have more to come, and then nothing is promised" {
  course = [with_more_to_come(keeping([scored(90, 100), as_final(marked(none, 100))]))]
  expect outlook(course, 0.01) == estimates(0, 100)
  expect outlook(course, 100) == estimates(none, 100)
}
