import ./samples { as_final, dropping, keeping, marked, scored }

fn needs(points: Points, points_possible: PointsPossible) -> Outlook {
  :needed(Needed { points, points_possible })
}

fn estimates(points: Points?, points_possible: PointsPossible) -> Outlook {
  :estimate(Estimate { points, points_possible })
}

fn course_with(exam: Work) -> List<Category> {
  [keeping([scored(80, 100)], 60), keeping([as_final(exam)], 40)]
}

test "the mark needed is the least that reaches the target" {
  course = course_with(marked(none, 200))
  expect outlook(course, 85, :hundredth) == needs(185, 200)
  expect outlook(course, 88, :hundredth) == needs(200, 200)
  expect outlook(course, 48.01, :hundredth) == needs(0.05, 200)
  expect outlook(course_with(marked(none, 7)), 85, :hundredth) == needs(6.48, 7)  // 6.475 exactly
}

test "a target may be secured already, or out of reach" {
  course = course_with(marked(none, 200))
  expect outlook(course, 48, :hundredth) == :secured
  expect outlook(course, 88.01, :hundredth) == :out_of_reach(OutOfReach { best_grade: 88 })
}

test "in a course that rounds, it's the rounded grade that has to reach the target" {
  course = course_with(marked(none, 200))
  expect outlook(course, 85, :whole_percent) == needs(182.5, 200)     // for 84.5
  expect outlook(course, 84.01, :whole_percent) == needs(182.5, 200)  // since 84 falls short
  expect outlook(course, 84, :whole_percent) == needs(177.5, 200)

  with_open_work = course + [keeping([], 10)]
  expect outlook(with_open_work, 85, :whole_percent) == estimates(182.5, 200)
}

test "rounding up can secure a target, or bring it within reach" {
  course = [keeping([scored(79, 100)], 50), keeping([as_final(marked(none, 100))], 50)]
  expect outlook(course, 40, :whole_percent) == :secured  // 39.5 at worst
  expect outlook(course, 90, :whole_percent) == needs(100, 100)
  expect outlook(course, 90.01, :whole_percent) == :out_of_reach(OutOfReach { best_grade: 90 })
}

test "rounding down can unsecure a target, or put it out of reach" {
  course = [keeping([scored(78.8, 100)], 50), keeping([as_final(marked(none, 100))], 50)]
  expect outlook(course, 39.25, :whole_percent) == needs(0.2, 100)  // 39.4 at worst
  expect outlook(course, 89.25, :whole_percent) == :out_of_reach(OutOfReach { best_grade: 89 })
}

test "nothing is needed if there's no final, or it has been marked" {
  expect outlook([keeping([marked(none, 10)])], 50, :hundredth) == :no_final
  expect outlook(course_with(scored(1, 200)), 85, :hundredth) == :already_marked
  expect outlook(course_with(marked(:excused, 200)), 85, :hundredth) == :already_marked
}

test "the final's mark can change which score is dropped" {
  exams = [dropping([scored(0, 10), scored(60, 100), as_final(marked(none, 100))])]
  expect outlook(exams, 40, :hundredth) == needs(20, 100)  // (60 + 20) / 200, without the 0/10
  expect outlook(exams, 90, :hundredth) == needs(99, 100)  // (0 + 99) / 110, without the 60/100
}

test "a student who has no marks is given the target itself as an estimate" {
  course = [keeping([], 60), keeping([as_final(marked(none, 50))], 40)]
  expect outlook(course, 70, :hundredth) == estimates(35, 50)
  expect outlook(course, 100, :hundredth) == estimates(50, 50)
  expect outlook(course, 0, :hundredth) == :secured
}

test "a category whose work is all excused is left out, and isn't open" {
  course = [keeping([marked(:excused, 10)], 60), keeping([as_final(marked(none, 50))], 40)]
  expect outlook(course, 70, :hundredth) == needs(35, 50)
}

test "work beside the final can be open, and changes which score is dropped" {
  exams = [dropping([scored(60, 100), marked(none, 100), as_final(marked(none, 100))])]
  expect outlook(exams, 30, :hundredth) == :secured  // (60 + 0) / 200, without the open work's zero
  expect outlook(exams, 30.01, :hundredth) == estimates(0.02, 100)
  expect outlook(exams, 100, :hundredth) == estimates(100, 100)  // The 60 is dropped.
}

fn with_more_to_come(category: Category) -> Category { Category { ..category, more_to_come: true } }

test "a category with more to come is open, even if all that counts in it has full marks" {
  work: List<Work> = [each(marked(:missing, 10), marked(:excused, 10)), scored(10, 10)]
  course = [with_more_to_come(dropping(work, 60)), keeping([as_final(marked(none, 50))], 40)]
  expect outlook(course, 0, :hundredth) == :secured
  expect outlook(course, 0.01, :hundredth) is :estimate(_)
  expect outlook(course, 100, :hundredth) == estimates(50, 50)
}

test "a course's only category may have more to come, and then nothing is promised" {
  course = [with_more_to_come(keeping([scored(90, 100), as_final(marked(none, 100))]))]
  expect outlook(course, 0.01, :hundredth) == estimates(0, 100)
  expect outlook(course, 100, :hundredth) == estimates(none, 100)
}
