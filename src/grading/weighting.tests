import ./marks { Points, PointsPossible }
import ./samples { dropping, keeping, marked, scored }

fn shown(categories: [Category], rounding: Rounding = :hundredth) -> Text {
  (running_grade(categories, rounding) else return "none").text()
}

test "each category counts for its share, however many points it has" {
  homework = keeping([scored(9, 10), scored(9, 10)], 30)
  quizzes = dropping([scored(0, 5), scored(4, 5)], 20)
  exams = keeping([scored(350, 500)], 50)
  expect shown([homework, quizzes, exams]) == "78.00"
}

test "a category in which nothing counts is left out" {
  quizzes = keeping([marked(:excused, 10), marked(none, 10)], 60)
  expect shown([keeping([scored(10, 10)], 30), quizzes, keeping([scored(6, 10)], 10)]) == "90.00"
  expect shown([quizzes]) == "none"
  expect shown([]) == "none"
}

test "a grade is rounded down, and only once" {
  expect shown([keeping([scored(2, 3)])]) == "66.66"
  expect shown([keeping([scored(1, 3)], 50), keeping([scored(2, 3)], 50)]) == "50.00"
}

test "a whole percent is the nearest to the exact grade, and a half goes up" {
  expect shown([keeping([scored(895, 1000)])], :whole_percent) == "90.00"
  expect shown([keeping([scored(894.99, 1000)])], :whole_percent) == "89.00"
  expect shown([keeping([scored(885, 1000)])], :whole_percent) == "89.00"
  expect shown([keeping([scored(4.99, 1000)])], :whole_percent) == "0.00"
  expect shown([keeping([scored(1000, 1000)])], :whole_percent) == "100.00"
  expect shown([], :whole_percent) == "none"

  // 33.33… and 65.66… average to just 49.5.
  thirds = [keeping([scored(1, 3)], 50), keeping([scored(197, 300)], 50)]
  expect shown(thirds, :whole_percent) == "50.00"
}

test "many large categories don't overflow" {
  expect shown(List.filled(50, keeping(List.filled(300, scored(99_999.98, 99_999.99)), 2)))
    == "99.99"
}

data Drawn { weight: Weight, points: Points, possible: PointsPossible }

test "a grade lies between the worst category's and the best's" (drawn: List<Drawn>) {
  categories = drawn.map(each => {
    keeping([scored(min(each.points, each.possible), each.possible)], each.weight)
  })

  grade = running_grade(categories, :hundredth) else return
  alone = categories.filter_map(each => running_grade([each], :hundredth))
  expect alone.any(each => each <= grade) and alone.any(each => each >= grade)
}
