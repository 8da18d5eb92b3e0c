import ./marks { Late }
import ./samples { as_final, dropping, keeping, marked, scored }

fn dropped_from(work: List<Work>) -> Size? { dropping(work).after_drop().dropped }

test "the dropped score needn't have the lowest percentage or the fewest points" {
  // Without the 0/10 it's 80%, and without the 60/100 it's 90.9%.
  counted = dropping([scored(0, 10), scored(60, 100), scored(100, 100)]).after_drop()
  expect counted == AfterDrop { tally: Tally { earned: 10_000, possible: 11_000 }, dropped: 1 }
}

test "nor need it have lost the most points" {
  expect dropped_from([scored(85, 100), scored(0, 10), scored(5, 10)]) == 1
}

test "a late score is judged after its penalty, and missing work is a zero" {
  late = marked(:late(Late { points: 10, days_late: 5 }), 10)
  expect dropped_from([scored(6, 10), late, scored(9, 10)]) == 1
  expect dropped_from([scored(6, 10), late, marked(:missing, 10)]) == 2
}

test "excused and unmarked work counts for nothing, and doesn't use up the drop" {
  work: List<Work> = [marked(:excused, 50), marked(none, 50), scored(4, 10), scored(8, 10)]
  expect keeping(work).after_drop().tally == Tally { earned: 1200, possible: 2000 }
  expect dropped_from(work) == 2
}

test "a tie drops the earliest" {
  expect dropped_from([scored(10, 10), scored(10, 10)]) == 0
  expect dropped_from([scored(9, 10), scored(5, 10), scored(5, 10)]) == 1
}

test "a category's only score isn't dropped" {
  expect dropped_from([]) is none
  expect dropped_from([marked(:missing, 10), marked(:excused, 10)]) is none
}

test "the final isn't dropped, and nor is a better score in its place" {
  expect dropped_from([scored(90, 100), as_final(scored(50, 100))]) is none
  expect dropped_from([scored(50, 100), as_final(scored(90, 100))]) == 0
}
