import json
import ./marks { Late, OnTime }

fn task(id: Int, is_released: Bool, is_final: Bool = false) -> Assignment {
  Assignment { id, title: "Task {id}", points_possible: 10, is_final, is_released }
}

fn one_category(assignments: List<Assignment>, target: Percent) -> Rubric {
  policy = Policy {
    id: 1,
    name: "All",
    weight: 100,
    drops_one: true,
    more_to_come: false,
    late_penalty_per_day: 10,
    assignments,
  }

  Rubric { syllabus: [policy], letters: scale.usual, rounding: :hundredth, target }
}

fn graded(points: Points) -> Mark { :graded(OnTime { points }) }

test "a report shows each score, what it earned and whether it was dropped" {
  entered = Marks(Map.of_pairs([(1, Mark.missing), (2, :late(Late { points: 9, days_late: 2 }))]))
  shown = report(one_category([task(1, true), task(2, true)], target: 60), entered, :released)
  expect json.encode(shown)
    == concat([
      `{"scores":"released","grade":70.00,"letter":"C","target":60.00,`,
      `"final_exam":{"status":"no_final"},`,
      `"categories":[{"category_id":1,"name":"All","weight":100.00,"earned":7.00,"possible":10.00,`,
      `"percent":70.00,"work":[{"assignment_id":1,"title":"Task 1","points_possible":10.00,`,
      `"score":{"status":"missing"},"earned":0.00,"is_dropped":true},`,
      `{"assignment_id":2,"title":"Task 2","points_possible":10.00,`,
      `"score":{"status":"late","points":9.00,"days_late":2},"earned":7.00,"is_dropped":false}]}]}`,
    ]).utf8_lossy()
}

test "an unreleased score doesn't take the drop, or show that the final has been marked" {
  work: List<Assignment> = [task(1, true), task(2, true), task(3, false), task(4, false, true)]
  rubric = one_category(work, target: 90)
  entered = Marks(Map.of_pairs([(1, graded(6)), (2, graded(8)), (3, graded(0)), (4, graded(7))]))

  students = report(rubric, entered, :released)
  expect students.grade?.text() == "80.00" and students.categories[0].work[0].is_dropped
  expect students.final_exam is :estimate(estimate) and estimate.points == 10

  teachers = report(rubric, entered, :all)
  expect teachers.grade?.text() == "70.00" and teachers.categories[0].work[2].is_dropped
  expect teachers.final_exam == :already_marked
}
