// Short ways to write a student's work in a test.
import ./category { Category, Weight, Work }
import ./marks { Mark, OnTime, Points, PointsPossible }

pub fn marked(mark: Mark?, possible: PointsPossible) -> Work {
  Work { assignment_id: 1, possible, mark }
}

pub fn scored(points: Points, possible: PointsPossible) -> Work {
  marked(:graded(OnTime { points }), possible)
}

pub fn as_final(work: Work) -> Work { Work { ..work, is_final: true } }

pub fn keeping(work: List<Work>, weight: Weight = 100) -> Category {
  Category { weight, drops_one: false, more_to_come: false, late_penalty_per_day: 10, work }
}

pub fn dropping(work: List<Work>, weight: Weight = 100) -> Category {
  Category { ..keeping(work, weight), drops_one: true }
}
