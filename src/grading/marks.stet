// What one piece of work is worth, once it has been marked.
import json { Json }

pub type Hundredths = Decimal(2)
pub type Points = Hundredths where 0 <= it <= 100_000
pub type PointsPossible = Hundredths where 0 < it <= 100_000
pub type Percent = Hundredths where 0 <= it <= 100
pub type DaysLate = Int where 1 <= it <= 10_000

// 100%, in the hundredths that a Percent counts.
pub const whole = 10_000

pub data OnTime { points: Points }
pub data Late { points: Points, days_late: DaysLate }

// The points are as the assistant entered them, before any penalty.
pub type Mark = graded(OnTime) | late(Late) | missing | excused
pub Mark is Json { tag = :member("status") }

pub fn Mark.points(self) -> Points? {
  match self {
    :graded(work) => work.points
    :late(work) => work.points
    :missing | :excused => none
  }
}

pub fn Mark.is_within(self, possible: PointsPossible) -> Bool {
  points = @points() else return true
  points <= possible
}

// Each day takes `per_day` percent of the points possible. The penalty is rounded down, in the
// student's favor, and can't take more than the work earned.
pub fn after_penalty(work: Late, possible: PointsPossible, per_day: Percent) -> Points {
  spec lost = work.points.units - result.units
  spec due = possible.units * per_day.units * work.days_late
  claim lost * 10_000 <= due
  claim result == 0 or due < (lost + 1) * 10_000

  // Being late never pays, and is never worse than handing nothing in.
  claim 0 <= result <= work.points

  penalty = possible.units * per_day.units * work.days_late / whole
  Hundredths.units(max(work.points.units - penalty, 0))
}

// Returns the points that count toward the grade, or none if the work doesn't count at all.
pub fn Mark.earned(self, possible: PointsPossible, penalty_per_day: Percent) -> Points? {
  claim (result is none) == (self is :excused)
  claim if self is :missing { result is some(points) and points == 0 }
  claim if self is :graded(work) { result == some(work.points) }
  claim if self is :late(work) {
    result == some(after_penalty(work, possible, penalty_per_day))
  }

  match self {
    :graded(work) => work.points
    :late(work) => after_penalty(work, possible, penalty_per_day)
    :missing => 0
    :excused => none
  }
}
