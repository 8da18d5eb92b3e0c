// One student's points in one category, and the score that's dropped from it.
import ./marks { Hundredths, Mark, Percent, Points, PointsPossible }

pub type Weight = Hundredths where 0 < it <= 100

// An assignment, with the student's mark if one has been entered.
pub data Work {
  assignment_id: Int,
  possible: PointsPossible,
  is_final: Bool = false,
  mark: Mark? = none,
} where mark is not some(entered) or entered.is_within(possible)

pub data Category {
  weight: Weight,
  drops_one: Bool,
  more_to_come: Bool,  // The teacher has said that more assignments will be set.
  late_penalty_per_day: Percent,
  work: List<Work>,
}

// Points earned out of points possible, in hundredths of a point.
pub data Tally { earned: Int, possible: Int } where 0 <= earned <= possible

// The points that count once any score has been dropped, and that score's position in the work.
pub data AfterDrop { tally: Tally, dropped: Size? }

// ## The rules, for claims

pub spec fn counts(work: Work) -> Bool { work.mark is some(mark) and mark is not :excused }

pub spec fn possible_in(work: Work) -> Int {
  if counts(work) { work.possible.units } else { 0 }
}

pub spec fn earned_in(work: Work, penalty_per_day: Percent) -> Int {
  claim 0 <= result <= possible_in(work)

  match work.mark {
    some(:graded(on_time)) => on_time.points.units
    some(:late(late)) => marks.after_penalty(late, work.possible, penalty_per_day).units
    else => 0
  }
}

pub spec fn all_earned(category: Category) -> Int {
  category.work.sum(work => earned_in(work, category.late_penalty_per_day))
}

pub spec fn all_possible(category: Category) -> Int { category.work.sum(work => possible_in(work)) }

spec fn earned_without(category: Category, work: Work) -> Int {
  all_earned(category) - earned_in(work, category.late_penalty_per_day)
}

spec fn possible_without(category: Category, work: Work) -> Int {
  all_possible(category) - possible_in(work)
}

// The final exam is never dropped, and nor is a category's only score.
spec fn may_drop(category: Category, work: Work) -> Bool {
  category.drops_one and counts(work) and not work.is_final and possible_without(category, work) > 0
}

// What's left of the category after some drop that's allowed, or after none.
pub spec fn could_be_left(tally: Tally, category: Category) -> Bool {
  (tally.earned == all_earned(category) and tally.possible == all_possible(category))
    or any work in category.work {
      may_drop(category, work)
        and tally.earned == earned_without(category, work)
        and tally.possible == possible_without(category, work)
    }
}

// Whether `tally` is at least as high a percentage as `earned` out of `possible`.
pub spec fn is_at_least(tally: Tally, earned: Int, possible: Int) -> Bool {
  tally.earned * possible >= earned * tally.possible
}

// Dropping the work at `at` isn't allowed, would help less, or ties with a drop that's no later.
spec fn is_preferred(counted: AfterDrop, category: Category, at: Int) -> Bool {
  work = category.work[at]
  lead = counted.tally.earned * possible_without(category, work)
    - earned_without(category, work) * counted.tally.possible
  not may_drop(category, work)
    or lead > 0
    or (lead == 0 and counted.dropped is some(chosen) and chosen <= at)
}

// ## The arithmetic

// Returns none if the work has no mark or is excused.
pub fn Work.earned(self, penalty_per_day: Percent) -> Points? {
  claim (result is not none) == counts(self)
  claim if result is some(points) { points.units == earned_in(self, penalty_per_day) }

  mark = try @mark
  mark.earned(@possible, penalty_per_day)
}

fn Tally.beats(self, other: Tally) -> Bool {
  i128(@earned) * other.possible > i128(other.earned) * @possible
}

fn Category.total(self) -> Tally {
  claim result.earned == all_earned(self) and result.possible == all_possible(self)

  var earned = 0, possible = 0
  for work in @work {
    points = work.earned(@late_penalty_per_day) else continue
    earned += points.units
    possible += work.possible.units
  }

  Tally { earned, possible }
}

// Tries each score's removal, since with different points possible the best one to drop may have
// neither the fewest points nor the lowest percentage. A tie drops the earliest.
pub fn Category.after_drop(self) -> AfterDrop {
  // The tally is all of the work that counts, but for the one score that's dropped.
  claim match result.dropped {
    none => result.tally.earned == all_earned(self) and result.tally.possible == all_possible(self)
    some(at) => at < @work.size
      and may_drop(self, @work[at])
      and result.tally.earned == earned_without(self, @work[at])
      and result.tally.possible == possible_without(self, @work[at])
  }

  // No other score's removal would help more.
  claim every work in @work {
    if may_drop(self, work) {
      is_at_least(result.tally, earned_without(self, work), possible_without(self, work))
    }
  }

  // A tie drops the earliest.
  claim every at in 0..@work.size { is_preferred(result, self, at) }

  // A drop never lowers the category's percentage, or leaves it with none.
  claim is_at_least(result.tally, all_earned(self), all_possible(self))
  claim (result.tally.possible > 0) == (all_possible(self) > 0)

  total = @total()
  var best = AfterDrop { tally: total, dropped: none }
  if not @drops_one { return best }

  for at, work in @work {
    invariant every earlier in 0..at { is_preferred(best, self, earlier) }
    invariant if best.dropped is some(chosen) { chosen < at }

    points = work.earned(@late_penalty_per_day) else continue
    if work.is_final or work.possible.units == total.possible { continue }

    rest = Tally {
      earned: total.earned - points.units,
      possible: total.possible - work.possible.units,
    }

    if rest.beats(best.tally) or (best.dropped is none and not best.tally.beats(rest)) {
      best = AfterDrop { tally: rest, dropped: at }
    }
  }

  best
}
