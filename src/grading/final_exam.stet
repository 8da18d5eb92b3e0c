// The mark that a student needs on the final exam to reach a target.
import json { Json }
import ./category { Category, Work, counts, earned_in }
import ./fairness
import ./marks { Hundredths, OnTime, Percent, Points, PointsPossible }
import ./open_work { grade_at, may_end_as }
import ./weighting { Rounding, running_grade }

pub data Needed { points: Points, points_possible: PointsPossible }
pub data OutOfReach { best_grade: Percent }

// The mark that would be needed if open work were left out, or none if full marks wouldn't do.
pub data Estimate { points: Points?, points_possible: PointsPossible }
pub Estimate is Json { writes_null = true }

pub type Outlook =
  | no_final
  | already_marked
  | secured                   // Even a zero on the final and on all open work reaches the target.
  | out_of_reach(OutOfReach)  // Even full marks on them don't.
  | needed(Needed)            // No work is open, so the final decides.
  | estimate(Estimate)

pub Outlook is Json { tag = :member("status") }

// Positions in the list of categories, and in that category's work.
pub data Place { category: Size, work: Size }

spec fn is_in(place: Place, categories: [Category]) -> Bool {
  place.category < categories.size and place.work < categories[place.category].work.size
}

spec fn can_score(categories: [Category], place: Place, hundredths: Int) -> Bool {
  is_in(place, categories)
    and 0 <= hundredths <= categories[place.category].work[place.work].possible.units
}

pub fn find_final(categories: [Category]) -> Place? {
  claim (result is none) == categories.all(each => each.work.all(work => not work.is_final))
  claim if result is some(place) {
    is_in(place, categories) and categories[place.category].work[place.work].is_final
  }

  for at, each in categories {
    if each.work.find_where(work => work.is_final) is some(work) {
      return Place { category: at, work }
    }
  }

  none
}

fn with_score(categories: [Category], place: Place, hundredths: Int) -> List<Category> {
  proved require can_score(categories, place, hundredths)

  // That work has that score, and nothing else has changed.
  spec before = categories[place.category]
  spec after = result[place.category]
  claim result.size == categories.size
  claim every at in 0..categories.size { at == place.category or result[at] == categories[at] }
  claim after == Category { ..before, work: after.work } and after.work.size == before.work.size
  claim every at in 0..before.work.size { at == place.work or after.work[at] == before.work[at] }
  claim after.work[place.work].mark is some(:graded(work)) and work.points.units == hundredths
  claim Work { ..after.work[place.work], mark: none }
    == Work { ..before.work[place.work], mark: none }

  var trial = copy categories
  edit work = trial[place.category].work[place.work]
  work = Work { ..work, mark: :graded(OnTime { points: Hundredths.units(hundredths) }) }
  trial
}

// The running grade if that work were handed in on time, and got this many hundredths of a point.
pub fn grade_with(
  categories: [Category],
  place: Place,
  hundredths: Int,
  rounding: Rounding,
) -> Percent {
  proved require can_score(categories, place, hundredths)

  running_grade(with_score(categories, place, hundredths), rounding) else panic("that score counts")
}

// So if a hundredth of a point less than the mark needed falls short, every lower mark does.
pub proof fn more_points_never_hurt(
  categories: [Category],
  place: Place,
  fewer: Int,
  more: Int,
  rounding: Rounding,
) {
  require can_score(categories, place, fewer), can_score(categories, place, more), fewer <= more
  claim grade_with(categories, place, fewer, rounding)
    <= grade_with(categories, place, more, rounding)

  fairness.grade_never_falls(
    with_score(categories, place, fewer),
    with_score(categories, place, more),
    rounding,
  )
}

// Other work that has no mark yet is left out, as it is from the running grade. A proof can only
// use the lower mark's grade if it knows that the call returns.
spec fn is_least_mark(
  categories: [Category],
  place: Place,
  target: Percent,
  mark: Points?,
  rounding: Rounding,
) -> Bool {
  possible = categories[place.category].work[place.work].possible
  match mark {
    none => grade_with(categories, place, possible.units, rounding) < target
    some(points) => points <= possible
      and grade_with(categories, place, points.units, rounding) >= target
      and (points == 0
        or (grade_with(categories, place, points.units - 1, rounding) returns _
          and grade_with(categories, place, points.units - 1, rounding) < target))
  }
}

// This searches and doesn't solve an equation, because the final's mark can change which score is
// dropped.
fn least_mark(
  categories: [Category],
  place: Place,
  target: Percent,
  rounding: Rounding,
) -> Points? {
  proved require is_in(place, categories)
  claim is_least_mark(categories, place, target, result, rounding)

  possible = categories[place.category].work[place.work].possible
  if grade_with(categories, place, 0, rounding) >= target { return 0 }
  if grade_with(categories, place, possible.units, rounding) < target { return none }

  var too_few = 0, enough = possible.units
  while enough - too_few > 1 {
    // The answer is always above `too_few`, and no more than `enough`.
    invariant 0 <= too_few < enough <= possible.units
    invariant grade_with(categories, place, too_few, rounding) returns _
      and grade_with(categories, place, too_few, rounding) < target
    invariant grade_with(categories, place, enough, rounding) >= target

    middle = (too_few + enough) / 2
    if grade_with(categories, place, middle, rounding) >= target {
      enough = middle
    } else {
      too_few = middle
    }
  }

  Hundredths.units(enough)
}

// Work is open if it has no mark and isn't the final. So is a category that has no assignments, or
// has more to come.
fn has_open_work(categories: [Category], final: Place) -> Bool {
  claim result != every at, each in categories {
    each.work.size > 0 and not each.more_to_come and every position, work in each.work {
      work.mark is not none or (at == final.category and position == final.work)
    }
  }

  any at, each in categories {
    open_work.is_open(each) or any position, work in each.work {
      work.mark is none and (at != final.category or position != final.work)
    }
  }
}

// With no open work, the final's mark is all that an ending can vary.
proof fn final_decides(
  categories: [Category],
  place: Place,
  ending: [Category],
  hundredths: Int,
  rounding: Rounding,
) {
  require can_score(categories, place, hundredths), not has_open_work(categories, place)
  require may_end_as(categories, ending), counts(ending[place.category].work[place.work])

  spec later = ending[place.category]
  spec earned = earned_in(later.work[place.work], later.late_penalty_per_day)
  spec level = grade_with(categories, place, hundredths, rounding)
  claim running_grade(ending, rounding) is some(grade)
    and (earned < hundredths or grade >= level)
    and (earned > hundredths or grade <= level)

  trial = with_score(categories, place, hundredths)
  if earned >= hundredths { fairness.grade_never_falls(trial, ending, rounding) }
  if earned <= hundredths { fairness.grade_never_falls(ending, trial, rounding) }
}

// It's the grade as the course rounds it that has to reach the target.
pub fn outlook(categories: [Category], target: Percent, rounding: Rounding) -> Outlook {
  claim match find_final(categories) {
    none => result is :no_final
    some(place) => {
      exam = categories[place.category].work[place.work]
      if exam.mark is not none {
        result is :already_marked
      } else if grade_at(categories, :zero, rounding) >= target {
        result is :secured
      } else if grade_at(categories, :full_marks, rounding) < target {
        result is :out_of_reach(short)
          and short.best_grade == grade_at(categories, :full_marks, rounding)
      } else if has_open_work(categories, place) {
        result is :estimate(estimate)
          and estimate.points_possible == exam.possible
          and is_least_mark(categories, place, target, estimate.points, rounding)
      } else {
        result is :needed(needed)
          and needed.points > 0
          and needed.points_possible == exam.possible
          and is_least_mark(categories, place, target, needed.points, rounding)
      }
    }
  }

  // While more work is to come, the final can't be all that decides.
  claim if categories.any(each => each.more_to_come) { result is not :needed(..) }

  place = find_final(categories) else return :no_final
  exam = categories[place.category].work[place.work]
  if exam.mark is not none { return :already_marked }
  if grade_at(categories, :zero, rounding) >= target { return :secured }

  best_grade = grade_at(categories, :full_marks, rounding)
  if best_grade < target { return :out_of_reach(OutOfReach { best_grade }) }

  least = least_mark(categories, place, target, rounding)
  if has_open_work(categories, place) {
    return :estimate(Estimate { points: least, points_possible: exam.possible })
  }

  // The worst ending and the best now differ only in the final, so the least mark is between them.
  proof final_decides(categories, place, open_work.finish(categories, :zero), 0, rounding)
  proof final_decides(
    categories,
    place,
    open_work.finish(categories, :full_marks),
    exam.possible.units,
    rounding,
  )

  prove grade_with(categories, place, exam.possible.units, rounding) >= best_grade
  prove least is not none  // So the panic can't be reached.
  points = least else panic("with no open work, full marks on the final give the best grade")
  :needed(Needed { points, points_possible: exam.possible })
}

// ## What a student can rely on, however the term ends

// An ending has no grade only if nothing in it counts, as when all of the work is excused.
pub proof fn verdict_stays_true(
  categories: [Category],
  target: Percent,
  ending: [Category],
  rounding: Rounding,
) {
  require may_end_as(categories, ending)

  spec told = outlook(categories, target, rounding)
  claim if running_grade(ending, rounding) is some(grade) and told is :secured { grade >= target }
  claim if running_grade(ending, rounding) is some(grade) and told is :out_of_reach(short) {
    grade <= short.best_grade < target
  }

  open_work.grade_is_between(categories, ending, rounding)
}

// A late final is judged by what it earns after its penalty.
pub proof fn needed_mark_decides(
  categories: [Category],
  target: Percent,
  ending: [Category],
  rounding: Rounding,
) {
  require may_end_as(categories, ending)

  claim if outlook(categories, target, rounding) is :needed(needed)
      and find_final(categories) is some(place) {
    exam = ending[place.category].work[place.work]
    earned = earned_in(exam, ending[place.category].late_penalty_per_day)
    if counts(exam) {
      if running_grade(ending, rounding) returns ended {
        ended is some(grade) and (grade >= target) == (earned >= needed.points.units)
      }
    }
  }

  :needed(needed) = outlook(categories, target, rounding) else return
  place = find_final(categories) else return
  if counts(ending[place.category].work[place.work]) {
    // That mark or more reaches the target.
    final_decides(categories, place, ending, needed.points.units, rounding)

    // A hundredth less, or anything lower, falls short.
    final_decides(categories, place, ending, needed.points.units - 1, rounding)
  }
}
