// Work that has no mark yet, and the ways that the term can still end.
import ./category { Category, Work }
import ./fairness { is_no_worse }
import ./marks { OnTime, Percent, Points }
import ./weighting { Rounding, running_grade, shares_of }

// What all of the work that has no mark gets, in the worst ending or the best.
pub type Extreme = zero | full_marks

// ## The rules, for claims

// Work with no mark may get any, be excused, or never be marked.
spec fn work_may_become(now: Work, later: Work) -> Bool {
  later.possible == now.possible
    and later.is_final == now.is_final
    and (now.mark is none or later.mark == now.mark)
}

// Nobody knows how many points are still to be set in such a category.
spec fn may_grow(category: Category) -> Bool { category.work.size == 0 or category.more_to_come }

// So it may end with any assignments, and any marks on them.
spec fn category_may_become(now: Category, later: Category) -> Bool {
  later.weight == now.weight
    and later.drops_one == now.drops_one
    and later.late_penalty_per_day == now.late_penalty_per_day
    and (may_grow(now)
      or (later.work.size == now.work.size
        and every at in 0..now.work.size { work_may_become(now.work[at], later.work[at]) }))
}

pub spec fn may_end_as(now: [Category], ending: [Category]) -> Bool {
  ending.size == now.size and every at in 0..now.size { category_may_become(now[at], ending[at]) }
}

// Every piece of work has a mark, and each new one is that extreme's, on time. In a category that
// may grow, they're all new.
spec fn is_finished_at(now: Category, later: Category, extreme: Extreme) -> Bool {
  category_may_become(now, later)
    and later.work.size == (if may_grow(now) { 1 } else { now.work.size })
    and every at, work in later.work {
      (not may_grow(now) and now.work[at].mark is not none)
        or (work.mark is some(:graded(on_time))
          and on_time.points.units == if extreme is :zero { 0 } else { work.possible.units })
    }
}

// ## The worst ending and the best

fn finish_work(work: Work, extreme: Extreme) -> Work {
  if work.mark is not none { return work }
  points: Points = match extreme {
    :zero => 0
    :full_marks => work.possible
  }

  Work { ..work, mark: :graded(OnTime { points }) }
}

pub fn is_open(category: Category) -> Bool { category.work.is_empty() or category.more_to_come }

// One assignment stands for all of an open category's work, so that it ends at 0% or 100%. What's
// still to be set could outweigh any scores that it has.
const stand_in = Work { assignment_id: 0, possible: 1 }

fn finish_category(now: Category, extreme: Extreme) -> Category {
  claim is_finished_at(now, result, extreme)

  if is_open(now) {
    return Category { ..now, work: [finish_work(stand_in, extreme)] }
  }

  Category { ..now, work: now.work.map(work => finish_work(work, extreme)) }
}

pub fn finish(categories: [Category], extreme: Extreme) -> List<Category> {
  claim result.size == categories.size
  claim every at in 0..categories.size { is_finished_at(categories[at], result[at], extreme) }

  categories.map(each => finish_category(each, extreme))
}

// The caller has a final with no mark, so there's always some work that counts.
pub fn grade_at(categories: [Category], extreme: Extreme, rounding: Rounding) -> Percent {
  running_grade(finish(categories, extreme), rounding) else panic("the final counts")
}

// ## Every ending lies between those two

proof fn category_is_between(now: Category, later: Category, worst: Category, best: Category) {
  require category_may_become(now, later)
  require is_finished_at(now, worst, :zero), is_finished_at(now, best, :full_marks)
  claim is_no_worse(later.after_drop().tally, worst.after_drop().tally)
  claim is_no_worse(best.after_drop().tally, later.after_drop().tally)

  if not may_grow(now) {
    fairness.category_never_falls(worst, later)
    fairness.category_never_falls(later, best)
  }
}

pub proof fn grade_is_between(now: [Category], ending: [Category], rounding: Rounding) {
  require may_end_as(now, ending)

  claim if running_grade(ending, rounding) returns some(grade) {
    if grade_at(now, :zero, rounding) returns lowest { grade >= lowest }
  }

  claim if running_grade(ending, rounding) returns some(grade) {
    if grade_at(now, :full_marks, rounding) returns highest { grade <= highest }
  }

  worst = finish(now, :zero)
  best = finish(now, :full_marks)
  prove every at in 0..now.size {
    is_no_worse(ending[at].after_drop().tally, worst[at].after_drop().tally)
  } by {
    category_is_between(now[at], ending[at], worst[at], best[at])
  }

  prove every at in 0..now.size {
    is_no_worse(best[at].after_drop().tally, ending[at].after_drop().tally)
  } by {
    category_is_between(now[at], ending[at], worst[at], best[at])
  }

  fairness.mean_never_falls(shares_of(worst), shares_of(ending))
  fairness.mean_never_falls(shares_of(ending), shares_of(best))
}
