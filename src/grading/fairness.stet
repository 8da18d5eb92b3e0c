// Proofs that a better score never gives a worse grade. Nor does leaving out a zero, or adding full
// marks.
import ./category { Category, Tally, Work, counts, earned_in, is_at_least, possible_in }
import ./marks { Percent }
import ./weighting {
  Rounding, Share, counted_weight, denominator, grade_of, numerator, weighted_mean,
}

// ## One category

spec fn lost_in(work: Work, penalty_per_day: Percent) -> Int {
  possible_in(work) - earned_in(work, penalty_per_day)
}

// No work earns fewer points in `better`, or loses more. So only a zero may stop counting, and only
// full marks may start to.
pub spec fn dominates(better: Category, worse: Category) -> Bool {
  better.drops_one == worse.drops_one
    and better.work.size == worse.work.size
    and every at in 0..worse.work.size {
      better.work[at].is_final == worse.work[at].is_final
        and earned_in(better.work[at], better.late_penalty_per_day)
          >= earned_in(worse.work[at], worse.late_penalty_per_day)
        and lost_in(better.work[at], better.late_penalty_per_day)
          <= lost_in(worse.work[at], worse.late_penalty_per_day)
    }
}

// A category in which nothing counts is left out, which is between 0% and 100%.
pub spec fn is_no_worse(better: Tally, worse: Tally) -> Bool {
  is_at_least(better, worse.earned, worse.possible)
    and (better.possible > 0 or worse.earned == 0)
    and (worse.possible > 0 or better.earned == better.possible)
}

// Over the first `size` pieces of work, the gain is at least that of any one of them. So is the
// fall in the points lost.
proof fn gains_add_up(worse: Category, better: Category, size: Int) {
  require dominates(better, worse), 0 <= size <= worse.work.size

  spec gain = better.work[..size].sum(work => earned_in(work, better.late_penalty_per_day))
    - worse.work[..size].sum(work => earned_in(work, worse.late_penalty_per_day))
  spec growth = better.work[..size].sum(work => possible_in(work))
    - worse.work[..size].sum(work => possible_in(work))
  claim gain >= 0 and gain >= growth
  claim every at in 0..size {
    one_gain = earned_in(better.work[at], better.late_penalty_per_day)
      - earned_in(worse.work[at], worse.late_penalty_per_day)
    one_growth = possible_in(better.work[at]) - possible_in(worse.work[at])
    gain >= one_gain and gain - growth >= one_gain - one_growth
  }

  if size > 0 { gains_add_up(worse, better, size - 1) }
}

// If c/d earns no less than a/b and loses no more, and e/f is at least c/d, then e/f is at least
// a/b.
proof fn ratio_never_falls(a: Int, b: Int, c: Int, d: Int, e: Int, f: Int) {
  require 0 <= a <= c <= d, d - c <= b - a, 0 <= e <= f, e * d >= c * f
  claim e * b >= a * f
}

pub proof fn category_never_falls(worse: Category, better: Category) {
  require dominates(better, worse)
  claim is_no_worse(better.after_drop().tally, worse.after_drop().tally)

  gains_add_up(worse, better, worse.work.size)
  spec before = worse.after_drop()
  spec after = better.after_drop().tally
  spec earned = category.all_earned(better)
  spec possible = category.all_possible(better)
  match before.dropped {
    none => ratio_never_falls(
      before.tally.earned, before.tally.possible, earned, possible, after.earned, after.possible,
    )
    some(at) => ratio_never_falls(
      before.tally.earned,
      before.tally.possible,
      earned - earned_in(better.work[at], better.late_penalty_per_day),
      possible - possible_in(better.work[at]),
      after.earned,
      after.possible,
    )
  }
}

// ## The weighted mean

pub spec fn shares_improve(worse: [Share], better: [Share]) -> Bool {
  better.size == worse.size and every at in 0..worse.size {
    better[at].weight == worse[at].weight and is_no_worse(better[at].tally, worse[at].tally)
  }
}

// The weighted sum of how far each share is above a level is surplus / denominator.
spec fn surplus(shares: [Share], hundredths: Int) -> Int {
  numerator(shares) * 10_000 - hundredths * (denominator(shares) * counted_weight(shares))
}

// And one tally's distance above it is margin / scale, which is zero if the tally is left out.
spec fn margin(tally: Tally, hundredths: Int) -> Int {
  tally.earned * 10_000 - hundredths * tally.possible
}

spec fn scale(tally: Tally) -> Int { max(tally.possible, 1) }

proof fn last_share_adds(shares: [Share], hundredths: Int) {
  require shares.size > 0

  spec earlier = shares[..shares.size - 1]
  spec last = shares[shares.size - 1]
  claim denominator(shares) == denominator(earlier) * scale(last.tally)
  claim surplus(shares, hundredths)
    == surplus(earlier, hundredths) * scale(last.tally)
      + denominator(earlier) * (last.weight.units * margin(last.tally, hundredths))
}

proof fn margin_never_falls(worse: Tally, better: Tally, hundredths: Int) {
  require is_no_worse(better, worse), 0 <= hundredths <= 10_000
  claim margin(better, hundredths) * scale(worse) >= margin(worse, hundredths) * scale(better)
}

// If a/b <= c/d and e/f <= g/h, then a/b + w * e/f <= c/d + w * g/h.
proof fn fractions_add(a: Int, b: Int, c: Int, d: Int, e: Int, f: Int, g: Int, h: Int, w: Int) {
  require b > 0, d > 0, f > 0, h > 0, w > 0, c * b >= a * d, g * f >= e * h
  claim (c * h + d * (w * g)) * (b * f) >= (a * f + b * (w * e)) * (d * h)
}

proof fn surplus_never_falls(worse: [Share], better: [Share], hundredths: Int) {
  require shares_improve(worse, better), 0 <= hundredths <= 10_000
  claim surplus(better, hundredths) * denominator(worse)
    >= surplus(worse, hundredths) * denominator(better)

  if worse.size == 0 { return }
  at = worse.size - 1
  surplus_never_falls(worse[..at], better[..at], hundredths)
  last_share_adds(worse, hundredths)
  last_share_adds(better, hundredths)
  margin_never_falls(worse[at].tally, better[at].tally, hundredths)
  fractions_add(
    surplus(worse[..at], hundredths),
    denominator(worse[..at]),
    surplus(better[..at], hundredths),
    denominator(better[..at]),
    margin(worse[at].tally, hundredths),
    scale(worse[at].tally),
    margin(better[at].tally, hundredths),
    scale(better[at].tally),
    worse[at].weight.units,
  )
}

pub proof fn mean_never_falls(worse: [Share], better: [Share]) {
  require shares_improve(worse, better)
  claim if weighted_mean(worse) is some(before) and weighted_mean(better) is some(after) {
    after >= before
  }

  if weighted_mean(worse) is some(before) { surplus_never_falls(worse, better, before.units) }
}

// ## Better scores on the same work

// The same work counts in both, and none of it earns less in `better`.
pub spec fn improves(worse: Category, better: Category) -> Bool {
  better.weight == worse.weight
    and better.drops_one == worse.drops_one
    and better.work.size == worse.work.size
    and every at in 0..worse.work.size {
      better.work[at].possible == worse.work[at].possible
        and better.work[at].is_final == worse.work[at].is_final
        and counts(better.work[at]) == counts(worse.work[at])
        and earned_in(better.work[at], better.late_penalty_per_day)
          >= earned_in(worse.work[at], worse.late_penalty_per_day)
    }
}

pub proof fn grade_never_falls(worse: [Category], better: [Category], rounding: Rounding) {
  require better.size == worse.size, every at in 0..worse.size { improves(worse[at], better[at]) }
  claim if weighting.running_grade(worse, rounding) is some(before) {
    weighting.running_grade(better, rounding) is some(after) and after >= before
  }

  prove every at in 0..worse.size {
    is_no_worse(better[at].after_drop().tally, worse[at].after_drop().tally)
      and (better[at].after_drop().tally.possible > 0)
        == (worse[at].after_drop().tally.possible > 0)
  } by {
    category_never_falls(worse[at], better[at])
  }

  mean_never_falls(weighting.shares_of(worse), weighting.shares_of(better))
}

// ## The drops

// No other choice of drops gives a higher grade, and nor does dropping nothing.
pub proof fn drops_help_most(categories: [Category], other: [Share], rounding: Rounding) {
  require other.size == categories.size
  require every at, share in other {
    share.weight == categories[at].weight and category.could_be_left(share.tally, categories[at])
  }

  claim if grade_of(other, rounding) is some(otherwise) {
    weighting.running_grade(categories, rounding) is some(grade) and grade >= otherwise
  }

  mean_never_falls(other, weighting.shares_of(categories))
}
