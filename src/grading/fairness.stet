// Proofs that a better score never gives a worse grade.
import ./category { Category, Tally, all_earned, all_possible, counts, earned_in, is_at_least }
import ./weighting { Share, counted_weight, denominator, numerator, reaches }

// The same work counts in both, and none of it earns less in `better`.
pub spec fn improves(worse: Category, better: Category) -> Bool {
  better.weight == worse.weight
    and better.drops_one == worse.drops_one
    and better.work.size == worse.work.size
    and every at in 0..worse.work.size {
      better.work[at].possible == worse.work[at].possible
        and better.work[at].is_final == worse.work[at].is_final
        and counts(better.work[at]) == counts(worse.work[at])
        and earned_in(better.work[at], better.late_penalty_per_day)
          >= earned_in(worse.work[at], worse.late_penalty_per_day)
    }
}

spec fn is_no_worse(better: Tally, worse: Tally) -> Bool {
  (better.possible > 0) == (worse.possible > 0)
    and is_at_least(better, worse.earned, worse.possible)
}

// Over the first `size` pieces of work, the gain is at least that of any one of them.
proof fn gains_add_up(worse: Category, better: Category, size: Int) {
  require improves(worse, better), 0 <= size <= worse.work.size

  spec gain = better.work[..size].sum(work => earned_in(work, better.late_penalty_per_day))
    - worse.work[..size].sum(work => earned_in(work, worse.late_penalty_per_day))
  claim better.work[..size].sum(work => category.possible_in(work))
    == worse.work[..size].sum(work => category.possible_in(work))
  claim gain >= 0
  claim every at in 0..size {
    gain
      >= earned_in(better.work[at], better.late_penalty_per_day)
        - earned_in(worse.work[at], worse.late_penalty_per_day)
  }

  if size > 0 { gains_add_up(worse, better, size - 1) }
}

proof fn category_never_falls(worse: Category, better: Category) {
  require improves(worse, better)
  claim is_no_worse(better.standing().tally, worse.standing().tally)

  gains_add_up(worse, better, worse.work.size)
}

spec fn shares_improve(worse: [Share], better: [Share]) -> Bool {
  better.size == worse.size and every at in 0..worse.size {
    better[at].weight == worse[at].weight and is_no_worse(better[at].tally, worse[at].tally)
  }
}

// If a/b <= c/d and e/f <= g/h, then a/b + w * e/f <= c/d + w * g/h.
proof fn fractions_add(a: Int, b: Int, c: Int, d: Int, e: Int, f: Int, g: Int, h: Int, w: Int) {
  require b > 0, d > 0, f > 0, h > 0, w > 0, c * b >= a * d, g * f >= e * h
  claim (c * h + d * (w * g)) * (b * f) >= (a * f + b * (w * e)) * (d * h)
}

// If a/b <= c/d, then c/d reaches any level that a/b does.
proof fn level_is_kept(a: Int, b: Int, c: Int, d: Int, level: Int) {
  require b > 0, d > 0, c * b >= a * d, a * 10_000 >= level * b
  claim c * 10_000 >= level * d
}

proof fn sum_never_falls(worse: [Share], better: [Share]) {
  require shares_improve(worse, better)
  claim counted_weight(better) == counted_weight(worse)
  claim numerator(better) * denominator(worse) >= numerator(worse) * denominator(better)

  if worse.size == 0 { return }
  at = worse.size - 1
  sum_never_falls(worse[..at], better[..at])
  if worse[at].tally.possible > 0 {
    fractions_add(
      numerator(worse[..at]),
      denominator(worse[..at]),
      numerator(better[..at]),
      denominator(better[..at]),
      worse[at].tally.earned,
      worse[at].tally.possible,
      better[at].tally.earned,
      better[at].tally.possible,
      worse[at].weight.units,
    )
  }
}

proof fn mean_never_falls(worse: [Share], better: [Share], hundredths: Int) {
  require shares_improve(worse, better), reaches(worse, hundredths)
  claim reaches(better, hundredths)

  sum_never_falls(worse, better)
  level_is_kept(
    numerator(worse),
    denominator(worse),
    numerator(better),
    denominator(better),
    hundredths * counted_weight(worse),
  )
}

pub proof fn grade_never_falls(worse: [Category], better: [Category]) {
  require better.size == worse.size, every at in 0..worse.size { improves(worse[at], better[at]) }
  claim if weighting.running_grade(worse) is some(before) {
    weighting.running_grade(better) is some(after) and after >= before
  }

  prove every at in 0..worse.size {
    is_no_worse(better[at].standing().tally, worse[at].standing().tally)
  } by {
    category_never_falls(worse[at], better[at])
  }

  if weighting.running_grade(worse) is some(before) {
    mean_never_falls(weighting.shares_of(worse), weighting.shares_of(better), before.units)
  }
}
