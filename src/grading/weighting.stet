// The running grade: the categories' percentages, each weighted by its share of the course.
import big
import ./category { Category, Tally, Weight }
import ./marks { Hundredths, Percent, whole }

pub data Share { weight: Weight, tally: Tally }

// A course's grades are rounded down to a hundredth of a percent, or to the nearest whole percent.
pub type Rounding = hundredth | whole_percent

// ## The rules, for claims

// A category in which nothing counts yet is left out, and the others keep their proportions.
pub spec fn counted_weight(shares: [Share]) -> Int {
  claim result >= 0

  last = shares.last() else return 0
  before = counted_weight(shares[..shares.size - 1])
  if last.tally.possible == 0 { before } else { before + last.weight.units }
}

// The sum of weight * earned / possible over the shares is exactly numerator / denominator.
pub spec fn denominator(shares: [Share]) -> Int {
  claim result > 0

  last = shares.last() else return 1
  before = denominator(shares[..shares.size - 1])
  if last.tally.possible == 0 { before } else { before * last.tally.possible }
}

pub spec fn numerator(shares: [Share]) -> Int {
  claim 0 <= result <= counted_weight(shares) * denominator(shares)

  last = shares.last() else return 0
  earlier = shares[..shares.size - 1]
  if last.tally.possible == 0 { return numerator(earlier) }
  numerator(earlier) * last.tally.possible
    + denominator(earlier) * (last.weight.units * last.tally.earned)
}

// Whether the exact grade is at least this many hundredths of a percent.
pub spec fn reaches(shares: [Share], hundredths: Int) -> Bool {
  numerator(shares) * 10_000 >= hundredths * (denominator(shares) * counted_weight(shares))
}

// ## The arithmetic

// The sum is kept as a fraction and rounded down once, so the mean is 90 only if it has really
// reached 90, and always if it has.
pub fn weighted_mean(shares: [Share]) -> Percent? {
  claim (result is none) == shares.all(share => share.tally.possible == 0)
  claim if result is some(grade) {
    reaches(shares, grade.units) and not reaches(shares, grade.units + 1)
  }

  var top = big.Integer.from_int(0), bottom = big.Integer.from_int(1), weight = 0
  for at, share in shares {
    invariant top.value() == numerator(shares[..at]) and bottom.value() == denominator(shares[..at])
    invariant weight == counted_weight(shares[..at])
    invariant (weight == 0) == shares[..at].all(done => done.tally.possible == 0)

    Tally { earned, possible } = share.tally
    if possible == 0 { continue }
    top = top.mul_int(possible).add(bottom.mul_int(share.weight.units * earned))
    bottom = bottom.mul_int(possible)
    weight += share.weight.units
  }

  division = try top.mul_int(whole).div_rem_floor(bottom.mul_int(weight))
  Hundredths.units(division.quotient.to_int() else panic("a grade is at most 100%"))
}

// A half goes up. It's a whole number of hundredths, so rounding the mean down first can't take a
// grade across one.
pub fn grade_of(shares: [Share], rounding: Rounding) -> Percent? {
  claim (result is none) == shares.all(share => share.tally.possible == 0)
  claim if rounding is :hundredth { result == weighted_mean(shares) }
  claim if rounding is :whole_percent and result is some(grade) {
    grade.units % 100 == 0
      and reaches(shares, grade.units - 50)
      and not reaches(shares, grade.units + 50)
  }

  mean = try weighted_mean(shares)
  match rounding {
    :hundredth => mean
    :whole_percent => Hundredths.units((mean.units + 50) / 100 * 100)
  }
}

pub fn shares_of(categories: [Category]) -> List<Share> {
  claim result.size == categories.size
  claim every at in 0..categories.size {
    result[at].weight == categories[at].weight
      and result[at].tally == categories[at].after_drop().tally
  }

  categories.map(each => Share { weight: each.weight, tally: each.after_drop().tally })
}

// Returns none while none of the student's work counts.
pub fn running_grade(categories: [Category], rounding: Rounding) -> Percent? {
  grade_of(shares_of(categories), rounding)
}

// Rounded down to a hundredth, or none if nothing counts.
pub spec fn is_percentage(percent: Percent?, earned: Int, possible: Int) -> Bool {
  match percent {
    none => possible == 0
    some(shown) => shown.units * possible <= earned * 10_000 < (shown.units + 1) * possible
  }
}

pub fn percentage(tally: Tally) -> Percent? {
  claim is_percentage(result, tally.earned, tally.possible)

  if tally.possible == 0 { return none }
  Hundredths.units(Int(i128(tally.earned) * whole / tally.possible))
}
