// How a group of students' grades are spread.
import json { Json }
import ./marks { Hundredths, Percent }

// The grades from `from` up to the next band's. The last band has 100 in it too.
pub data Band { from: Int, students: Int }

// The figures are of the students who have a grade, and are none if nobody has.
pub data Distribution {
  students: Int,
  without_grade: Int,
  mean: Percent?,
  median: Percent?,
  lowest: Percent?,
  highest: Percent?,
  bands: List<Band>,
}

pub Distribution is Json { writes_null = true }

// ## The rules, for claims

spec fn is_in_band(grade: Percent?, from: Int) -> Bool {
  grade is some(known)
    and (from * 100 <= known.units < (from + 10) * 100 or (from == 90 and known == 100))
}

spec fn total(grades: [Percent?]) -> Int { grades.sum(grade => grade?.units else 0) }

// ## The arithmetic

fn band_of(grade: Percent) -> Size {
  claim result < 10 and result * 1000 <= grade.units
  claim grade.units < (result + 1) * 1000 or (result == 9 and grade == 100)

  min(grade.units / 1000, 9)
}

// Rounded down, as a grade is.
fn mean(grades: [Percent]) -> Percent? {
  if grades.is_empty() { return none }
  Hundredths.units(grades.sum(grade => grade.units) / grades.size)
}

fn median(sorted: [Percent]) -> Percent? {
  proved require sorted.is_sorted()
  claim (result is none) == (sorted.size == 0)
  claim if result is some(middle) {
    2 * sorted.count(grade => grade < middle) <= sorted.size
      and 2 * sorted.count(grade => grade > middle) <= sorted.size
  } by {
    if result is some(found) { splits_in_half(sorted, found) }
  }

  if sorted.is_empty() { return none }
  mean(sorted[(sorted.size - 1) / 2..sorted.size / 2 + 1])
}

proof fn splits_in_half(sorted: [Percent], middle: Percent) {
  require sorted.is_sorted(), sorted.size > 0
  require sorted[(sorted.size - 1) / 2] <= middle <= sorted[sorted.size / 2]
  claim 2 * sorted.count(grade => grade < middle) <= sorted.size
  claim 2 * sorted.count(grade => grade > middle) <= sorted.size

  // The upper half has none below the middle, and the lower half has none above it.
  prove sorted[sorted.size / 2..].count(grade => grade < middle) == 0
  prove sorted[..(sorted.size + 1) / 2].count(grade => grade > middle) == 0
}

fn in_order(grades: [Percent?]) -> List<Percent> {
  claim result.is_sorted() and result.size == grades.count(grade => grade is not none)
  claim result.sum(known => known.units) == total(grades)
  claim every known in result { grades.has(known) }
  claim every grade in grades {
    if grade is some(known) { result.has(known) }
  }

  claim every band in 0..10 {
    result.count(known => band_of(known) == band)
      == grades.count(grade => is_in_band(grade, band * 10))
  }

  claim every level: Percent {
    result.count(known => known < level)
      == grades.count(grade => grade is some(known) and known < level)
  }

  claim every level: Percent {
    result.count(known => known > level)
      == grades.count(grade => grade is some(known) and known > level)
  }

  grades.filter_map(grade => grade).sorted()
}

pub fn summarize(grades: [Percent?]) -> Distribution {
  spec graded = grades.count(grade => grade is not none)
  claim result.students == grades.size and result.without_grade == grades.size - graded

  claim match result.mean {
    none => graded == 0
    some(shown) => shown.units * graded <= total(grades) < (shown.units + 1) * graded
  }

  claim match (result.lowest, result.highest) {
    (some(low), some(high)) => grades.has(low) and grades.has(high) and every grade in grades {
      if grade is some(known) { low <= known <= high }
    }
    (none, none) => graded == 0
    else => false
  }

  // At most half of the grades are below the median, and at most half are above it.
  claim match result.median {
    none => graded == 0
    some(middle) => graded > 0
      and 2 * grades.count(grade => grade is some(known) and known < middle) <= graded
      and 2 * grades.count(grade => grade is some(known) and known > middle) <= graded
  }

  claim result.bands.size == 10
  claim every at, band in result.bands {
    band.from == at * 10 and band.students == grades.count(grade => is_in_band(grade, band.from))
  }

  known = in_order(grades)
  Distribution {
    students: grades.size,
    without_grade: grades.size - known.size,
    mean: mean(known),
    median: median(known),
    lowest: known.first(),
    highest: known.last(),
    bands: List.filled_by(10, at => Band {
      from: at * 10,
      students: known.count(grade => band_of(grade) == at),
    }),
  }
}
