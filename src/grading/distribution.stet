// How a group of students' grades are spread.
import json { Json }
import ./marks { Hundredths, Percent }

// The grades from `from` up to the next band's. The last band has 100 in it too.
pub data Band { from: Int, students: Int }

// The figures are of the students who have a grade, and are none if nobody has.
pub data Distribution {
  students: Int,
  without_grade: Int,
  mean: Percent?,
  median: Percent?,
  lowest: Percent?,
  highest: Percent?,
  bands: List<Band>,
}

pub Distribution is Json { writes_null = true }

fn band_of(grade: Percent) -> Size {
  claim result < 10 and result * 1000 <= grade.units
  claim grade.units < (result + 1) * 1000 or (result == 9 and grade == 100)

  min(grade.units / 1000, 9)
}

// Rounded down, as a grade is.
fn mean(grades: [Percent]) -> Percent? {
  if grades.is_empty() { return none }
  Hundredths.units(grades.sum(grade => grade.units) / grades.size)
}

fn median(sorted: [Percent]) -> Percent? {
  if sorted.is_empty() { return none }
  mean(sorted[(sorted.size - 1) / 2..sorted.size / 2 + 1])
}

pub fn summarize(grades: [Percent?]) -> Distribution {
  known = grades.filter_map(grade => grade).sorted()
  Distribution {
    students: grades.size,
    without_grade: grades.size - known.size,
    mean: mean(known),
    median: median(known),
    lowest: known.first(),
    highest: known.last(),
    bands: List.filled_by(10, at => Band {
      from: at * 10,
      students: known.count(grade => band_of(grade) == at),
    }),
  }
}
