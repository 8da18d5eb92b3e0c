// A student's grade report, from the course's syllabus and their marks.
import json { Json }
import ./category { Category, Weight, Work }
import ./final_exam { Outlook }
import ./marks { Hundredths, Mark, Percent, Points, PointsPossible }
import ./weighting { running_grade }

pub data Assignment {
  id: Int,
  title: Text,
  points_possible: PointsPossible,
  is_final: Bool,
  is_released: Bool,
}

// What a syllabus says about one category.
pub data Policy {
  id: Int,
  name: Text,
  weight: Weight,
  drops_one: Bool,
  late_penalty_per_day: Percent,
  assignments: List<Assignment>,
}

// One student's marks, by their assignments' ids.
pub type Marks = Map<Int, Mark>

// Which scores a figure is computed from.
pub type View = released | all
pub View is Json

// ## Hiding unreleased scores

// Every figure is computed from what this returns. In it, an unreleased score looks just like one
// that hasn't been entered.
pub fn sheet(syllabus: [Policy], entered: Marks, view: View) -> List<Category> {
  claim result.size == syllabus.size
  claim every at in 0..syllabus.size { is_filled_in(result[at], syllabus[at], entered, view) }

  syllabus.map(policy => Category {
    weight: policy.weight,
    drops_one: policy.drops_one,
    late_penalty_per_day: policy.late_penalty_per_day,
    work: policy.assignments.map(assignment => Work {
      assignment_id: assignment.id,
      possible: assignment.points_possible,
      is_final: assignment.is_final,
      mark: if assignment.is_released or view is :all { entered.get(assignment.id) } else { none },
    }),
  })
}

spec fn is_filled_in(filled: Category, policy: Policy, entered: Marks, view: View) -> Bool {
  filled.weight == policy.weight
    and filled.drops_one == policy.drops_one
    and filled.late_penalty_per_day == policy.late_penalty_per_day
    and filled.work.size == policy.assignments.size
    and every at, assignment in policy.assignments {
      work = filled.work[at]
      is_hidden = view is :released and not assignment.is_released
      work.assignment_id == assignment.id
        and work.possible == assignment.points_possible
        and work.is_final == assignment.is_final
        and if is_hidden { work.mark is none } else { work.mark == entered.get(assignment.id) }
    }
}

// Entering, changing or removing unreleased scores changes nothing in a student's report.
pub proof fn unreleased_scores_are_hidden(syllabus: [Policy], a: Marks, b: Marks, target: Percent) {
  require every policy in syllabus {
    every assignment in policy.assignments {
      not assignment.is_released or a.get(assignment.id) == b.get(assignment.id)
    }
  }

  claim if report(syllabus, a, :released, target) returns first {
    if report(syllabus, b, :released, target) returns second { first == second }
  }

  if sheet(syllabus, a, :released) returns one and sheet(syllabus, b, :released) returns other {
    prove every at in 0..syllabus.size { one[at].work == other[at].work }
  }
}

// ## The report

// `score` is as it was entered, and `earned` is what's left after any penalty.
pub data Line {
  assignment_id: Int,
  title: Text,
  points_possible: PointsPossible,
  score: Mark?,
  earned: Points?,
  is_dropped: Bool,
}

// The totals leave out the dropped score.
pub data Subtotal {
  category_id: Int,
  name: Text,
  weight: Weight,
  earned: Hundredths,
  possible: Hundredths,
  percent: Percent?,
  work: List<Line>,
}

pub data Report {
  scores: View,
  grade: Percent?,
  target: Percent,
  final_exam: Outlook,
  categories: List<Subtotal>,
}

pub Line is Json { writes_null = true }
pub Subtotal is Json { writes_null = true }
pub Report is Json { writes_null = true }

fn subtotal(policy: Policy, filled: Category) -> Subtotal {
  standing = filled.standing()
  var lines = List<Line>()
  for at, work in filled.work {
    lines.push(Line {
      assignment_id: work.assignment_id,
      title: policy.assignments[at].title,
      points_possible: work.possible,
      score: work.mark,
      earned: work.earned(filled.late_penalty_per_day),
      is_dropped: standing.dropped == at,
    })
  }

  Subtotal {
    category_id: policy.id,
    name: policy.name,
    weight: policy.weight,
    earned: Hundredths.units(standing.tally.earned),
    possible: Hundredths.units(standing.tally.possible),
    percent: running_grade([filled]),
    work: lines,
  }
}

fn describe(syllabus: [Policy], filled: [Category], view: View, target: Percent) -> Report {
  Report {
    scores: view,
    grade: running_grade(filled),
    target,
    final_exam: final_exam.outlook(filled, target),
    categories: List.filled_by(syllabus.size, at => subtotal(syllabus[at], filled[at])),
  }
}

pub fn report(syllabus: [Policy], entered: Marks, view: View, target: Percent) -> Report {
  describe(syllabus, sheet(syllabus, entered, view), view, target)
}
