// A student's grade report, from the course's rubric and their marks.
import json { Json }
import ./category { Category, Weight, Work, counts, earned_in, possible_in }
import ./final_exam { Outlook }
import ./marks { Hundredths, Mark, Percent, Points, PointsPossible }
import ./scale { Letter, Scale, letter_for }
import ./weighting { Rounding, Share, grade_of, is_percentage, running_grade }

pub data Assignment {
  id: Int,
  title: Text,
  points_possible: PointsPossible,
  is_final: Bool,
  is_released: Bool,
}

// What a syllabus says about one category.
pub data Policy {
  id: Int,
  name: Text,
  weight: Weight,
  drops_one: Bool,
  more_to_come: Bool,
  late_penalty_per_day: Percent,
  assignments: List<Assignment>,
}

// All that a course is graded by. `target` is the grade that advice about the final aims for.
pub data Rubric { syllabus: List<Policy>, letters: Scale, rounding: Rounding, target: Percent }

// One student's marks, released or not. The field is private, so other modules need `sheet` to read
// one.
pub type Marks { by_assignment: Map<Int, Mark> }

pub fn Marks.new(take by_assignment: Map<Int, Mark>) -> Marks { Marks { by_assignment } }

fn Marks.get(self, assignment_id: Int) -> Mark? { @by_assignment.get(assignment_id) }

// Which scores a figure is computed from.
pub type View = released | all
pub View is Json

// ## Hiding unreleased scores

// Every figure is computed from what this returns. In it, an unreleased score looks just like one
// that hasn't been entered.
pub fn sheet(syllabus: [Policy], entered: Marks, view: View) -> List<Category> {
  claim result.size == syllabus.size
  claim every at in 0..syllabus.size { is_filled_in(result[at], syllabus[at], entered, view) }

  syllabus.map(policy => Category {
    weight: policy.weight,
    drops_one: policy.drops_one,
    more_to_come: policy.more_to_come,
    late_penalty_per_day: policy.late_penalty_per_day,
    work: policy.assignments.map(assignment => Work {
      assignment_id: assignment.id,
      possible: assignment.points_possible,
      is_final: assignment.is_final,
      mark: if assignment.is_released or view is :all { entered.get(assignment.id) } else { none },
    }),
  })
}

spec fn is_filled_in(filled: Category, policy: Policy, entered: Marks, view: View) -> Bool {
  filled.weight == policy.weight
    and filled.drops_one == policy.drops_one
    and filled.more_to_come == policy.more_to_come
    and filled.late_penalty_per_day == policy.late_penalty_per_day
    and filled.work.size == policy.assignments.size
    and every at, assignment in policy.assignments {
      work = filled.work[at]
      is_hidden = view is :released and not assignment.is_released
      work.assignment_id == assignment.id
        and work.possible == assignment.points_possible
        and work.is_final == assignment.is_final
        and if is_hidden { work.mark is none } else { work.mark == entered.get(assignment.id) }
    }
}

// Two sets of marks that differ only in unreleased scores, if at all.
pub spec fn agree_if_released(syllabus: [Policy], a: Marks, b: Marks) -> Bool {
  every policy in syllabus {
    every assignment in policy.assignments {
      not assignment.is_released or a.get(assignment.id) == b.get(assignment.id)
    }
  }
}

pub proof fn sheet_hides_unreleased_scores(syllabus: [Policy], a: Marks, b: Marks) {
  require agree_if_released(syllabus, a, b)
  claim if sheet(syllabus, a, :released) returns one {
    if sheet(syllabus, b, :released) returns other { one == other }
  }
}

// Entering, changing or removing unreleased scores changes nothing in a student's report.
pub proof fn unreleased_scores_are_hidden(rubric: Rubric, a: Marks, b: Marks) {
  require agree_if_released(rubric.syllabus, a, b)
  claim if report(rubric, a, :released) returns first {
    if report(rubric, b, :released) returns second { first == second }
  }

  sheet_hides_unreleased_scores(rubric.syllabus, a, b)
}

// ## The report

// `score` is as it was entered, and `earned` is what's left after any penalty.
pub data Line {
  assignment_id: Int,
  title: Text,
  points_possible: PointsPossible,
  score: Mark?,
  earned: Points?,
  is_dropped: Bool,
}

// The totals leave out the dropped score.
pub data Subtotal {
  category_id: Int,
  name: Text,
  weight: Weight,
  earned: Hundredths,
  possible: Hundredths,
  percent: Percent?,
  work: List<Line>,
}

pub data Report {
  scores: View,
  grade: Percent?,
  letter: Letter?,
  target: Percent,
  final_exam: Outlook,
  categories: List<Subtotal>,
}

pub Line is Json { writes_null = true }
pub Subtotal is Json { writes_null = true }
pub Report is Json { writes_null = true }

// ## What a report shows, for claims

spec fn shows_work(line: Line, work: Work, title: Text, penalty_per_day: Percent) -> Bool {
  line.assignment_id == work.assignment_id
    and line.title == title
    and line.points_possible == work.possible
    and line.score == work.mark
    and match line.earned {
      none => not counts(work)
      some(points) => counts(work) and points.units == earned_in(work, penalty_per_day)
    }
}

spec fn shows_category(shown: Subtotal, policy: Policy, filled: Category) -> Bool {
  counted = filled.after_drop()
  shown.category_id == policy.id
    and shown.name == policy.name
    and shown.weight == policy.weight
    and shown.earned.units == counted.tally.earned
    and shown.possible.units == counted.tally.possible
    and is_percentage(shown.percent, shown.earned.units, shown.possible.units)
    and shown.work.size == policy.assignments.size
    and shown.work.size == filled.work.size
    and every at, line in shown.work {
      shows_work(line, filled.work[at], policy.assignments[at].title, filled.late_penalty_per_day)
        and line.is_dropped == (counted.dropped == at)
    }
}

spec fn shows_sheet(shown: Report, rubric: Rubric, filled: [Category], view: View) -> Bool {
  shown.scores == view
    and shown.target == rubric.target
    and shown.grade == running_grade(filled, rubric.rounding)
    and shown.letter == letter_for(rubric.letters, shown.grade)
    and shown.final_exam == final_exam.outlook(filled, rubric.target, rubric.rounding)
    and shown.categories.size == rubric.syllabus.size
    and filled.size == rubric.syllabus.size
    and every at in 0..rubric.syllabus.size {
      shows_category(shown.categories[at], rubric.syllabus[at], filled[at])
    }
}

// ## What a student can check from the report alone

// Work that's excused, has no score or is dropped is in neither total.
spec fn earned_on(line: Line) -> Int {
  if line.earned is some(points) and not line.is_dropped { points.units } else { 0 }
}

spec fn possible_on(line: Line) -> Int {
  if line.score is none | some(:excused) or line.is_dropped {
    0
  } else {
    line.points_possible.units
  }
}

spec fn adds_up(shown: Subtotal) -> Bool {
  shown.earned.units == shown.work.sum(line => earned_on(line))
    and shown.possible.units == shown.work.sum(line => possible_on(line))
}

proof fn first_lines_add_up(shown: Subtotal, policy: Policy, filled: Category, size: Int) {
  require shows_category(shown, policy, filled), 0 <= size <= filled.work.size

  spec penalty = filled.late_penalty_per_day
  spec earned = filled.work[..size].sum(work => earned_in(work, penalty))
  spec possible = filled.work[..size].sum(work => possible_in(work))
  spec lines = shown.work[..size]
  claim if filled.after_drop().dropped is some(at) and at < size {
    lines.sum(line => earned_on(line)) == earned - earned_in(filled.work[at], penalty)
      and lines.sum(line => possible_on(line)) == possible - possible_in(filled.work[at])
  } else {
    lines.sum(line => earned_on(line)) == earned
      and lines.sum(line => possible_on(line)) == possible
  }

  if size > 0 { first_lines_add_up(shown, policy, filled, size - 1) }
}

spec fn is_read_from(share: Share, shown: Subtotal) -> Bool {
  share.weight == shown.weight
    and share.tally.earned == shown.earned.units
    and share.tally.possible == shown.possible.units
}

// ## Building a report

fn subtotal(policy: Policy, filled: Category) -> Subtotal {
  proved require filled.work.size == policy.assignments.size
  claim shows_category(result, policy, filled)
  claim adds_up(result) by { first_lines_add_up(result, policy, filled, filled.work.size) }

  counted = filled.after_drop()
  var lines = List<Line>()
  for at, work in filled.work {
    lines.push(Line {
      assignment_id: work.assignment_id,
      title: policy.assignments[at].title,
      points_possible: work.possible,
      score: work.mark,
      earned: work.earned(filled.late_penalty_per_day),
      is_dropped: counted.dropped == at,
    })
  }

  Subtotal {
    category_id: policy.id,
    name: policy.name,
    weight: policy.weight,
    earned: Hundredths.units(counted.tally.earned),
    possible: Hundredths.units(counted.tally.possible),
    percent: weighting.percentage(counted.tally),
    work: lines,
  }
}

fn describe(rubric: Rubric, filled: [Category], view: View) -> Report {
  proved require filled.size == rubric.syllabus.size
  proved require every at in 0..rubric.syllabus.size {
    filled[at].work.size == rubric.syllabus[at].assignments.size
  }

  claim shows_sheet(result, rubric, filled, view)
  claim every shown in result.categories { adds_up(shown) }

  grade = running_grade(filled, rubric.rounding)
  Report {
    scores: view,
    grade,
    letter: letter_for(rubric.letters, grade),
    target: rubric.target,
    final_exam: final_exam.outlook(filled, rubric.target, rubric.rounding),
    categories: List.filled_by(filled.size, at => subtotal(rubric.syllabus[at], filled[at])),
  }
}

// This can't be allowed to fail, since the proof that it hides scores wouldn't cover a refusal.
pub fn report(rubric: Rubric, entered: Marks, view: View) -> Report fails nothing {
  claim shows_sheet(result, rubric, sheet(rubric.syllabus, entered, view), view)

  // The lines add up to each subtotal, and the subtotals give the grade.
  claim every shown in result.categories { adds_up(shown) }
  claim every shares: [Share] {
    if shares.size == result.categories.size
        and every at, share in shares { is_read_from(share, result.categories[at]) } {
      result.grade == grade_of(shares, rubric.rounding)
    }
  }

  describe(rubric, sheet(rubric.syllabus, entered, view), view)
}

// Closing leaves each final student like this. Then every assignment has a line, and each is in the
// totals that give the grade, unless it's excused or dropped.
pub proof fn finished_work_all_counts(rubric: Rubric, entered: Marks) {
  require every policy in rubric.syllabus {
    every assignment in policy.assignments {
      assignment.is_released and entered.get(assignment.id) is not none
    }
  }

  claim if report(rubric, entered, :released) returns shown {
    every at, policy in rubric.syllabus {
      every place, assignment in policy.assignments {
        line = shown.categories[at].work[place]
        entered.get(assignment.id) is some(:excused)
          or line.is_dropped
          or (line.earned is not none and possible_on(line) == assignment.points_possible.units)
      }
    }
  }
}

// Rounding changes no score, penalty, drop or subtotal. It moves a grade by half a percent at most,
// and never takes it below a whole percent that it had reached.
pub proof fn rounding_only_moves_the_grade(rubric: Rubric, entered: Marks, view: View) {
  claim if report(Rubric { ..rubric, rounding: :hundredth }, entered, view) returns plain {
    if report(Rubric { ..rubric, rounding: :whole_percent }, entered, view) returns rounded {
      rounded.categories == plain.categories and match (plain.grade, rounded.grade) {
        (some(before), some(after)) => before.units - 50 < after.units <= before.units + 50
          and after.units / 100 >= before.units / 100
        (none, none) => true
        else => false
      }
    }
  }
}
