# Notes

## Rules that must always hold

1. I never see a score that hasn't been released, and nothing that I'm told, my letter included, depends
   on one.
2. The score that's dropped is the one whose removal helps me most, and a drop never lowers my grade.
3. Work that I'm excused from counts in neither my points earned nor my points possible.
4. Late work loses what the course says and no more, and is never worse than handing nothing in.
5. Each category counts for its share of my grade, and the shares add up to 100.
6. If I get the mark that I'm told is `needed` on the final, I reach the target. No lower mark would do.
7. If I'm told that the target is secured or out of reach, no marks on my open work and the final can
   make that false. Nor can any assignments that are added to a category with `more_to_come`, or any
   marks on them.
8. Only my teacher and my own section's assistants can see or change my scores.
9. As a department's head, I can't be shut out of one of its courses by its teacher. But in one that
   I'm already enrolled in, I stay only a student until I'm withdrawn.
10. My grade and letter are the same in my report, in the list of grades and, once they're final, in the
    registrar's list. They can't then change unless the teacher reopens the course, even by a write at
    the same time as the closing.
11. My final grade leaves out no assignment, except those that are excused or dropped.
12. If I'd been given more time, a closing that leaves out `incomplete` after a reopening never records my
    work as missing.
13. Leaving out a category's setting never changes my grade.
14. If my course is within the limits and ready, I can close it and get the registrar's list, whatever other
    courses hold and whoever is working in them. But an overloaded server may answer 503 with
    `Retry-After`, and I then have to ask again.

## Other rules

- Each course has a `target_grade` (60 unless the teacher sets it), and a request may name another.
- Letters are compared exactly, so `a` isn't `A`. An empty `?target_letter=` is left out, as an empty
  `?target=` is.
- Each category has a percentage of the points possible that's taken off for each day late. The
  assistant gives the number of days, so there are no due dates.
- The final exam is never dropped, even in a category that drops a score.
- There's no extra credit: a score above the points possible is refused.
- A grade is rounded down, to a hundredth of a percent, so 89.999 doesn't reach 90. In a course with
  `rounds_grades` it goes to the nearest whole percent instead, so 89.5 is 90 and 89.499 is 89. Letters and
  distributions use that grade. Scores, penalties, drops and subtotals are the same either way.
- In such a course it's the rounded grade that has to reach a target, as rules 6 and 7 need, and
  `best_grade` is rounded too. Targets and letters' `from` aren't, so it takes 90.5 to reach 90.01.
- The running grade leaves out work that has no score, and any category in which nothing counts yet.
  The other categories keep their proportions. With nothing that counts, the grade is null.
- A category's only score isn't dropped. Nor is any score, if every allowed drop would hurt, which
  can happen when the final is the worst. A tie drops the assignment that was created first.
- Penalties come before the drop, and missing work may be dropped.
- Scores are released an assignment at a time, and can be withheld again. A score that's entered or
  changed after its release is seen at once. Being late, missing or excused is hidden like a score.
- Students see every assignment's title and points possible, released or not.
- A course has one teacher, who is whoever created it, and any teacher may enroll any account but
  that of the department's head.
- Students, assistants and heads need only a member's account. A student can't teach or assist in
  the same course.
- A head who assists gets an assistant's rights in their own sections, but still can't compare
  unreleased scores. A part in one course gives nothing in another.
- A head sees no student's name or score. They see a section of any size, so the figures for a section
  of one are that student's grade.
- The admin has no part in other people's courses, but is trusted to issue anyone's token, and so could
  act as them. A new token ends their last.
- Account 1 is refused a new token, since its only one is `ADMIN_TOKEN`, which changes with that setting.
- A student who moves to another section keeps their scores. One who's withdrawn gets them back if
  they're enrolled again.
- A deleted assignment is gone for everyone. Withdrawn students' scores go with it, with no warning.
- `PUT /categories` removes the categories that it leaves out. A category that has assignments, an
  assignment that has an enrolled student's score and a section that has students can't be removed.
- Points possible can't be lowered beneath a score, even a withdrawn student's. Changing them doesn't
  scale the scores.
- A distribution has ten bands of 10%, and 100 is in the last. Its mean and median are rounded down,
  and leave out the students who have no grade. A withdrawn student is in none of its figures.
- A student who's listed twice as incomplete counts once, and one who has every score may be listed.
- `PUT /closing` gives 400 for an id that isn't enrolled, before `course_closed`, before `not_ready`.
  `"incomplete":null` is 400 too, and doesn't count as leaving it out.
- In a closed course, a body that can't be read is still 400, and a score is still 404 if its student or
  assignment isn't one that the caller can reach. A write from before the closing that's repeated with
  its `Idempotency-Key` gets its first reply.
- The registrar's own system reads the list, so names, sections and letters are written as they are, even
  if they look like formulas.
- A course may have 50 categories, 300 assignments, 500 sections and 5,000 students. Numbers have two
  decimal places, points go up to 100,000, days late to 10,000, and names to 200 characters.
