# Notes

## Rules that must always hold

1. I never see a score that hasn't been released, and nothing that I'm told, my letter included, depends
   on one.
2. The score that's dropped is the one whose removal helps me most, and a drop never lowers my grade.
3. Work that I'm excused from counts in neither my points earned nor my points possible.
4. Late work loses what the course says and no more, and is never worse than handing nothing in.
5. Each category counts for its share of my grade, and the shares add up to 100.
6. If I get the mark that I'm told is `needed` on the final, I reach the target. No lower mark would do.
7. If I'm told that the target is secured or out of reach, no marks on my open work and the final can
   make that false. Nor can any assignments that are added to a category with `more_to_come`, or any
   marks on them.
8. Only my teacher and my own section's assistants can see or change my scores.
9. As a department's head, I can't be shut out of one of its courses by its teacher. But in one that
   I'm already enrolled in, I stay only a student until I'm withdrawn.
10. My grade and letter are the same in my report, in the list of grades and, once they're final, in the
    registrar's list. They can't then change unless the teacher reopens the course, even by a write at
    the same time as the closing.
11. My final grade leaves out no assignment, except those that are excused or dropped.
12. If I'd been given more time, a closing that leaves out `incomplete` after a reopening never records my
    work as missing.
13. Leaving out a category's setting never changes my grade.
14. If my course is within the limits and ready, I can close it and get the registrar's list, whatever other
    courses hold and whoever is working in them. But an overloaded server may answer 503 with
    `Retry-After`, and I then have to ask again.

## Other rules

### Grades

- A course's `target_grade` is 60 unless the teacher sets it.
- Letters are compared exactly, so `a` isn't `A`. An empty `?target=` or `?target_letter=` counts as left out.
- The assistant gives the number of days that work is late, so there are no due dates.
- Penalties come before the drop, and missing work may be dropped. Of two drops that tie, the earlier is the
  assignment that was created first.
- A distribution has ten bands of 10%, and 100 is in the last. Its mean and median leave out the students who
  have no grade. A withdrawn student is in none of its figures.

### Assignments and scores

- Scores are released an assignment at a time, and can be withheld again. A score that's entered or
  changed after its release is seen at once. Being late, missing or excused is hidden like a score.
- Students see every assignment's title and points possible, released or not.
- A student who moves to another section keeps their scores. One who's withdrawn gets them back if
  they're enrolled again.
- Points possible can't be lowered beneath a score, even a withdrawn student's.
- A deleted assignment is gone for everyone. Withdrawn students' scores go with it, with no warning.
- `PUT /categories` removes the categories that it leaves out. A category that has assignments, an
  assignment that has an enrolled student's score and a section that has students can't be removed.

### People

- Students, assistants and heads need only a member's account, and a teacher may enroll people from any
  department.
- A head who assists gets an assistant's rights in their own sections, but still can't compare
  unreleased scores. A part in one course gives nothing in another.
- A head sees no student's name or score. They see a section of any size, so the figures for a section
  of one are that student's grade.
- The admin is trusted to issue anyone's token, and so could act as them. A new token ends their last.
- Account 1 is refused a new token. To change its token, change `ADMIN_TOKEN`.

### Closing

- A student who's listed twice as incomplete counts once, and one who has every score may be listed.
- `PUT /closing` gives 400 for an id that isn't enrolled, before `course_closed`, before `not_ready`.
  `"incomplete":null` is 400 too, and doesn't count as leaving it out, though `"unmarked":null` does.
- In a closed course, a body that can't be read is still 400, and a score is still 404 if its student or
  assignment isn't one that the caller can reach.
- A write that's repeated with its `Idempotency-Key` gets its first reply, even if the course has been closed
  or reopened since. So a repeated closing doesn't close it again.

### Limits

- A course may have 50 categories, 300 assignments, 500 sections and 5,000 students. Numbers have two
  decimal places, points go up to 100,000, days late to 10,000, and names to 200 characters.
- A body of over 256 KiB gets 413 from a route that reads one, but only if the caller may use that route.
