# Notes

## Open questions about the spec

- **Needed for what?** The spec doesn't say which grade the final exam has to reach. Each course has
  a `target_grade` (60 unless the teacher sets it), and a request may name another.
- **What does lateness cost?** Each category has a percentage of the points possible that's taken
  off for each day. The assistant gives the number of days, so there are no due dates.
- **May the final exam be dropped?** Here it never is, even in a category that drops a score.
- **Is there extra credit?** Here there isn't: a score above the points possible is refused, since
  that's more often a slip of the finger.
- **How is a grade rounded?** Down, to a hundredth of a percent, so 89.999 doesn't reach 90.

## Rules that must always hold

1. I never see a score that hasn't been released, or any figure computed from one.
2. The score that's dropped is the one whose removal helps me most, and a drop never lowers my grade.
3. Work that I'm excused from counts in neither my points earned nor my points possible.
4. Late work loses what the course says and no more, and is never worse than handing nothing in.
5. Each category counts for its share of my grade, and the shares add up to 100.
6. If I get the mark that I'm told I need on the final, I reach the target. No lower mark would do.
7. Only my teacher and my own section's assistants can see or change my scores.
