# Reviews

## 2027-01-07, at bf32764

Two bugs, both in closing a course with `{"unmarked":"missing"}`. I found no wrong grade, lost score or
leak.

I ran the program with `stet run`, on Postgres 15 and 4 cores, and tried:

- 70 random courses against my own model in exact fractions, with and without rounding: grades, letters,
  advice about the final, distributions, and the registrar's list with commas, quotes and line breaks.
- Malformed bodies and queries, numbers at their limits, strangers, and another course's ids.
- Up to 64 writers at once, repeats with an `Idempotency-Key`, and a restart with a closed course.
- Courses of up to the largest size, in a database that has other courses and other people at work.

### Bug 1. Closing a course of 300 students can take ten minutes, and then fail

**Input**

1. On a new database, put in 90 courses, each with 50 students, 20 assignments and every score. Run
   `vacuum analyze`, to leave it as one that has been in use. I did this step by SQL.
2. Through the API, add a course with one section, 300 students, 20 assignments and a final, all
   released. Give every student a score on the first 15.
3. Wait 150 s, so that Postgres has time for any upkeep of its own.
4. As its teacher, send `PUT /courses/91/closing` with `{"unmarked":"missing"}`, with no other load.

**Right answer:** 204 within a second or so. There are only 1,800 scores to record, and README.md has
1.5 million taking "over a minute".

**What it did:** it ran for 600 s, and answered 503 `it can't be done now`. The course stayed open, so the
teacher couldn't get the registrar's list. After I ran `analyze` by hand, the same request took 0.09 s.

- With all but one of that course's 6,300 scores entered, closing took 38 s.
- I first met it in a database that was filled through the API alone, where such a course took 328 s.
- With 20 other courses of 30 students, I stopped it after 25 s. With 400 of them it took 0.6 s.

### Bug 2. A large course can't be closed while someone is working in another course

**Input**

1. Make a course with 5,000 students and 300 released assignments, of which 280 have every score. Make a
   second, of 40 students, with another teacher. Run `analyze`, which rules out bug 1.
2. The second teacher enters a score in their own course about every 2 s.
3. Meanwhile the first sends `PUT /closing` with `{"unmarked":"missing"}`.

**Right answer:** 204. The course is within the limits and ready to close, and nobody else is touching it.
Other teachers will be entering scores at the end of any term. With the server idle, it takes 4.5 s.

**What it did:** it answered 503 `it can't be done now` after about 35 s, each time that I tried, and the
course stayed open. The log has "A transaction conflicted with others on every try".

- It's the same if the second teacher releases and withholds assignments, or enrolls students, as often.
- With 5,000 students and 40 assignments, and no scores for a third of the students, it got 503 after
  17 s when the second teacher entered five scores a second. At one every 2 s, it closed.
- Courses of 300 and 1,000 students closed under these loads. So did the largest, with only its final
  unmarked.

### For the owner to decide

README.md or NOTES.md names each of these, at least in part, so they aren't bugs. But each could hurt
someone.

- **Should `PUT /categories` keep the settings that it leaves out?** Renaming Homework with just its `id`,
  `name` and `weight` turned off its drop and its late penalty, and took a student from 94.00 (A) to
  78.00 (C). README.md warns of this only for `more_to_come`.
- **Should reopening remember who was incomplete?** I reopened a course, and closed it again with just
  `{"unmarked":"missing"}`. A student who'd been given more time for the final, and had 100.00, went to the
  registrar as 40.00, F, final. Reopening again didn't take back the `missing`.
- **Should a course that rounds allow a letter that begins between whole percents?** With A from 89.25,
  turning rounding on took a student from 89.40 (A) to 89.00 (B), with no warning.

These four also behave as described, and earlier tickets have settled them:

- A head sees the grade of a section's only student.
- Deleting an assignment erases a withdrawn student's score. One came back to 50.00 in place of 66.00.
- `secured` is taken back when an assignment is added to a category that doesn't have `more_to_come`.
- The registrar's list has the name `=1+1` as it is.
