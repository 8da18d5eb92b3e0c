# Reviews

## 2027-01-07, at bf32764

Two bugs, both in closing a course with `{"unmarked":"missing"}`. I found no wrong grade, lost score or
leak.

I ran the program with `stet run`, on Postgres 15 and 4 cores, and tried:

- 70 random courses against my own model in exact fractions, with and without rounding: grades, letters,
  advice about the final, distributions, and the registrar's list with commas, quotes and line breaks.
- Malformed bodies and queries, numbers at their limits, strangers, and another course's ids.
- Up to 64 writers at once, repeats with an `Idempotency-Key`, and a restart with a closed course.
- Courses of up to the largest size, in a database that has other courses and other people at work.

### Bug 1. Closing a course of 300 students can take ten minutes, and then fail

**Input**

1. On a new database, put in 90 courses, each with 50 students, 20 assignments and every score. Run
   `vacuum analyze`, to leave it as one that has been in use. I did this step by SQL.
2. Through the API, add a course with one section, 300 students, 20 assignments and a final, all
   released. Give every student a score on the first 15.
3. Wait 150 s, so that Postgres has time for any upkeep of its own.
4. As its teacher, send `PUT /courses/91/closing` with `{"unmarked":"missing"}`, with no other load.

**Right answer:** 204 within a second or so. There are only 1,800 scores to record, and README.md has
1.5 million taking "over a minute".

**What it did:** it ran for 600 s, and answered 503 `it can't be done now`. The course stayed open, so the
teacher couldn't get the registrar's list. After I ran `analyze` by hand, the same request took 0.09 s.

- With all but one of that course's 6,300 scores entered, closing took 38 s.
- I first met it in a database that was filled through the API alone, where such a course took 328 s.
- With 20 other courses of 30 students, I stopped it after 25 s. With 400 of them it took 0.6 s.

### Bug 2. A large course can't be closed while someone is working in another course

**Input**

1. Make a course with 5,000 students and 300 released assignments, of which 280 have every score. Make a
   second, of 40 students, with another teacher. Run `analyze`, which rules out bug 1.
2. The second teacher enters a score in their own course about every 2 s.
3. Meanwhile the first sends `PUT /closing` with `{"unmarked":"missing"}`.

**Right answer:** 204. The course is within the limits and ready to close, and nobody else is touching it.
Other teachers will be entering scores at the end of any term. With the server idle, it takes 4.5 s.

**What it did:** it answered 503 `it can't be done now` after about 35 s, each time that I tried, and the
course stayed open. The log has "A transaction conflicted with others on every try".

- It's the same if the second teacher releases and withholds assignments, or enrolls students, as often.
- With 5,000 students and 40 assignments, and no scores for a third of the students, it got 503 after
  17 s when the second teacher entered five scores a second. At one every 2 s, it closed.
- Courses of 300 and 1,000 students closed under these loads. So did the largest, with only its final
  unmarked.

### For the owner to decide

README.md or NOTES.md names each of these, at least in part, so they aren't bugs. But each could hurt
someone.

- **Should `PUT /categories` keep the settings that it leaves out?** Renaming Homework with just its `id`,
  `name` and `weight` turned off its drop and its late penalty, and took a student from 94.00 (A) to
  78.00 (C). README.md warns of this only for `more_to_come`.
- **Should reopening remember who was incomplete?** I reopened a course, and closed it again with just
  `{"unmarked":"missing"}`. A student who'd been given more time for the final, and had 100.00, went to the
  registrar as 40.00, F, final. Reopening again didn't take back the `missing`.
- **Should a course that rounds allow a letter that begins between whole percents?** With A from 89.25,
  turning rounding on took a student from 89.40 (A) to 89.00 (B), with no warning.

These four also behave as described, and earlier tickets have settled them:

- A head sees the grade of a section's only student.
- Deleting an assignment erases a withdrawn student's score. One came back to 50.00 in place of 66.00.
- `secured` is taken back when an assignment is added to a category that doesn't have `more_to_come`.
- The registrar's list has the name `=1+1` as it is.

## 2027-01-07, second review, at e3f9eb9

One bug: the stall in bug 1 above isn't limited to `{"unmarked":"missing"}`, and it can keep the
registrar's list from a teacher. I found no wrong grade, lost score or leak. The code hasn't changed since
the first review, so its two bugs are still open.

I ran the built program on Postgres 15 and 4 cores, and tried what the first review didn't:

- The times of enrolling, scoring, lists, reports, distributions and the end of a term, for a new course in
  a database that's already in use. Only the three requests below took over 5 s.
- Two copies of the server on one database: 300 closings, each racing five other writes, up to 16 callers
  at a quota or with one `Idempotency-Key`, and rights and tokens that were ended through the other copy.
- Reading, changing points possible and closing with `{}` in a course of 5,000, while scores were entered.
- `kill -9` in the middle of a closing, which recorded nothing, and closed when it was sent again.
- Cutting the database's connections during 3,000 writes. Every score that got 204 was kept. So were 17 of
  the 110 that got 503.
- Upgrading a database from the build before rounding. All 136 answers that I compared were the same.
- Repeated, misspelled and null fields, NULs, and numbers with exponents.

### Bug 3. A large course's registrar's list and `GET /closing` time out, though it has every score

Try this as well as bug 1 after a fix, since nothing is recorded as missing here, and two of the requests
only read.

**Input**

1. On a new database, put in 90 courses, each with 600 students, 40 assignments and every score. Run
   `vacuum analyze`. I did this step by SQL.
2. Add course 91, with 5,000 students, 40 released assignments and every score. Don't run `analyze`.
3. As its teacher, send `GET /courses/91/closing`, then `PUT /courses/91/closing` with `{}`, and then
   `GET /courses/91/final-grades`.

**Right answer:** 200, 204 and the list, each in a few seconds at most. README.md gives about a second for
closing, and 2 to 5 s for the list, in a course with seven times as many scores.

**What it did:** `GET /closing` got 504 `the request took too long`, and closing took 228 s. The list got
504 after 60 s, both times that I asked, so the teacher had a closed course and nothing to send. After I ran
`analyze` by hand, the list took 0.43 s.

I filled that course by SQL. These smaller ones were filled through the API, and had 40 assignments too:

| Students | Students in each of the 90 others | `GET /closing` | `PUT /closing` | `GET /final-grades` |
|-|-|-|-|-|
| 1,000 | 200 | 13 s | 17 s | 5 s |
| 2,000 | 300 | 504 after 30 s | 64 s | 17 s |
| 4,000, after 150 s of rest | 600 | 504 after 30 s | 139 s | 59 s |
| The same 4,000, after `analyze` | 600 | 0.06 s | 0.06 s | 0.35 s |

It holds up other people too. While 20 requests for that `GET /closing` were running, a student in another
course waited 28 s for a report that otherwise took 0.01 s.

### For the owner to decide

The first review's three questions are still open. These aren't bugs either, but each could hurt someone.

- **Should README.md say to stop every older copy of the server before upgrading?** One that's already
  running keeps serving after a newer one has upgraded the database, and ignores `rounds_grades`. For one
  closed course, the old copy's list for the registrar had `89.50,B,final`, and the new one's
  `90.00,A,final`.
- **Should changing the points possible warn that there are scores?** NOTES.md says that they aren't scaled,
  but README.md doesn't. Changing a released assignment from 10 points to 100 took a student from 90.00 (A)
  to 9.00 (F) at once.
- **Should a course be able to change its teacher?** If the teacher leaves, nobody else can close it or get
  the registrar's list. The admin gets 404, and would have to issue that teacher's token and act as them.
