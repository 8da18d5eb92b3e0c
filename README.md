# gradebook

This is an HTTP service that keeps a school's course grades in Postgres. A teacher sets up a course whose
categories, such as homework and exams, count for different shares of the grade. Assistants enter scores
for their own sections. The service applies late penalties, drops the score that hurts most, and tells each
student their running grade and the mark that they need on the final. A department's head can compare a
course's sections. At the end of a term, the teacher makes the grades final and gets a list for the registrar.

NOTES.md has the rules that must always hold, and the smaller ones that this page leaves out. If you're going
to change the code, begin with AGENTS.md.

## Trying it

You need Stet, Postgres 14 or later, Bash and curl 7.82 or later. Run these commands in the project's folder,
with no `DATABASE_URL` set. They build the server, and start it on a development database.

```sh
stet build
export ADMIN_TOKEN=$(openssl rand -hex 16)
kit/bin/with-database tmp/main &
until curl -sf 127.0.0.1:8080/healthz; do sleep 1; done
```

The next commands set up a course and grade one student. They count on the ids that a new database gives out,
so they only work once. To start afresh, remove the folder that `with-database` names when it starts.

```sh
api() { curl -s -X "$2" "127.0.0.1:8080$3" -H "Authorization: Bearer $1" ${4:+--json "$4"}; echo; }
token() { api "$ADMIN_TOKEN" POST "/accounts/$1/token" | cut -d '"' -f 4; }

api "$ADMIN_TOKEN" POST /accounts '{"name":"Tess","role":"teacher"}'  # account 2
api "$ADMIN_TOKEN" POST /accounts '{"name":"Sam","role":"member"}'    # account 3
api "$ADMIN_TOKEN" POST /departments '{"name":"Math"}'
tess=$(token 2) sam=$(token 3)

api "$tess" POST /courses '{"department_id":1,"title":"Algebra","categories":[
  {"name":"Homework","weight":40,"drops_one":true,"late_penalty_per_day":10},
  {"name":"Exams","weight":60}]}'
api "$tess" POST /courses/1/sections '{"name":"Monday"}'
api "$tess" PUT /courses/1/students/3 '{"section_id":1}'
api "$tess" POST /courses/1/assignments '{"category_id":1,"title":"Set 1","points_possible":20}'
api "$tess" POST /courses/1/assignments \
  '{"category_id":2,"title":"Final","points_possible":100,"is_final":true}'
api "$tess" PUT /courses/1/assignments/1/scores/3 '{"status":"late","points":18,"days_late":1}'
api "$tess" PUT /courses/1/assignments/1/release

api "$sam" GET '/courses/1/grades/3?target=85'  # The grade is 80.00, and 88.34 points are needed.
```

Sam's 18 of 20 was a day late, so it earns 16. The examples below go on from here, in order. When you've
finished, `kill $!` stops the server.

## Running it for a school

Run tmp/main with `DATABASE_URL` set to your Postgres database, and `ADMIN_TOKEN` set to a secret of 16 bytes
or more, which is the admin's token. The server creates its own tables, and listens on `HOST` and `PORT`
(127.0.0.1:8080 unless you set them). Several copies can share a database if they're the same build.

**Stop every older copy of the server before you upgrade, or a final grade could change.** A copy that's
already running goes on serving after a newer one has started, and may not follow the newer one's rules or
take its locks.

## Routes

Send a token as `Authorization: Bearer …`, and a body as JSON. A field that's marked with ? may be left out.

| Route | Who | Body |
|-|-|-|
| `POST /accounts`, `POST /accounts/:id/token` | admin | `name`, `role` (`member`, `teacher` or `admin`) |
| `GET /accounts` | any teacher | |
| `GET /me`, `/departments`, `/courses` | anyone signed in | |
| `POST /departments`, `PATCH /departments/:id` | admin | `name`, `head_id`? |
| `POST /courses` | any teacher | `department_id`, `title`, `target_grade`?, `rounds_grades`?, `letters`?, `categories` |
| `GET /healthz` | anyone | |

These are under `/courses/:course`, and are 404 to anyone who has no part in that course:

| Route | Who | Body |
|-|-|-|
| `GET` the course, `/categories`, `/sections`, `/assignments` | anyone in it | |
| `PATCH` the course | teacher | `title`, `target_grade`, `rounds_grades`, `letters` |
| `PUT /categories` | teacher | `categories`, each with `id`?, `name`, `weight`, `drops_one`?, `more_to_come`?, `late_penalty_per_day`? |
| `POST /sections`, `DELETE /sections/:id` | teacher | `name` |
| `PUT`, `DELETE /sections/:id/assistants/:account` | teacher | |
| `PUT`, `DELETE /students/:account` | teacher | `section_id` |
| `POST /assignments`, `PATCH`, `DELETE /assignments/:id` | teacher | `category_id`, `title`, `points_possible`, `is_final`? |
| `PUT`, `DELETE /assignments/:id/release` | teacher | |
| `GET /assignments/:id/scores` | teacher, assistant | |
| `PUT`, `DELETE /assignments/:id/scores/:account` | teacher, assistant | `status`: `graded` with `points`, `late` with `points` and `days_late`, `missing` or `excused` |
| `GET /students`, `/grades`, `/grades/:account` | teacher, assistant, student | |
| `GET /distribution` | teacher, department head | |
| `GET`, `PUT`, `DELETE /closing` | teacher | `incomplete`?, `unmarked`? |
| `GET /final-grades` | teacher | |

### People

- An assistant reaches only their own sections' students, and a student only themselves.
- **A course keeps its teacher,** who is whoever created it. If they leave, the admin issues their token with
  `POST /accounts/:id/token`, and uses it to close the course. Their old token then stops working. The
  admin's own token gets 404 in someone else's course.
- Enrolling the head of the course's own department gets 409, with the code `heads_department`. A head
  who really takes a course needs the admin, who can clear the post (`"head_id":null`) while the teacher
  enrolls them, and then restore it.
- A head who's already enrolled in a course is only a student there, so they can't compare its sections
  until the teacher withdraws them. They can still be moved to another section.

### Categories and assignments

- A category that's sent with its `id` keeps whichever of `drops_one`, `more_to_come` and
  `late_penalty_per_day` are left out, so it takes `false` or 0 to turn one off. Null is 400. In a new
  category, they're off unless they're given.
- **Changing an assignment's points possible doesn't scale its scores.** If it goes from 10 points to 20, a 9
  stays a 9, and falls from 90% to 45%. A late penalty doubles too, since it's a share of the points possible.

### Grades

- Grades and distributions use released scores. With `?scores=all` they use unreleased ones too,
  which is for the teacher, and for assistants on `/grades`.
- On `/grades` and `/grades/:account`, `?target=85` replaces the course's target. Or `?target_letter=B`
  makes that letter's `from` the target. Write B+ as `B%2B`. An unknown letter, or both at once, is 400.
- A grade comes with its `letter`, which is the first whose `from` it reaches, or null with no grade. It
  also has the student's `standing`: `running` in an open course, and else `final` or `incomplete`.

### Pages, waits and retries

- A list that has `items` takes `?limit=` (up to 100) and `?after=`, which is the last page's `next`.
  Lists of students, scores and grades also take `?section_id=`.
- Each server works on four distributions or registrar's lists at a time, and three for any one person.
  Others wait their turn for up to 30 s, and then get 503 with `Retry-After`.
- A write waits for a closing of its own course, but not for one of another. Each server works on six of
  a course's writes at a time. Others wait their turn for up to 30 s, and then get 503 with `Retry-After`.
- A write that's repeated within a day with the same `Idempotency-Key` header is done once, apart
  from issuing a token.

## What a student is told about the final

Work is *open* if it's an assignment, other than the final, that has no score among those that the
request uses. So an unreleased score is open to a student. A category is open too if it has no
assignments, or has `more_to_come`.

A grade's `final_exam.status` is the first of these that fits. Drops apply as usual in each.

| Status | When | With |
|-|-|-|
| `no_final`, `already_marked` | There's no final, or it has a score among those used. | |
| `secured` | Zero on the final and on all open work reaches the target. An open category counts as 0%. | |
| `out_of_reach` | Full marks on them fall short. An open category counts as 100%. | `best_grade`, rounded as a grade is |
| `needed` | No work is open. | `points`, `points_possible` |
| `estimate` | Some work is open. | `points`, `points_possible` |

`points` is the least mark on the final that reaches the target. An estimate leaves open work out, as
the running grade does, so it promises nothing. It's 0 if a zero would do, and null if full marks
wouldn't.

**Teachers: turn `more_to_come` on for any category that will get more assignments,** such as homework
that's set week by week, and turn it off once the last one has been added. While it's on:

- The category counts as 0% for `secured` and as 100% for `out_of_reach`, whatever scores it has and
  even if it holds the final, since nobody knows how many points are still to be set.
- Nobody in the course is told `needed`. An `estimate` uses the scores that the category has so far.
- Running grades, subtotals, drops and distributions are the same as with it off.

It stays on until you send `"more_to_come":false`.

Assignments can be added to any category, but the service can't know of those that will be added to one
that already has some and doesn't have `more_to_come`. Nor can it know of scores that will be changed.
Either can make any of these answers false, as can a change to the weights, the drops, the penalties,
the points possible or `rounds_grades`.

## Rounding grades

A grade is rounded down to a hundredth of a percent, so 89.5 is a B. **Teachers: turn `rounds_grades` on
to round to the nearest whole percent instead.** A half goes up, so 89.5 is 90.00 and an A, while 89.499
is 89.00. Give it when you create the course, or at any time while the course is open:

```sh
api "$tess" PATCH /courses/1 '{"rounds_grades":true}'
api "$sam" GET '/courses/1/grades/3?target=85'  # 87.50 points are now needed, since 84.5 will do.
```

- The rounded grade is the one in reports, the list of grades, distributions and the registrar's list.
  A distribution's mean and median are still rounded down to a hundredth.
- It's also the one that has to reach a letter or a target, so the advice about the final allows for it.
- Letters and targets aren't rounded, so it's best to keep them to whole percents. A letter from 89.25
  takes a 90, and a student who had it with 89.4 would lose it.
- Scores, late penalties, drops and each category's subtotal and `percent` stay as they are.
- Turning it off brings back the grades as they were. To change it in a closed course, reopen it first.

## Ending a term

These steps are the teacher's. If the teacher has left, the admin first issues their token, as "People"
describes. The commands go on from the examples above.

**1. Check the letters.** They're A 90, B 80, C 70, D 60 and F 0 unless you give others: 1 to 20 distinct
letters of 1 to 8 characters, whose `from` falls strictly and ends at 0. Check `rounds_grades` too.

```sh
api "$tess" PATCH /courses/1 '{"letters":[{"letter":"Pass","from":60},{"letter":"Fail","from":0}]}'
```

**2. See what's left to do.** `GET /closing` has `is_closed`, and these lists, in order of id:

| List | Has | What to do |
|-|-|-|
| `open_categories` | Categories with no assignments, or with `more_to_come` | Add the work or remove the category, and turn `more_to_come` off. |
| `unreleased` | Assignments that aren't released | Release them. |
| `unmarked` | Each `assignment_id` that lacks scores, and for how many `students` | Enter the scores, or see step 3. |
| `incomplete` | Students who were given more time | See step 5. |

```sh
api "$tess" GET /courses/1/closing  # The final is unreleased and unmarked.
api "$tess" PUT /courses/1/assignments/2/release
```

**3. Close the course,** with `{}` if everyone has every score. `incomplete` lists enrolled students who
get more time, and `"unmarked":"missing"` records `missing` wherever any other has no score. Drops then
apply as usual. You get 409 `not_ready`, and nothing changes, if a category is open, an assignment is
unreleased, or a student who isn't incomplete would still lack a score. Withdrawn students play no part.

```sh
api "$tess" PUT /courses/1/closing '{"incomplete":[3],"unmarked":"missing"}'
```

Everyone else is now `final`. Incomplete students' scores can still be entered and removed, and they
still get a running grade, a letter and advice about the final. You can appoint and dismiss assistants,
close again and reopen. Any other write gets 409 `course_closed`.

**4. Send the registrar the list.** It's CSV (RFC 4180, UTF-8), with a row for each enrolled student, in
order of id. `grade` and `letter` are empty for one who's incomplete or has no grade. While the course is
open, it's 409 `course_open`.

```sh
api "$tess" GET /courses/1/final-grades
# student_id,name,section,grade,letter,standing
# 3,Sam,Monday,,,incomplete
```

**Take care if you open the list in a spreadsheet.** It's meant for the registrar's own system, so names,
sections and letters are exactly as they were entered. A spreadsheet may take one that begins with `=`,
`+`, `-` or `@` for a formula, and run it. Import those columns as text.

**5. Finish the incomplete students.** Once their work is marked, close again, and list just those who
still need time. **Anyone who's left off becomes final,** by step 3's rules. Listing a student who's
already final gets 409 `course_closed`.

```sh
api "$tess" PUT /courses/1/assignments/2/scores/3 '{"status":"graded","points":90}'
api "$tess" PUT /courses/1/closing '{}'
api "$tess" GET /courses/1/final-grades  # 3,Sam,Monday,86.00,Pass,final
```

**To correct a final grade,** reopen the course with `DELETE /closing`. Everyone is then `running`. The
scores that closing recorded stay, as ordinary scores, and `GET /closing` still lists who was `incomplete`.

- If any of those students lacks a score, closing without an `incomplete` field gets 409 `not_ready`, and
  changes nothing. List those who still need time, or send `"incomplete":[]` if nobody does.
- Each closing that succeeds replaces the list. Withdrawing a student takes them off it, but moving them
  to another section doesn't.

## What's proved

These rules are proved of the code that works out grades, with or without `rounds_grades`. They cover
every answer that it gives, but don't promise that a request gets an answer, or gets one quickly.

It's only tested that each route gives that code the right facts: the student's scores, which
assignments are released, the course's weights, penalties, letters and rounding, and the target and
`?scores=` that were asked for. Writing the answer as JSON or CSV is only tested too.

**The arithmetic**

- For each day late, a score loses the category's percentage of the points possible. The whole penalty
  is rounded down. The score is never below zero, or above what the work would have earned on time.
- Excused and unmarked work is in neither the points earned nor the points possible. Missing work
  is a zero.
- At most one score is dropped from a category, and only if it has `drops_one`. It's never the final,
  or the only score that counts. Of the rest, it's the one whose removal helps most, or the earliest in
  a tie. No other choice of those drops gives a higher grade, and nor does dropping nothing.
- The running grade is the exact weighted mean of the categories that have work that counts. It's
  rounded down to a hundredth, or with `rounds_grades` to the nearest whole percent, with a half going
  up. A higher score never lowers it.
- Rounding changes none of a report's lines or subtotals. It moves the grade by half a percent at most,
  and never below a whole percent that it had reached.
- A grade's letter is the first whose `from` it reaches, and is null only when there's no grade. A
  student who aims for a letter has its `from` as their target, and a grade of exactly that earns it.

**The advice about the final**

- `final_exam` has the status and figures that "What a student is told about the final" describes.
- A `secured` target is always reached. One that's `out_of_reach` never is, and the grade can't end
  above `best_grade`. That's so whether the final and the open work get any mark, are late, missing or
  excused, or stay unmarked, and whatever is added to a category that's empty or has `more_to_come`.
  The exception is a student who ends with no work that counts, and so has no grade.
- A student who's told that a mark is `needed` reaches the target if their final earns at least that,
  after any late penalty, and not if it earns less. That doesn't cover a final that's excused or never
  marked. Nobody is told `needed` while a category has `more_to_come`.

Those promises assume that nothing else changes. They don't cover a score or a setting that's changed
later, or an assignment that's added to any other category.

**What's shown**

- A report's `grade`, `letter`, `final_exam` and subtotals, and each line's `score`, `earned` and
  `is_dropped`, are what that arithmetic gives. A `percent` is its subtotal's, rounded down.
- A report's lines add up to its subtotals, without the dropped, excused and unmarked ones. Its grade
  is the weighted mean of those subtotals, rounded as above.
- If every assignment is released and has a score, a report leaves out only those that are excused or
  dropped. That closing leaves each final student like that is only tested.
- An entry in the list of grades has the same `grade`, `letter`, `target` and `final_exam` as a report
  of the same scores. A distribution uses the same running grade.
- A final student's row for the registrar has the same `grade` and `letter` as a report of the same
  scores, and an incomplete student's has neither.
- A distribution's counts, bands, mean, lowest and highest are those of the grades that it's given.
  At most half of them are below its median, and at most half are above.

**Unreleased scores**

- Without `?scores=all`, a report, a page of grades and the grades that go into a distribution are
  each the same whatever the unreleased scores are.
- No route works out a grade from unreleased scores without first checking that the caller is the
  teacher or an assistant. Finding out who those people are is only tested. So is any route that reads
  scores without the function `sheet`, as the list of an assignment's scores does.

## What's checked as it runs

The database refuses any write after which a course's weights wouldn't add up to 100, a score would
be above its points possible, a course would have two finals, a student would be on its staff, or
account 1 would have a token besides `ADMIN_TOKEN`. It also refuses a new enrollment of a department's
head in one of its courses.

## What's only tested

Everything below is checked by tests, which try many cases but not all. Most run the whole server beside a
real database. `stet test --scripts` runs them, along with the scripts in test/.

**Who may see and change what**

- A person reaches only what their part in a course allows. The tests try each route as a stranger, in each
  role and after leaving, and they try people who have two parts. They also check which scores a caller's
  SQL can reach.
- A head keeps their access while the teacher enrolls, withdraws, appoints and dismisses people.
- No status, header or body tells a student or a head of an unreleased score, or tells a classmate or another
  section's assistant of any score. That's tried for every GET route, for the four writes whose answers
  depend on scores, and for any write that's added later.

**Getting from the database to an answer**

- Each route loads the right scores and settings, and writes its answer correctly as JSON or CSV. A whole term
  of reports, lists and distributions is compared with an independent model's, with and without rounding.
- A distribution counts the right students, each in the right section. The median of an even number of grades
  is halfway between the middle two.
- A category keeps the settings that a request leaves out.

**The end of a term**

- Closing and reopening follow the steps above, and give each student the right `standing`.
- A final grade can't change, even by a write at the same time as the closing.
- A student keeps their extra time through a reopening. Random histories of closing and reopening are compared
  with a model.

**Speed, and many people at once**

- Writes at the same time leave a course in order, a retry is done once, and what's saved outlasts a restart.
- The largest course, with 5,000 students and 1.5 million scores, gets its answers. Comparing its sections or
  listing it for the registrar takes 2 to 5 s, and closing it takes about a second. The other routes that are
  timed take up to about 0.3 s.
- A course answers promptly even while Postgres's statistics know nothing of it.
- Work in one course neither waits for a write in another nor makes it fail.
- Every GET route of a large course answers 20 requests at once. Each also answers on a machine that's several
  times slower, though that test is skipped without Valgrind.

Two more tests are in slow/, and are run by hand. One closes the largest course with all 1.5 million scores to
record as missing, which can take over a minute. The other times a course of that size that Postgres's
statistics know nothing of.
