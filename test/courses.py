"""Sets up courses for the scripts. Sending up to 1.5 million scores one at a time would take too long,
so a course is opened through the API and then filled by SQL."""
from dataclasses import dataclass, replace

from postgres import analyze, sql, stop_upkeep
from service import ADMIN, add_person, call, promptly


@dataclass
class Course:
    """`teacher` and `head` are tokens, and the ranges are of the ids that `fill` added."""
    id: int
    teacher: str
    head: str
    sections: range = range(0)
    students: range = range(0)
    assignments: range = range(0)

    @property
    def path(self):
        return f"/courses/{self.id}"


def open_course(categories):
    """It has a teacher, a department and a head of its own, and nothing in it but those categories."""
    (teacher_id, teacher), (head_id, head) = add_person("Tess", "teacher"), add_person("Hana")
    department = call(ADMIN, "POST", "/departments", {"name": f"Department {teacher_id}", "head_id": head_id})
    new = {"department_id": department["id"], "title": "Algebra", "categories": categories}
    return Course(call(teacher, "POST", "/courses", new)["id"], teacher, head)


FILL = """
insert into section (course_id, name) select {course}, n from generate_series(1, {sections}) n;
with added as (
    insert into account (name, role) select {name}, 'member' from generate_series(1, {students}) returning id)
  insert into enrollment select {course}, id, currval('section_id_seq') - {sections} + 1 + id % {sections} from added;
insert into assignment (course_id, category_id, title, points_possible, is_final, is_released)
  select {course}, ids[1 + n % cardinality(ids)], {title}, {possible}, n = {assignments}, true
  from generate_series(1, {assignments}) n,
    (select array_agg(id order by id) as ids from category where course_id = {course}) categories
  order by n;
insert into score (course_id, assignment_id, points_possible, student_id, status, points, days_late)
  select {course}, id, points_possible, student_id, {score}
  from assignment, generate_series(currval('account_id_seq') - {students} + 1, currval('account_id_seq')) student_id
  where course_id = {course} and id <= currval('assignment_id_seq') - {unscored}
  order by id, student_id;
select currval('section_id_seq'), currval('account_id_seq'), currval('assignment_id_seq')
"""

# What FILL puts in the rows, as SQL. A score is its status, its points and its days late.
PLAIN_ROWS = {"name": "'Sam'", "title": "n", "possible": "10", "score": "'graded', 8, null"}
LARGE_ROWS = {
    "name": "repeat('S', 200)",
    "title": "repeat('T', 200)",
    "possible": "100000 - n / 100.0",
    "score": "'late', 60000 + (id * student_id) % 3000000 / 100.0, 1 + id % 5",
}


def fill(course, rows, sections, students, assignments, unscored):
    """Students are spread over the sections, which are named 1, 2 and so on, and assignments over the
    categories. All are released, and the last is the final. Nobody has a score on the last `unscored`."""
    counts = {"sections": sections, "students": students, "assignments": assignments}
    [last_ids] = sql(FILL.format(course=course.id, unscored=unscored, **counts, **rows))
    ends = [int(last) + 1 for last in last_ids.split("|")]
    return replace(course, **{kind: range(end - counts[kind], end) for kind, end in zip(counts, ends)})


def add_course(students, assignments, unscored=0):
    """It has one section and one category, and every score is 8 out of 10."""
    return fill(open_course([{"name": "All", "weight": 100}]), PLAIN_ROWS, 1, students, assignments, unscored)


# The final is in the first category, and the first page's students have about 60%. With these weights,
# a target of 62 makes the server search for each one's needed mark, the most work that a page can take.
FINAL_DECIDES = [51] + [1] * 49


def add_large_course(students, weights=(2,) * 50):
    """It has as many categories, assignments and sections as the limits allow, and only the final has no
    scores. Postgres's statistics know of it. Add it to a new database, so that its students' ids begin at 4,
    and its other ids at 1."""
    shared = {"drops_one": True, "late_penalty_per_day": 0.01}
    categories = [{"name": chr(0x1F600 + n) * 200, "weight": weight, **shared} for n, weight in enumerate(weights)]
    course = fill(open_course(categories), LARGE_ROWS, sections=500, students=students, assignments=300, unscored=1)
    sql("analyze account, section, enrollment, assignment, score")
    return course


def put_in_use(students, assignments):
    """Adds 90 courses, and returns the last. Postgres's statistics know of no course that's added later."""
    stop_upkeep()
    courses = [add_course(students, assignments) for _ in range(90)]
    analyze()
    return courses[-1]


def final_grades(course, send=promptly):
    """Returns the end of each row in the registrar's list, as in "80.00,B,final"."""
    rows = send(course.teacher, "GET", f"{course.path}/final-grades")
    return [f"{row['grade']},{row['letter']},{row['standing']}" for row in rows]
