"""A database with many courses. Each has one section, one category and released assignments of 10 points,
of which the last is the final. Every score is 8."""
import urllib.error
from dataclasses import dataclass

from large_course import read_paths
from postgres import analyze, sql, stop_upkeep
from service import ADMIN, add_person, call, promptly, token_of

FILL = """
insert into section (course_id, name) values ({course}, 'Monday');
with added as (insert into account (name, role) select 'Sam', 'member' from generate_series(1, {students}) returning id)
  insert into enrollment select {course}, id, currval('section_id_seq') from added;
insert into assignment (course_id, category_id, title, points_possible, is_final, is_released)
  select course_id, id, n, 10, n = {assignments}, true from category, generate_series(1, {assignments}) n
  where course_id = {course} order by n;
insert into score (course_id, assignment_id, points_possible, student_id, status, points)
  select {course}, a, 10, s, 'graded', 8
  from generate_series(currval('assignment_id_seq') - {assignments} + 1, currval('assignment_id_seq') - {unscored}) a,
    generate_series(currval('account_id_seq') - {students} + 1, currval('account_id_seq')) s
  order by a, s;
select currval('section_id_seq'), currval('account_id_seq'), currval('assignment_id_seq')
"""


@dataclass
class Course:
    id: int
    teacher: str
    head: str
    section: int
    students: range
    assignments: range

    @property
    def path(self):
        return f"/courses/{self.id}"


def add_course(students, assignments, unscored=0):
    """Nobody has a score on the last `unscored` assignments."""
    (teacher_id, teacher), (head_id, head) = add_person("Tess", "teacher"), add_person("Hana")
    department = call(ADMIN, "POST", "/departments", {"name": f"Department {teacher_id}", "head_id": head_id})
    new = {"department_id": department["id"], "title": "Algebra", "categories": [{"name": "All", "weight": 100}]}
    course = call(teacher, "POST", "/courses", new)["id"]
    [ids] = sql(FILL.format(course=course, students=students, assignments=assignments, unscored=unscored))
    section, student, assignment = map(int, ids.split("|"))
    return Course(
        course, teacher, head, section,
        range(student - students + 1, student + 1), range(assignment - assignments + 1, assignment + 1),
    )


def put_in_use(students, assignments):
    """Adds 90 courses, and returns the last. Postgres's statistics know of no course that's added later."""
    stop_upkeep()
    courses = [add_course(students, assignments) for _ in range(90)]
    analyze()
    return courses[-1]


def final_grades(course, send=promptly):
    """Returns the end of each row in the registrar's list, as in "80.00,B,final"."""
    rows = send(course.teacher, "GET", f"{course.path}/final-grades")
    return [f"{row['grade']},{row['letter']},{row['standing']}" for row in rows]


def end_term_promptly(course):
    """Sends each write that reaches scores or students, and then every GET as each kind of caller."""
    def teacher(method, route, body=None):
        return promptly(course.teacher, method, f"{course.path}/{route}", body)

    first, student, more_time = course.assignments[0], course.students[-1], list(course.students[::2])
    assistant_id, assistant = add_person("Ada")
    teacher("PUT", f"sections/{course.section}/assistants/{assistant_id}")
    teacher("DELETE", f"students/{student}")
    teacher("PUT", f"students/{student}", {"section_id": course.section})
    teacher("PATCH", f"assignments/{first}", {"points_possible": 20})
    teacher("DELETE", f"assignments/{course.assignments[-1]}")
    for body in [{"incomplete": more_time, "unmarked": "missing"}, {"unmarked": "missing"}]:
        for token in [course.teacher, assistant]:
            score = f"{course.path}/assignments/{first}/scores/{more_time[-1]}"
            promptly(token, "PUT", score, {"status": "excused"})
            promptly(token, "DELETE", score)
        teacher("PUT", "closing", body)

    for token in [course.teacher, assistant, course.head, token_of(student)]:
        for path in read_paths(course.id, first, student):
            try:
                promptly(token, "GET", path)
            except urllib.error.HTTPError as refusal:
                assert refusal.code == 403 and token != course.teacher, path
    teacher("DELETE", "closing")
