"""A database with many courses. Each has one section, one category and released assignments of 10 points,
of which the last is the final. Every score is 8."""
import contextlib
import os
import subprocess
import time
import urllib.error
from dataclasses import dataclass

from large_course import read_paths
from service import ADMIN, add_person, call

PSQL = ["psql", os.environ["DATABASE_URL"], "-Atq", "-v", "ON_ERROR_STOP=1"]
STALLED = "pg_stat_activity where datname = current_database() and wait_event_type = 'Lock'"


def sql(*statements):
    """Runs each in a transaction of its own, and returns the words that they print."""
    commands = [part for statement in statements for part in ("-c", statement)]
    return subprocess.check_output([*PSQL, *commands], text=True).split()


@contextlib.contextmanager
def locked(row):
    """Meanwhile, a write stalls when it comes to change that row, as in "course where id = 1"."""
    with subprocess.Popen(PSQL, stdin=subprocess.PIPE, stdout=subprocess.PIPE, text=True) as holder:
        print(f"begin; select 1 from {row} for share;", file=holder.stdin, flush=True)
        assert holder.stdout.readline() == "1\n"
        try:
            yield
        finally:
            holder.stdin.close()


def wait_for_stalls(count):
    for _ in range(200):
        if len(sql(f"select 1 from {STALLED}")) >= count:
            return
        time.sleep(0.1)
    raise AssertionError("a write didn't wait")


FILL = """
insert into section (course_id, name) values ({course}, 'Monday');
with added as (insert into account (name, role) select 'Sam', 'member' from generate_series(1, {students}) returning id)
  insert into enrollment select {course}, id, currval('section_id_seq') from added;
insert into assignment (course_id, category_id, title, points_possible, is_final, is_released)
  select course_id, id, n, 10, n = {assignments}, true from category, generate_series(1, {assignments}) n
  where course_id = {course} order by n;
insert into score (course_id, assignment_id, points_possible, student_id, status, points)
  select {course}, a, 10, s, 'graded', 8
  from generate_series(currval('assignment_id_seq') - {assignments} + 1, currval('assignment_id_seq') - {unscored}) a,
    generate_series(currval('account_id_seq') - {students} + 1, currval('account_id_seq')) s
  order by a, s;
select currval('section_id_seq'), currval('account_id_seq'), currval('assignment_id_seq')
"""


@dataclass
class Course:
    id: int
    teacher: str
    head: str
    section: int
    students: range
    assignments: range

    @property
    def path(self):
        return f"/courses/{self.id}"


def add_course(students, assignments, unscored=0):
    """Nobody has a score on the last `unscored` assignments."""
    (teacher_id, teacher), (head_id, head) = add_person("Tess", "teacher"), add_person("Hana")
    department = call(ADMIN, "POST", "/departments", {"name": f"Department {teacher_id}", "head_id": head_id})
    new = {"department_id": department["id"], "title": "Algebra", "categories": [{"name": "All", "weight": 100}]}
    course = call(teacher, "POST", "/courses", new)["id"]
    [ids] = sql(FILL.format(course=course, students=students, assignments=assignments, unscored=unscored))
    section, student, assignment = map(int, ids.split("|"))
    return Course(
        course, teacher, head, section,
        range(student - students + 1, student + 1), range(assignment - assignments + 1, assignment + 1),
    )


def analyze():
    sql("set client_min_messages = error", "vacuum analyze")  # It would warn of each table that isn't ours.


def stop_upkeep():
    """Postgres then learns nothing more of what the tables hold, until it's told to `analyze`."""
    tables = sql("select tablename from pg_tables where schemaname = current_schema()")
    sql(*(f"alter table {table} set (autovacuum_enabled = false)" for table in tables))


def put_in_use(students, assignments):
    """Adds 90 courses, and returns the last. Postgres's statistics know of no course that's added later."""
    stop_upkeep()
    courses = [add_course(students, assignments) for _ in range(90)]
    analyze()
    return courses[-1]


def token_of(account):
    return call(ADMIN, "POST", f"/accounts/{account}/token")["token"]


def promptly(token, method, path, body=None):
    """Like `call`, but the answer has to come within 10 s."""
    began = time.monotonic()
    try:
        return call(token, method, path, body, timeout=10)
    finally:
        print(f"{time.monotonic() - began:6.2f} s  {method} {path}", flush=True)


def final_grades(course, send=promptly):
    """Returns the end of each row in the registrar's list, as in "80.00,B,final"."""
    rows = send(course.teacher, "GET", f"{course.path}/final-grades")
    return [f"{row['grade']},{row['letter']},{row['standing']}" for row in rows]


def end_term_promptly(course):
    """Sends each write that reaches scores or students, and then every GET as each kind of caller."""
    def teacher(method, route, body=None):
        return promptly(course.teacher, method, f"{course.path}/{route}", body)

    first, student, more_time = course.assignments[0], course.students[-1], list(course.students[::2])
    assistant_id, assistant = add_person("Ada")
    teacher("PUT", f"sections/{course.section}/assistants/{assistant_id}")
    teacher("DELETE", f"students/{student}")
    teacher("PUT", f"students/{student}", {"section_id": course.section})
    teacher("PATCH", f"assignments/{first}", {"points_possible": 20})
    teacher("DELETE", f"assignments/{course.assignments[-1]}")
    for body in [{"incomplete": more_time, "unmarked": "missing"}, {"unmarked": "missing"}]:
        for token in [course.teacher, assistant]:
            score = f"{course.path}/assignments/{first}/scores/{more_time[-1]}"
            promptly(token, "PUT", score, {"status": "excused"})
            promptly(token, "DELETE", score)
        teacher("PUT", "closing", body)

    for token in [course.teacher, assistant, course.head, token_of(student)]:
        for path in read_paths(course.id, first, student):
            try:
                promptly(token, "GET", path)
            except urllib.error.HTTPError as refusal:
                assert refusal.code == 403 and token != course.teacher, path
    teacher("DELETE", "closing")
