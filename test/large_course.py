"""A course with as many categories, assignments and sections as the limits allow."""
import re
from pathlib import Path

from postgres import sql
from service import call, open_course

# Sending up to 1.5 million scores one at a time would take too long, so they go in by SQL.
FILL = """
insert into account (name, role) select repeat('S', 200), 'member' from generate_series(1, {students});
insert into section (course_id, name) select 1, n from generate_series(1, 500) n;
insert into enrollment select 1, id, id % 500 + 1 from account where id > 3;
insert into assignment (course_id, category_id, title, points_possible, is_final, is_released)
  select 1, n % 50 + 1, repeat('T', 200), 100000 - n / 100.0, n = 300, true
  from generate_series(1, 300) n;
insert into score (course_id, assignment_id, points_possible, student_id, status, points, days_late)
  select 1, id, points_possible, student_id, 'late', 60000 + (id * student_id) % 3000000 / 100.0, 1 + id % 5
  from enrollment, assignment where not is_final order by id, student_id;
analyze account, section, enrollment, assignment, score
"""

# The final is in the first category, and the first page's students have about 60%. With these weights,
# a target of 62 makes the server search for each one's needed mark, the most work that a page can take.
FINAL_DECIDES = [51] + [1] * 49


def open_large_course(students, weights=(2,) * 50):
    """Returns what open_course does, on a new database. The students' ids begin at 4, and each has a
    score on every assignment but the final."""
    shared = {"drops_one": True, "late_penalty_per_day": 0.01}
    opened = open_course(
        [{"name": chr(0x1F600 + n) * 200, "weight": weight, **shared} for n, weight in enumerate(weights)]
    )
    sql(FILL.format(students=students))
    return opened


def read_paths(course, assignment, student):
    """Returns a path for each GET route in the source, including any that's added later."""
    source = "".join(file.read_text() for file in (Path(__file__).parent.parent / "src").rglob("*.stet"))
    ids = {":course": course, ":assignment": assignment, ":student": student}
    paths = [re.sub(r":\w+", lambda name: str(ids[name[0]]), route) for route in re.findall(r'"GET (/\S*)"', source)]
    assert f"/courses/{course}/distribution" in paths
    return paths


def all_reads(teacher):
    """Yields those paths in that course. The registrar's list comes last, and the course is closed for it."""
    paths = read_paths(course=1, assignment=1, student=4)
    paths.remove("/courses/1/final-grades")
    yield from (f"{path}?target=62" for path in paths)
    call(teacher, "PUT", "/courses/1/closing", {"unmarked": "missing"})
    yield "/courses/1/final-grades"
