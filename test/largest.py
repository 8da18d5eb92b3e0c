#!/usr/bin/env python3
"""The largest course that the limits allow: 5,000 students, each with 299 scores and a final to sit."""
import os
import subprocess
import time
import urllib.error
from concurrent.futures import ThreadPoolExecutor

from figures import check_comparison
from service import add_person, all_items, call, open_course, running

# Sending 1.5 million scores one at a time would take too long, so they go in by SQL.
FILL = """
insert into account (name, role) select repeat('S', 200), 'member' from generate_series(1, 5000);
insert into section (course_id, name) select 1, n from generate_series(1, 500) n;
insert into enrollment select 1, id, id % 500 + 1 from account where id > 3;
insert into assignment (course_id, category_id, title, points_possible, is_final, is_released)
  select 1, n % 50 + 1, repeat('T', 200), 100000 - n / 100.0, n = 300, true
  from generate_series(1, 300) n;
insert into score (course_id, assignment_id, points_possible, student_id, status, points, days_late)
  select 1, id, points_possible, student_id, 'late', 60000 + (id * student_id) % 3000000 / 100.0, 1 + id % 5
  from enrollment, assignment where not is_final order by id, student_id;
analyze account, section, enrollment, assignment, score
"""


def timed(token, method, path, body=None):
    began = time.monotonic()
    reply = call(token, method, path, body)
    print(f"{time.monotonic() - began:6.2f} s  {method} {path}", flush=True)
    return reply


def is_over_quota(token, method, path, body):
    try:
        call(token, method, path, body)
    except urllib.error.HTTPError as refusal:
        return refusal.code == 409 and b"at most" in refusal.read()
    return False


with running():
    shared = {"weight": 2, "drops_one": True, "late_penalty_per_day": 0.01}
    course, teacher, head = open_course([{"name": chr(0x1F600 + n) * 200, **shared} for n in range(50)])
    subprocess.run(["psql", os.environ["DATABASE_URL"], "-q", "-v", "ON_ERROR_STOP=1", "-c", FILL], check=True)

    compared = timed(head, "GET", f"{course}/distribution")
    assert len(compared["sections"]) == 500
    assert sum(band["students"] for band in compared["course"]["bands"]) == 5000
    check_comparison(compared, all_items(teacher, f"{course}/grades?target=0"))

    # A target just above the running grade makes the server search for the mark needed.
    report = timed(teacher, "GET", f"{course}/grades/4")
    assert sum(len(category["work"]) for category in report["categories"]) == 300
    listed = timed(teacher, "GET", f"{course}/grades?target={float(report['grade'])}")["items"]
    assert len(listed) == 100 and listed[0]["final_exam"]["status"] == "needed"

    # A score that's withheld is open, so the same search gives an estimate.
    call(teacher, "DELETE", f"{course}/assignments/1/release")
    report = timed(teacher, "GET", f"{course}/grades/4")
    listed = timed(teacher, "GET", f"{course}/grades?target={float(report['grade'])}")["items"]
    assert listed[0]["final_exam"]["status"] == "estimate" and listed[0]["final_exam"]["points"] > 0

    for route in ["assignments", "sections", "students", "assignments/1/scores"]:
        timed(teacher, "GET", f"{course}/{route}")
    timed(teacher, "PATCH", f"{course}/assignments/1", {"points_possible": 99999})
    timed(teacher, "PUT", f"{course}/assignments/1/release")
    timed(teacher, "PUT", f"{course}/students/4", {"section_id": 1})
    timed(teacher, "PUT", f"{course}/categories", call(teacher, "GET", f"{course}/categories"))

    def mark_final(student):
        call(teacher, "PUT", f"{course}/assignments/300/scores/{student}", {"status": "missing"})

    began = time.monotonic()
    with ThreadPoolExecutor(16) as pool:
        list(pool.map(mark_final, range(4, 504)))
    print(f"{time.monotonic() - began:6.2f} s  500 scores, 16 at a time")

    extra = {"category_id": 1, "title": "One more", "points_possible": 1}
    assert is_over_quota(teacher, "POST", f"{course}/assignments", extra)
    assert is_over_quota(teacher, "POST", f"{course}/sections", {"name": "One more"})
    assert is_over_quota(teacher, "PUT", f"{course}/students/{add_person('Sam')[0]}", {"section_id": 1})
