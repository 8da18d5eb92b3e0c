#!/usr/bin/env python3
"""The largest course that the limits allow, with its grades rounded to whole percents."""
import math
from fractions import Fraction

from courses import FINAL_DECIDES, add_large_course
from model import check_comparison
from service import call, running, timed

with running():
    course = add_large_course(5000, FINAL_DECIDES)
    teacher, head = course.teacher, course.head
    unrounded = timed(teacher, "GET", f"{course.path}/grades?target=62")["items"]
    timed(teacher, "PATCH", course.path, {"rounds_grades": True})

    listed = timed(teacher, "GET", f"{course.path}/grades?target=62")["items"]
    assert len(listed) == 100
    for before, after in zip(unrounded, listed):
        assert after["grade"] == math.floor(before["grade"] + Fraction(1, 2))
        assert after["final_exam"]["status"] == "needed"
        assert after["final_exam"]["points"] < before["final_exam"]["points"]
    assert timed(teacher, "GET", f"{course.path}/grades/4?target=62")["final_exam"] == listed[0]["final_exam"]

    call(teacher, "PUT", f"{course.path}/closing", {"unmarked": "missing"})
    entries = timed(teacher, "GET", f"{course.path}/final-grades")
    assert len(entries) == 5000 and all(each["grade"].endswith(".00") for each in entries)
    graded = [{"section_id": int(each["section"]), "grade": Fraction(each["grade"])} for each in entries]
    check_comparison(timed(head, "GET", f"{course.path}/distribution"), graded)
