#!/usr/bin/env python3
"""Closing the largest course with no scores at all, so that it records 1.5 million as missing.

This takes over a minute. To run it, copy it to test/ for `stet test --scripts --only all_missing`.
"""
from courses import add_large_course
from postgres import sql
from service import call, running

with running():
    course = add_large_course(5000)
    sql("truncate score; analyze score")
    call(course.teacher, "PUT", f"{course.path}/closing", {"unmarked": "missing"}, timeout=600)
    assert call(course.teacher, "GET", f"{course.path}/closing")["unmarked"] == []
    entries = call(course.teacher, "GET", f"{course.path}/final-grades")
    assert [(each["grade"], each["letter"], each["standing"]) for each in entries] == [("0.00", "F", "final")] * 5000
