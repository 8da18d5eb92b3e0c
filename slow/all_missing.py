#!/usr/bin/env python3
"""Closing the largest course with no scores at all, so that it records 1.5 million as missing.

This takes over a minute. To run it, copy it to test/ for `stet test --scripts --only all_missing`.
"""
from large_course import open_large_course
from postgres import sql
from service import call, running

with running():
    course, teacher, _ = open_large_course(5000)
    sql("truncate score; analyze score")
    call(teacher, "PUT", f"{course}/closing", {"unmarked": "missing"}, timeout=600)
    assert call(teacher, "GET", f"{course}/closing")["unmarked"] == []
    entries = call(teacher, "GET", f"{course}/final-grades")
    assert [(each["grade"], each["letter"], each["standing"]) for each in entries] == [("0.00", "F", "final")] * 5000
