#!/usr/bin/env python3
"""A new course of 5,000 students with every score, in a database that's in use, ends its term."""
from courses import add_course, final_grades, put_in_use
from service import promptly, running

with running():
    put_in_use(students=600, assignments=40)
    course = add_course(students=5000, assignments=40)
    shown = promptly(course.teacher, "GET", f"{course.path}/closing")
    assert shown == {"is_closed": False, "incomplete": [], "open_categories": [], "unreleased": [], "unmarked": []}
    promptly(course.teacher, "PUT", f"{course.path}/closing", {})
    assert final_grades(course) == ["80.00,B,final"] * 5000
