#!/usr/bin/env python3
"""A new course of 300 students, in a database that's in use, is closed with 1,800 scores to record."""
from courses import add_course, final_grades, put_in_use
from service import promptly, running

with running():
    put_in_use(students=50, assignments=20)
    course = add_course(students=300, assignments=21, unscored=6)
    promptly(course.teacher, "PUT", f"{course.path}/closing", {"unmarked": "missing"})
    assert final_grades(course) == ["57.14,F,final"] * 300
