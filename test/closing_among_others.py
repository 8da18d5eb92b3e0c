#!/usr/bin/env python3
"""A course of 5,000 students is closed with 100,000 scores to record, while a teacher works in another."""
import itertools
from concurrent.futures import ThreadPoolExecutor, wait

from courses import add_course, final_grades
from postgres import analyze, sql
from service import add_person, call, promptly, running, timed


def enter_score(n):
    score = f"{other.path}/assignments/{other.assignments[-1]}/scores/{other.students[n % 40]}"
    promptly(other.teacher, "PUT", score, {"status": "graded", "points": n % 10})


def release_or_withhold(n):
    promptly(other.teacher, "PUT" if n % 2 else "DELETE", f"{other.path}/assignments/{other.assignments[0]}/release")


def enroll(_):
    promptly(other.teacher, "PUT", f"{other.path}/students/{add_person('Sam')[0]}", {"section_id": other.sections[0]})


with running():
    course = add_course(students=5000, assignments=300, unscored=20)
    other = add_course(students=40, assignments=10, unscored=1)
    analyze()

    for write, pause in [(enter_score, 2), (enter_score, 0.2), (release_or_withhold, 0.2), (enroll, 0.2)]:
        with ThreadPoolExecutor(1) as pool:
            closing = pool.submit(timed, course.teacher, "PUT", f"{course.path}/closing", {"unmarked": "missing"})
            for n in itertools.count():
                write(n)
                if wait([closing], timeout=pause).done:
                    break
        closing.result()
        assert final_grades(course, send=timed) == ["74.66,C,final"] * 5000

        call(course.teacher, "DELETE", f"{course.path}/closing")
        sql("delete from score where status = 'missing'")
