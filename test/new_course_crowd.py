#!/usr/bin/env python3
"""Twenty requests at once about closing a new course don't hold up a student in another."""
import time
from concurrent.futures import ThreadPoolExecutor

from courses import add_course, put_in_use
from service import call, promptly, running, token_of

with running():
    other = put_in_use(students=300, assignments=40)
    student = token_of(other.students[0])
    course = add_course(students=2000, assignments=40)
    with ThreadPoolExecutor(20) as pool:
        replies = [pool.submit(call, course.teacher, "GET", f"{course.path}/closing") for _ in range(20)]
        time.sleep(0.1)
        assert promptly(student, "GET", f"{other.path}/grades/{other.students[0]}")["grade"] == 80
    assert [reply.result()["unmarked"] for reply in replies] == [[]] * 20
