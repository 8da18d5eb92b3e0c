#!/usr/bin/env python3
"""A write that begins while a course is open, and stalls until it has been closed, is refused."""
import os
import subprocess
import time
from concurrent.futures import ThreadPoolExecutor

from large_course import open_large_course
from service import call, running

PSQL = ["psql", os.environ["DATABASE_URL"], "-Atq"]


def wait_for_stall():
    for _ in range(200):
        if subprocess.check_output([*PSQL, "-c", "select 1 from pg_stat_activity"
                                    " where datname = current_database() and wait_event_type = 'Lock'"]):
            return
        time.sleep(0.1)
    raise AssertionError("the write didn't wait")


def check_stalled(locked_rows, method, route, body=None):
    with (
        ThreadPoolExecutor(1) as pool,
        subprocess.Popen(PSQL, stdin=subprocess.PIPE, stdout=subprocess.PIPE, text=True) as holder,
    ):
        print(f"begin; select 1 from {locked_rows} for share;", file=holder.stdin, flush=True)
        assert holder.stdout.readline() == "1\n"
        write = pool.submit(call, teacher, method, f"{course}/{route}", body)
        wait_for_stall()

        call(teacher, "PUT", f"{course}/closing", {})
        final = call(teacher, "GET", f"{course}/final-grades")
        holder.stdin.close()
        refusal = write.exception()

    assert refusal and refusal.code == 409 and b"course_closed" in refusal.read(), route
    assert call(teacher, "GET", f"{course}/final-grades") == final
    call(teacher, "DELETE", f"{course}/closing")


with running():
    course, teacher, _ = open_large_course(3)
    call(teacher, "PUT", f"{course}/closing", {"unmarked": "missing"})
    call(teacher, "DELETE", f"{course}/closing")

    score = "score where assignment_id = 1 and student_id = 4"
    check_stalled(score, "PUT", "assignments/1/scores/4", {"status": "missing"})
    check_stalled(score, "DELETE", "assignments/1/scores/4")
    check_stalled("assignment where id = 1", "DELETE", "assignments/1/release")
    check_stalled("assignment where id = 1", "PATCH", "assignments/1", {"category_id": 5})
    check_stalled("category where id = 1", "PUT", "categories", call(teacher, "GET", f"{course}/categories"))
    check_stalled("enrollment where student_id = 4", "DELETE", "students/4")
