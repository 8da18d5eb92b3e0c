#!/usr/bin/env python3
"""A write at the same time as a closing either counts before the grades are final, or is refused."""
from concurrent.futures import ThreadPoolExecutor

from courses import add_large_course
from service import call, running
from stalls import locked, wait_for_stalls

CLOSING = ("PUT", "closing", {})


def send(method, route, body=None):
    return call(course.teacher, method, f"{course.path}/{route}", body)


def overlap(row, first, second):
    """The first stalls as it's about to change `row`, and the second has to wait for it. Returns any refusals."""
    with ThreadPoolExecutor(2) as pool, locked(row):
        replies = []
        for request in [first, second]:
            replies.append(pool.submit(send, *request))
            wait_for_stalls(len(replies))
    return [reply.exception() for reply in replies]


def is_conflict(refusal, code):
    return refusal is not None and refusal.code == 409 and code in refusal.read()


def check_stalled(row, *write, leaves_it_ready=True):
    send("PUT", "closing", {"unmarked": "missing"})
    final = send("GET", "final-grades")
    send("DELETE", "closing")

    closing_refusal, write_refusal = overlap("course where id = 1", CLOSING, write)
    assert closing_refusal is None and is_conflict(write_refusal, b"course_closed"), write
    assert send("GET", "final-grades") == final
    send("DELETE", "closing")

    write_refusal, closing_refusal = overlap(row, write, CLOSING)
    assert write_refusal is None, write
    assert closing_refusal is None if leaves_it_ready else is_conflict(closing_refusal, b"not_ready"), write
    send("DELETE", "closing")


with running():
    course = add_large_course(3)
    score = "score where assignment_id = 1 and student_id = 4"
    check_stalled(score, "PUT", "assignments/1/scores/4", {"status": "missing"})
    check_stalled(score, "DELETE", "assignments/1/scores/4", leaves_it_ready=False)
    check_stalled("assignment where id = 1", "DELETE", "assignments/1/release", leaves_it_ready=False)
    send("PUT", "assignments/1/release")
    check_stalled("assignment where id = 1", "PATCH", "assignments/1", {"category_id": 5})
    check_stalled("category where id = 1", "PUT", "categories", send("GET", "categories"))
    check_stalled("enrollment where student_id = 4", "DELETE", "students/4")
