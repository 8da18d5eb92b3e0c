#!/usr/bin/env python3
"""Work in one course neither waits for a write in another, nor makes that write start again."""
import contextlib
import os
import socket
import time
from concurrent.futures import ThreadPoolExecutor

from courses import add_course
from postgres import analyze, sql
from service import ADMIN, add_person, call, promptly, running
from stalls import STALLED, locked, wait_for_stalls


def write_everywhere_else():
    """Sends each kind of write to a course of its own, and each of the admin's."""
    other = add_course(students=3, assignments=3, unscored=1)
    (person, _), assignment = add_person("Ada"), f"/assignments/{other.assignments[0]}"

    def send(method, route, body=None):
        return promptly(other.teacher, method, other.path + route, body)

    department = send("PATCH", "", {"title": "Biology"})["department_id"]
    promptly(ADMIN, "PATCH", f"/departments/{department}", {"head_id": None})
    [category] = send("PUT", "/categories", send("GET", "/categories"))["categories"]
    section = send("POST", "/sections", {"name": "Friday"})["id"]
    added = send("POST", "/assignments", {"category_id": category["id"], "title": "Essay", "points_possible": 5})
    send("PATCH", assignment, {"points_possible": 20})
    for route, body in [
        (f"/sections/{section}/assistants/{person}", None),
        (f"/students/{person}", {"section_id": section}),
        (f"{assignment}/scores/{other.students[0]}", {"status": "excused"}),
        ("/closing", {"unmarked": "missing"}),
    ]:
        send("PUT", f"/assignments/{added['id']}/release")
        send("PUT", route, body)
        send("DELETE", route)
    send("DELETE", f"{assignment}/release")
    send("DELETE", f"/sections/{section}")


def check_undisturbed(row, method, route, body=None):
    """The write stalls as it's about to change `row`, by when it has read all that it reads."""
    with ThreadPoolExecutor(1) as pool, locked(row):
        write = pool.submit(call, course.teacher, method, course.path + route, body)
        wait_for_stalls(1)
        [first_try] = sql(f"select backend_xid from {STALLED}")
        write_everywhere_else()
    write.result()
    assert sql(f"select xmin from {row}") == [first_try], f"{method} {route} was run again"


def check_backlog():
    """More writes wait for a closing than the server has connections to its database."""
    with ThreadPoolExecutor(41) as pool, locked(f"course where id = {course.id}"):
        closing = pool.submit(call, course.teacher, "PUT", f"{course.path}/closing", {})
        wait_for_stalls(1)
        paths = [f"{course.path}/assignments/{first}/scores/{each}" for each in course.students[:40]]
        writes = [pool.submit(call, course.teacher, "PUT", path, {"status": "excused"}) for path in paths]
        wait_for_stalls(3)
        write_everywhere_else()
    closing.result()
    assert all(write.exception().code == 409 for write in writes)


def check_slow_strangers():
    _, stranger = add_person("Dan")
    request = (f"PUT {course.path}/closing HTTP/1.1\r\nhost: 127.0.0.1\r\nauthorization: Bearer {stranger}\r\n"
               "content-type: application/json\r\ncontent-length: 2\r\n\r\n{")
    with contextlib.ExitStack() as unfinished:
        for _ in range(20):
            connection = unfinished.enter_context(socket.create_connection(("127.0.0.1", os.environ["PORT"])))
            connection.sendall(request.encode())
        time.sleep(0.5)
        promptly(course.teacher, "PUT", f"{course.path}/assignments/{first}/release")


with running():
    course = add_course(students=1000, assignments=20, unscored=2)
    analyze()
    first, student = course.assignments[0], course.students[0]
    check_undisturbed(f"course where id = {course.id}", "PUT", "/closing", {"unmarked": "missing"})
    check_backlog()
    check_undisturbed(f"course where id = {course.id}", "DELETE", "/closing")
    score = f"score where assignment_id = {first} and student_id = {student}"
    check_undisturbed(score, "PATCH", f"/assignments/{first}", {"points_possible": 20})
    check_undisturbed(f"assignment where id = {first}", "DELETE", f"/assignments/{first}/release")
    check_slow_strangers()
