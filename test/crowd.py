#!/usr/bin/env python3
"""Many requests at once each get the answer that one gets alone."""
from concurrent.futures import ThreadPoolExecutor

from large_course import FINAL_DECIDES, open_large_course
from service import call, running

# This is more than the server has connections to its database.
CROWD = 20


def check_crowd(token, path):
    alone = call(token, "GET", path)
    with ThreadPoolExecutor(CROWD) as pool:
        assert all(reply == alone for reply in pool.map(lambda _: call(token, "GET", path), range(CROWD))), path


with running():
    course, teacher, head = open_large_course(1000, FINAL_DECIDES)
    check_crowd(head, f"{course}/distribution")
