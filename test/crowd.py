#!/usr/bin/env python3
"""Many requests at once each get the answer that one gets alone, and leave room for other people's."""
from concurrent.futures import ThreadPoolExecutor

from courses import FINAL_DECIDES, add_large_course
from postgres import sql
from routes import all_reads
from service import call, running

# The server has 16 connections to its database, so a crowd could take them all.
CROWD = 20

READING_SCORES = """
select count(*) from pg_stat_activity
where datname = current_database() and pid <> pg_backend_pid() and backend_type = 'client backend'
  and xact_start is not null and query like '%score%'
"""


def check_crowd(token, path):
    """Returns the most connections that were seen reading scores at once."""
    alone, most = call(token, "GET", path), 0
    with ThreadPoolExecutor(CROWD) as pool:
        replies = [pool.submit(call, token, "GET", path) for _ in range(CROWD)]
        while not all(reply.done() for reply in replies):
            most = max(most, int(sql(READING_SCORES)[0]))
    assert all(reply.result() == alone for reply in replies), path
    return most


with running():
    course = add_large_course(1000, FINAL_DECIDES)

    # A comparison keeps its connection for seconds, and anyone who finds none free has to wait.
    held = check_crowd(course.head, f"{course.path}/distribution")
    assert 1 <= held <= 8, f"comparisons held {held} connections"

    for path in all_reads(course):
        check_crowd(course.teacher, path)
