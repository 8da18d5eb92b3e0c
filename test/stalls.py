"""Holds a write up halfway, by locking a row that it's going to change."""
import contextlib
import subprocess
import time

from postgres import PSQL, sql

STALLED = "pg_stat_activity where datname = current_database() and wait_event_type = 'Lock'"


@contextlib.contextmanager
def locked(row):
    """Meanwhile, a write stalls when it comes to change that row, as in "course where id = 1"."""
    with subprocess.Popen(PSQL, stdin=subprocess.PIPE, stdout=subprocess.PIPE, text=True) as holder:
        print(f"begin; select 1 from {row} for share;", file=holder.stdin, flush=True)
        assert holder.stdout.readline() == "1\n"
        try:
            yield
        finally:
            holder.stdin.close()


def wait_for_stalls(count):
    for _ in range(200):
        if len(sql(f"select 1 from {STALLED}")) >= count:
            return
        time.sleep(0.1)
    raise AssertionError("a write didn't wait")
