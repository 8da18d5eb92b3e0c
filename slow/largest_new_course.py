#!/usr/bin/env python3
"""The largest course answers promptly while Postgres's statistics know nothing of it.

To run it, copy it to test/ for `stet test --scripts --only largest_new_course`.
"""
from courses import add_course, put_in_use
from end_of_term import end_term_promptly
from service import running

with running():
    put_in_use(students=600, assignments=40)
    end_term_promptly(add_course(students=5000, assignments=300, unscored=2))
