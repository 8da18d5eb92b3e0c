#!/usr/bin/env python3
"""A large course's routes answer promptly, whatever Postgres last learned about the tables."""
from courses import add_course, put_in_use
from end_of_term import end_term_promptly
from postgres import analyze, sql, stop_upkeep
from service import running


def add_new_course():
    return add_course(students=5000, assignments=20, unscored=2)


def knows_other_courses():
    put_in_use(students=40, assignments=10)
    return add_new_course()


def knows_its_students_but_no_scores():
    course = knows_other_courses()
    sql("analyze account, enrollment, assignment")
    return course


def knows_nothing():
    return add_new_course()


def knows_one_tiny_course():
    tiny = add_course(students=2, assignments=3, unscored=2)
    analyze()
    end_term_promptly(tiny)  # The server's connections may keep the plans that they make for it.
    return add_new_course()


for history in [knows_other_courses, knows_its_students_but_no_scores, knows_nothing, knows_one_tiny_course]:
    print(history.__name__)
    sql("set client_min_messages = error", "drop schema public cascade", "create schema public")
    with running():
        stop_upkeep()
        end_term_promptly(history())
