#!/usr/bin/env python3
"""The largest course that the limits allow: 5,000 students, each with 299 scores and a final to sit."""
import time
import urllib.error
from concurrent.futures import ThreadPoolExecutor

from courses import add_large_course
from model import check_comparison, model_entry
from service import add_person, all_items, call, running, timed


def is_over_quota(token, method, path, body):
    try:
        call(token, method, path, body)
    except urllib.error.HTTPError as refusal:
        return refusal.code == 409 and b"at most" in refusal.read()
    return False


with running():
    course = add_large_course(5000)
    teacher, head = course.teacher, course.head

    compared = timed(head, "GET", f"{course.path}/distribution")
    assert len(compared["sections"]) == 500
    assert sum(band["students"] for band in compared["course"]["bands"]) == 5000
    check_comparison(compared, all_items(teacher, f"{course.path}/grades?target=0"))

    # A target just above the running grade makes the server search for the mark needed.
    report = timed(teacher, "GET", f"{course.path}/grades/4")
    assert sum(len(category["work"]) for category in report["categories"]) == 300
    listed = timed(teacher, "GET", f"{course.path}/grades?target={float(report['grade'])}")["items"]
    assert len(listed) == 100 and listed[0]["final_exam"]["status"] == "needed"

    # A score that's withheld is open, so the same search gives an estimate.
    call(teacher, "DELETE", f"{course.path}/assignments/1/release")
    report = timed(teacher, "GET", f"{course.path}/grades/4")
    listed = timed(teacher, "GET", f"{course.path}/grades?target={float(report['grade'])}")["items"]
    assert listed[0]["final_exam"]["status"] == "estimate" and listed[0]["final_exam"]["points"] > 0

    for route in ["assignments", "sections", "students", "assignments/1/scores"]:
        timed(teacher, "GET", f"{course.path}/{route}")
    timed(teacher, "PATCH", f"{course.path}/assignments/1", {"points_possible": 99999})
    timed(teacher, "PUT", f"{course.path}/assignments/1/release")
    timed(teacher, "PUT", f"{course.path}/students/4", {"section_id": 1})
    timed(teacher, "PUT", f"{course.path}/categories", call(teacher, "GET", f"{course.path}/categories"))

    # With more to come in every category, no target is secured or out of reach.
    stored = call(teacher, "GET", f"{course.path}/categories")["categories"]
    scheme = [{**each, "more_to_come": True} for each in stored]
    timed(teacher, "PUT", f"{course.path}/categories", {"categories": scheme})
    report = timed(teacher, "GET", f"{course.path}/grades/4")
    listed = timed(teacher, "GET", f"{course.path}/grades?target={float(report['grade'])}")["items"]
    assert [each["final_exam"]["status"] for each in listed] == ["estimate"] * 100
    assert listed[0]["final_exam"]["points"] > 0
    assert timed(head, "GET", f"{course.path}/distribution")["course"]["students"] == 5000

    # A new enrollment is checked against the department's head.
    call(teacher, "DELETE", f"{course.path}/students/4")
    timed(teacher, "PUT", f"{course.path}/students/4", {"section_id": 1})

    def mark_final(student):
        call(teacher, "PUT", f"{course.path}/assignments/300/scores/{student}", {"status": "missing"})

    began = time.monotonic()
    with ThreadPoolExecutor(16) as pool:
        list(pool.map(mark_final, range(4, 504)))
    print(f"{time.monotonic() - began:6.2f} s  500 scores, 16 at a time")

    extra = {"category_id": 1, "title": "One more", "points_possible": 1}
    assert is_over_quota(teacher, "POST", f"{course.path}/assignments", extra)
    assert is_over_quota(teacher, "POST", f"{course.path}/sections", {"name": "One more"})
    assert is_over_quota(teacher, "PUT", f"{course.path}/students/{add_person('Sam')[0]}", {"section_id": 1})

    # The term ends, with as many letters as the limits allow.
    scheme = [{**each, "more_to_come": False} for each in stored]
    call(teacher, "PUT", f"{course.path}/categories", {"categories": scheme})
    letters = [{"letter": chr(0x1F600 + n) * 8, "from": 66 - n / 4 if n < 19 else 0} for n in range(20)]
    timed(teacher, "PATCH", course.path, {"letters": letters})
    assert timed(teacher, "GET", f"{course.path}/closing")["unmarked"] == [{"assignment_id": 300, "students": 4500}]
    timed(teacher, "PUT", f"{course.path}/closing", {"incomplete": list(range(4, 5004))})
    timed(teacher, "DELETE", f"{course.path}/assignments/300/scores/4")
    timed(teacher, "PUT", f"{course.path}/assignments/300/scores/4", {"status": "excused"})
    timed(teacher, "PUT", f"{course.path}/closing", {"incomplete": list(range(4, 5004, 50)), "unmarked": "missing"})
    assert timed(teacher, "GET", f"{course.path}/final-grades") == [
        model_entry(s["student_id"], s["name"], str(s["section_id"]), s["grade"], s["letter"], s["standing"])
        for s in all_items(teacher, f"{course.path}/grades?target=0")
    ]
    timed(teacher, "DELETE", f"{course.path}/closing")
