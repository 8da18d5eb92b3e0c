"""A plain model of a distribution and of the registrar's list, from NOTES.md and README.md."""
import math
import statistics
from fractions import Fraction


def round_down(number):
    return Fraction(math.floor(number * 100), 100)


def model_distribution(grades):
    known = [grade for grade in grades if grade is not None]
    return {
        "students": len(grades),
        "without_grade": grades.count(None),
        "mean": round_down(statistics.mean(known)) if known else None,
        "median": round_down(statistics.median(known)) if known else None,
        "lowest": min(known, default=None),
        "highest": max(known, default=None),
        "bands": [
            {"from": low, "students": sum(low <= g < low + 10 or (low, g) == (90, 100) for g in known)}
            for low in range(0, 100, 10)
        ],
    }


def check_comparison(compared, students):
    """`students` has a `section_id` and a `grade` for each of the course's students."""
    assert compared["course"] == model_distribution([s["grade"] for s in students])
    assert {s["section_id"] for s in students} <= {section["section_id"] for section in compared["sections"]}
    for section in compared["sections"]:
        grades = [s["grade"] for s in students if s["section_id"] == section["section_id"]]
        assert section["distribution"] == model_distribution(grades), section


def model_entry(student_id, name, section, grade, letter, standing):
    is_shown = standing != "incomplete" and grade is not None
    return {
        "student_id": str(student_id),
        "name": name,
        "section": section,
        "grade": f"{float(grade):.2f}" if is_shown else "",
        "letter": letter if is_shown else "",
        "standing": standing,
    }
