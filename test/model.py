"""A plain model of the figures that the program gives, from README.md and NOTES.md. It calls nothing.

It uses exact fractions, tries every combination of drops, and tries every mark on the final.
"""
import itertools
import math
import statistics
from dataclasses import dataclass, field
from fractions import Fraction


def round_down(number):
    return Fraction(math.floor(number * 100), 100)


def earned(mark, possible, category):
    daily = possible * Fraction(category["late_penalty_per_day"]) / 100
    return max(Fraction(mark.get("points", 0)) - round_down(daily * mark.get("days_late", 0)), 0)


def graded(points):
    return {"status": "graded", "points": points}


@dataclass
class CourseModel:
    """A course's settings, with its categories and assignments as their JSON. Wherever a method takes `marks`,
    they're one student's, by assignment id."""
    categories: list
    assignments: list = field(default_factory=list)
    letters: dict = field(default_factory=lambda: {"A": 90, "B": 80, "C": 70, "D": 60, "F": 0})
    rounds_grades: bool = False

    def is_open(self, category):
        return category.get("more_to_come", False) or all(a["category_id"] != category["id"] for a in self.assignments)

    def grade(self, marks, open_counts_as=None):
        weights, options = [], []
        for category in self.categories:
            if self.is_open(category) and open_counts_as is not None:
                weights.append(Fraction(category["weight"]))
                options.append([open_counts_as])
                continue
            counted = [
                (earned(marks[a["id"]], a["points_possible"], category), a)
                for a in self.assignments
                if a["category_id"] == category["id"]
                and a["id"] in marks
                and marks[a["id"]]["status"] != "excused"
            ]
            if not counted:
                continue
            kept = [counted]
            if category["drops_one"] and len(counted) > 1:
                kept += [[c for c in counted if c is not out] for out in counted if not out[1]["is_final"]]
            weights.append(Fraction(category["weight"]))
            options.append([sum(e for e, _ in k) / sum(a["points_possible"] for _, a in k) for k in kept])
        if not weights:
            return None
        best = max(sum(w * r for w, r in zip(weights, ratios)) for ratios in itertools.product(*options))
        exact = 100 * best / sum(weights)
        return math.floor(exact + Fraction(1, 2)) if self.rounds_grades else round_down(exact)

    def letter(self, grade):
        if grade is None:
            return None
        return max((start, letter) for letter, start in self.letters.items() if start <= grade)[1]

    def outlook(self, marks, target):
        final = next(a for a in self.assignments if a["is_final"])
        if final["id"] in marks:
            return {"status": "already_marked"}
        unmarked = [a for a in self.assignments if a["id"] not in marks]
        zeros = {a["id"]: graded(0) for a in unmarked}
        if self.grade({**marks, **zeros}, open_counts_as=0) >= target:
            return {"status": "secured"}
        full_marks = {a["id"]: graded(a["points_possible"]) for a in unmarked}
        best = self.grade({**marks, **full_marks}, open_counts_as=1)
        if best < target:
            return {"status": "out_of_reach", "best_grade": best}

        tries = (Fraction(hundredths, 100) for hundredths in range(int(final["points_possible"] * 100) + 1))
        enough = (p for p in tries if self.grade({**marks, final["id"]: graded(p)}) >= target)
        has_open_work = unmarked != [final] or any(self.is_open(category) for category in self.categories)
        status = "estimate" if has_open_work else "needed"
        return {"status": status, "points": next(enough, None), "points_possible": final["points_possible"]}

    def subtotal(self, category, marks):
        work = [a for a in self.assignments if a["category_id"] == category["id"]]
        points = {
            a["id"]: earned(marks[a["id"]], a["points_possible"], category)
            for a in work
            if a["id"] in marks and marks[a["id"]]["status"] != "excused"
        }

        def totals(dropped):
            kept = [a for a in work if a["id"] in points and a is not dropped]
            return sum(points[a["id"]] for a in kept), sum(a["points_possible"] for a in kept)

        # `max` returns the first of those that tie, so dropping nothing comes last.
        droppable = [a for a in work if a["id"] in points and not a["is_final"]]
        can_drop = category["drops_one"] and len(points) > 1
        dropped = max(droppable + [None], key=lambda a: Fraction(*totals(a))) if can_drop else None
        total, possible = totals(dropped)
        return {
            "category_id": category["id"],
            "name": category["name"],
            "weight": category["weight"],
            "earned": total,
            "possible": possible,
            "percent": round_down(100 * Fraction(total, possible)) if points else None,
            "work": [
                {
                    "assignment_id": a["id"],
                    "title": a["title"],
                    "points_possible": a["points_possible"],
                    "score": marks.get(a["id"]),
                    "earned": points.get(a["id"]),
                    "is_dropped": a is dropped,
                }
                for a in work
            ],
        }


def model_distribution(grades):
    known = [grade for grade in grades if grade is not None]
    return {
        "students": len(grades),
        "without_grade": grades.count(None),
        "mean": round_down(statistics.mean(known)) if known else None,
        "median": round_down(statistics.median(known)) if known else None,
        "lowest": min(known, default=None),
        "highest": max(known, default=None),
        "bands": [
            {"from": low, "students": sum(low <= g < low + 10 or (low, g) == (90, 100) for g in known)}
            for low in range(0, 100, 10)
        ],
    }


def check_comparison(compared, students):
    """`students` has a `section_id` and a `grade` for each of the course's students."""
    assert compared["course"] == model_distribution([s["grade"] for s in students])
    assert {s["section_id"] for s in students} <= {section["section_id"] for section in compared["sections"]}
    for section in compared["sections"]:
        grades = [s["grade"] for s in students if s["section_id"] == section["section_id"]]
        assert section["distribution"] == model_distribution(grades), section


def model_entry(student_id, name, section, grade, letter, standing):
    is_shown = standing != "incomplete" and grade is not None
    return {
        "student_id": str(student_id),
        "name": name,
        "section": section,
        "grade": f"{float(grade):.2f}" if is_shown else "",
        "letter": letter if is_shown else "",
        "standing": standing,
    }
