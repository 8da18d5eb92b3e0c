#!/usr/bin/env python3
"""A term of random scores, entered by four assistants at once, and checked against a plain model.

The model uses exact fractions, tries every combination of drops, and tries every mark on the final.
"""
import itertools
import math
import random
from concurrent.futures import ThreadPoolExecutor
from fractions import Fraction

from courses import open_course
from figures import check_comparison, model_entry, round_down
from service import add_person, call, running

rng = random.Random(1)
CATEGORIES = [
    {"name": "Homework", "weight": 27.5, "drops_one": True, "late_penalty_per_day": 12.5},
    {"name": "Quizzes", "weight": 22.5, "drops_one": False, "late_penalty_per_day": 33},
    {"name": "Exams", "weight": 50, "drops_one": True, "late_penalty_per_day": 0},
]
LETTERS = {"A": 90, "B": 80, "C": 70, "D": 60, "F": 0}
rounds_grades = False


def earned(mark, possible, category):
    daily = possible * Fraction(category["late_penalty_per_day"]) / 100
    return max(Fraction(mark.get("points", 0)) - round_down(daily * mark.get("days_late", 0)), 0)


def graded(points):
    return {"status": "graded", "points": points}


def is_empty(category, assignments):
    return all(a["category_id"] != category["id"] for a in assignments)


def is_open(category, assignments):
    return category.get("more_to_come", False) or is_empty(category, assignments)


def model_grade(assignments, marks, open_counts_as=None):
    weights, options = [], []
    for category in CATEGORIES:
        if is_open(category, assignments) and open_counts_as is not None:
            weights.append(Fraction(category["weight"]))
            options.append([open_counts_as])
            continue
        counted = [
            (earned(marks[a["id"]], a["points_possible"], category), a)
            for a in assignments
            if a["category_id"] == category["id"]
            and a["id"] in marks
            and marks[a["id"]]["status"] != "excused"
        ]
        if not counted:
            continue
        kept = [counted]
        if category["drops_one"] and len(counted) > 1:
            kept += [[c for c in counted if c is not out] for out in counted if not out[1]["is_final"]]
        weights.append(Fraction(category["weight"]))
        options.append([sum(e for e, _ in k) / sum(a["points_possible"] for _, a in k) for k in kept])
    if not weights:
        return None
    best = max(sum(w * r for w, r in zip(weights, ratios)) for ratios in itertools.product(*options))
    exact = 100 * best / sum(weights)
    return math.floor(exact + Fraction(1, 2)) if rounds_grades else round_down(exact)


def model_letter(grade):
    return None if grade is None else max((start, letter) for letter, start in LETTERS.items() if start <= grade)[1]


def model_outlook(assignments, marks, target):
    final = next(a for a in assignments if a["is_final"])
    if final["id"] in marks:
        return {"status": "already_marked"}
    unmarked = [a for a in assignments if a["id"] not in marks]
    zeros = {a["id"]: graded(0) for a in unmarked}
    if model_grade(assignments, {**marks, **zeros}, open_counts_as=0) >= target:
        return {"status": "secured"}
    full_marks = {a["id"]: graded(a["points_possible"]) for a in unmarked}
    best = model_grade(assignments, {**marks, **full_marks}, open_counts_as=1)
    if best < target:
        return {"status": "out_of_reach", "best_grade": best}

    tries = (Fraction(hundredths, 100) for hundredths in range(int(final["points_possible"] * 100) + 1))
    enough = (p for p in tries if model_grade(assignments, {**marks, final["id"]: graded(p)}) >= target)
    has_open_work = unmarked != [final] or any(is_open(category, assignments) for category in CATEGORIES)
    status = "estimate" if has_open_work else "needed"
    return {"status": status, "points": next(enough, None), "points_possible": final["points_possible"]}


def model_subtotal(category, marks):
    work = [a for a in assignments if a["category_id"] == category["id"]]
    points = {
        a["id"]: earned(marks[a["id"]], a["points_possible"], category)
        for a in work
        if a["id"] in marks and marks[a["id"]]["status"] != "excused"
    }

    def totals(dropped):
        kept = [a for a in work if a["id"] in points and a is not dropped]
        return sum(points[a["id"]] for a in kept), sum(a["points_possible"] for a in kept)

    # `max` returns the first of those that tie, so dropping nothing comes last.
    droppable = [a for a in work if a["id"] in points and not a["is_final"]]
    can_drop = category["drops_one"] and len(points) > 1
    dropped = max(droppable + [None], key=lambda a: Fraction(*totals(a))) if can_drop else None
    total, possible = totals(dropped)
    return {
        "category_id": category["id"],
        "name": category["name"],
        "weight": category["weight"],
        "earned": total,
        "possible": possible,
        "percent": round_down(100 * Fraction(total, possible)) if points else None,
        "work": [
            {
                "assignment_id": a["id"],
                "title": a["title"],
                "points_possible": a["points_possible"],
                "score": marks.get(a["id"]),
                "earned": points.get(a["id"]),
                "is_dropped": a is dropped,
            }
            for a in work
        ],
    }


def random_mark(assignment):
    points = rng.randint(0, int(assignment["points_possible"] * 4)) / 4
    return rng.choice(
        [{"status": "graded", "points": points}] * 4
        + [{"status": "late", "points": points, "days_late": rng.randint(1, 4)}] * 2
        + [{"status": "missing"}, {"status": "excused"}]
    )


def grade_section(section):
    for student in section["students"]:
        for assignment, mark in student["marks"].items():
            path = f"{course.path}/assignments/{assignment}/scores/{student['id']}"
            call(section["assistant"], "PUT", path, mark)


def released_marks(student):
    return {a: mark for a, mark in student["marks"].items() if a in released}


def compare_distributions():
    for token, query, marks_of in [(head, "", released_marks), (teacher, "?scores=all", lambda s: s["marks"])]:
        students = [
            {"section_id": section["id"], "grade": model_grade(assignments, marks_of(student))}
            for section in sections
            for student in section["students"]
        ]
        check_comparison(call(token, "GET", f"{course.path}/distribution{query}"), students)


def add_student(section, marks):
    student, token = add_person("Sam")
    call(teacher, "PUT", f"{course.path}/students/{student}", {"section_id": section["id"]})
    section["students"].append({"id": student, "token": token, "marks": marks, "standing": "running"})


def random_marks():
    return {a["id"]: random_mark(a) for a in assignments if rng.random() < 0.8}


def set_rounding(is_on):
    global rounds_grades
    rounds_grades = is_on
    call(teacher, "PATCH", course.path, {"rounds_grades": is_on})


def compare_with_model(targets=(30, 70)):
    """Checks every student's figures, and returns the kinds of outlook that came up."""
    outlooks = set()
    for section in sections:
        listed = call(section["assistant"], "GET", f"{course.path}/grades?scores=all")["items"]
        assert len(listed) == len(section["students"])
        for student, summary in zip(section["students"], listed):
            assert summary["grade"] == model_grade(assignments, student["marks"]), student
            assert summary["final_exam"] == model_outlook(assignments, student["marks"], 60), student

            seen = released_marks(student)
            target = rng.randint(*targets)
            report = call(student["token"], "GET", f"{course.path}/grades/{student['id']}?target={target}")
            assert report["grade"] == model_grade(assignments, seen), student
            assert report["final_exam"] == model_outlook(assignments, seen, target), student
            assert report["categories"] == [model_subtotal(each, seen) for each in CATEGORIES], student
            for shown in [report, summary]:
                assert shown["letter"] == model_letter(shown["grade"]), student
                assert shown["standing"] == student["standing"], student
            outlooks |= {report["final_exam"]["status"], summary["final_exam"]["status"]}
    compare_distributions()
    return outlooks


with running():
    course = open_course(CATEGORIES)
    teacher, head = course.teacher, course.head
    assignments = []
    for category, stored in zip(CATEGORIES, call(teacher, "GET", f"{course.path}/categories")["categories"]):
        category["id"] = stored["id"]
        for number in range(4):
            is_final = category["name"] == "Exams" and number == 3
            possible = 2 if is_final else rng.choice([0.75, 1, 3, 10, 100])
            new = {"category_id": stored["id"], "title": f"{category['name']} {number}", "points_possible": possible}
            assignments.append(call(teacher, "POST", f"{course.path}/assignments", {**new, "is_final": is_final}))
    released = {a["id"] for a in assignments if not a["is_final"] and rng.random() < 0.75}
    for assignment in released:
        call(teacher, "PUT", f"{course.path}/assignments/{assignment}/release")

    sections = []
    for name in "ABCD":
        section = call(teacher, "POST", f"{course.path}/sections", {"name": name})["id"]
        assistant_id, assistant = add_person("Ada")
        call(teacher, "PUT", f"{course.path}/sections/{section}/assistants/{assistant_id}")
        sections.append({"id": section, "name": name, "assistant": assistant, "students": []})
        for number in range(20):
            marks = random_marks()
            if number >= 15:  # These have only the final left, so nothing is open to their assistant.
                marks = {a["id"]: random_mark(a) for a in assignments if not a["is_final"]}
            add_student(sections[-1], marks)

    with ThreadPoolExecutor(len(sections)) as pool:
        list(pool.map(grade_section, sections))

    with_open_work = {"secured", "out_of_reach", "estimate", "already_marked"}
    assert compare_with_model() == with_open_work | {"needed"}

    # The same scores, while the course rounds its grades. It's turned off again for what follows.
    set_rounding(True)
    assert compare_with_model() == with_open_work | {"needed"}
    set_rounding(False)

    # A category with more to come is open to everyone. The last of these holds the final. It then takes
    # a very low target to be secured, or a very high one to be out of reach.
    for category in CATEGORIES:
        category["more_to_come"] = True
        call(teacher, "PUT", f"{course.path}/categories", {"categories": CATEGORIES})
        assert compare_with_model(targets=(0, 100)) == with_open_work
        category["more_to_come"] = False

    # So is a category with no assignments.
    CATEGORIES[0]["weight"] -= 10
    CATEGORIES.append({"name": "Project", "weight": 10, "drops_one": True, "late_penalty_per_day": 0})
    saved = call(teacher, "PUT", f"{course.path}/categories", {"categories": CATEGORIES})
    CATEGORIES[-1]["id"] = saved["categories"][-1]["id"]
    assert compare_with_model() == with_open_work

    # The server reads 100 students at a time. These fill a third batch, and mix the sections in each.
    for number in range(125):
        add_student(rng.choice(sections), {} if number % 25 == 0 else random_marks())
    with ThreadPoolExecutor(len(sections)) as pool:
        list(pool.map(grade_section, sections))
    compare_distributions()

    # Withdrawing them one by one passes through 201, 200 and 199, and shifts the batches each time.
    for section in sections + sections[:2]:
        leaver = section["students"].pop(rng.randrange(20))
        call(teacher, "DELETE", f"{course.path}/students/{leaver['id']}")
        compare_distributions()

    # The term ends with a project that nobody has marked, and with letters of the teacher's own.
    project = {"category_id": CATEGORIES[-1]["id"], "title": "Project", "points_possible": 10}
    assignments.append(call(teacher, "POST", f"{course.path}/assignments", project))
    released = {a["id"] for a in assignments}
    for assignment in released:
        call(teacher, "PUT", f"{course.path}/assignments/{assignment}/release")
    LETTERS = {"Honors": 55, "Merit": 42.5, "Pass": 30.25, "Fail": 0}
    call(teacher, "PATCH", course.path, {"letters": [{"letter": letter, "from": n} for letter, n in LETTERS.items()]})

    # Some students get more time, and then fewer of them do.
    enrolled = sorted(((s, section) for section in sections for s in section["students"]), key=lambda e: e[0]["id"])
    given_time = rng.sample([student["id"] for student, _ in enrolled], 30)

    def close_and_compare(incomplete):
        call(teacher, "PUT", f"{course.path}/closing", {"incomplete": incomplete, "unmarked": "missing"})
        entries = []
        for student, section in enrolled:
            standing = student["standing"] = "incomplete" if student["id"] in incomplete else "final"
            if standing == "final":
                student["marks"] = {a: student["marks"].get(a, {"status": "missing"}) for a in released}
            grade = model_grade(assignments, student["marks"])
            entries.append(model_entry(student["id"], "Sam", section["name"], grade, model_letter(grade), standing))
        assert call(teacher, "GET", f"{course.path}/final-grades") == entries
        assert call(teacher, "GET", f"{course.path}/closing")["incomplete"] == sorted(incomplete)

    close_and_compare(given_time)
    close_and_compare(given_time[:10])
    compare_with_model()

    # The teacher reopens the course to round its grades. Two of the letters begin between whole percents.
    call(teacher, "DELETE", f"{course.path}/closing")
    set_rounding(True)
    close_and_compare(given_time[:10])
    compare_with_model()
