#!/usr/bin/env python3
"""A term of random scores, entered by four assistants at once, and checked against model.py."""
import random
from concurrent.futures import ThreadPoolExecutor

from courses import open_course
from model import CourseModel, check_comparison, model_entry
from service import add_person, call, running

rng = random.Random(1)


def random_mark(assignment):
    points = rng.randint(0, int(assignment["points_possible"] * 4)) / 4
    return rng.choice(
        [{"status": "graded", "points": points}] * 4
        + [{"status": "late", "points": points, "days_late": rng.randint(1, 4)}] * 2
        + [{"status": "missing"}, {"status": "excused"}]
    )


def random_marks(assignments):
    return {a["id"]: random_mark(a) for a in assignments if rng.random() < 0.8}


class Term:
    """A course on the server, beside its model and what has been entered in it."""

    def __init__(self, categories):
        self.course = open_course(categories)
        self.model = CourseModel(categories)
        self.released = set()
        self.sections = []
        self.note_ids(self.send("GET", "/categories"))

    def send(self, method, route, body=None, token=None):
        """The teacher sends it, unless there's a token."""
        return call(token or self.course.teacher, method, self.course.path + route, body)

    def note_ids(self, listed):
        for category, stored in zip(self.model.categories, listed["categories"]):
            category["id"] = stored["id"]

    def save_categories(self):
        self.note_ids(self.send("PUT", "/categories", {"categories": self.model.categories}))

    def set_rounding(self, is_on):
        self.model.rounds_grades = is_on
        self.send("PATCH", "", {"rounds_grades": is_on})

    def set_letters(self, letters):
        self.model.letters = letters
        self.send("PATCH", "", {"letters": [{"letter": letter, "from": n} for letter, n in letters.items()]})

    def assign(self, category, title, possible, **more):
        new = {"category_id": category["id"], "title": title, "points_possible": possible, **more}
        self.model.assignments.append(self.send("POST", "/assignments", new))

    def release(self, assignments):
        for assignment in assignments:
            self.released.add(assignment["id"])
            self.send("PUT", f"/assignments/{assignment['id']}/release")

    def add_section(self, name):
        section = self.send("POST", "/sections", {"name": name})["id"]
        assistant_id, assistant = add_person("Ada")
        self.send("PUT", f"/sections/{section}/assistants/{assistant_id}")
        self.sections.append({"id": section, "name": name, "assistant": assistant, "students": []})
        return self.sections[-1]

    def add_student(self, section, marks):
        """The server doesn't have their marks until `enter_scores`."""
        student, token = add_person("Sam")
        self.send("PUT", f"/students/{student}", {"section_id": section["id"]})
        section["students"].append({"id": student, "token": token, "marks": marks, "standing": "running"})

    def enrolled(self):
        """Returns each student with their section, in order of id."""
        pairs = [(student, section) for section in self.sections for student in section["students"]]
        return sorted(pairs, key=lambda pair: pair[0]["id"])

    def released_marks(self, student):
        return {a: mark for a, mark in student["marks"].items() if a in self.released}

    def enter_scores(self):
        def grade_section(section):
            for student in section["students"]:
                for assignment, mark in student["marks"].items():
                    self.send("PUT", f"/assignments/{assignment}/scores/{student['id']}", mark, section["assistant"])

        with ThreadPoolExecutor(len(self.sections)) as pool:
            list(pool.map(grade_section, self.sections))

    def close(self, incomplete):
        self.send("PUT", "/closing", {"incomplete": incomplete, "unmarked": "missing"})
        for student, _ in self.enrolled():
            student["standing"] = "incomplete" if student["id"] in incomplete else "final"
            if student["standing"] == "final":
                student["marks"] = {a: student["marks"].get(a, {"status": "missing"}) for a in self.released}


# ## Comparing the server with the model

def compare_distributions(term):
    for token, query, marks_of in [
        (term.course.head, "", term.released_marks),
        (term.course.teacher, "?scores=all", lambda student: student["marks"]),
    ]:
        students = [
            {"section_id": section["id"], "grade": term.model.grade(marks_of(student))}
            for student, section in term.enrolled()
        ]
        check_comparison(term.send("GET", f"/distribution{query}", token=token), students)


def compare_with_model(term, targets=(30, 70)):
    """Checks every student's figures, and returns the kinds of outlook that came up."""
    model, outlooks = term.model, set()
    for section in term.sections:
        listed = term.send("GET", "/grades?scores=all", token=section["assistant"])["items"]
        assert len(listed) == len(section["students"])
        for student, summary in zip(section["students"], listed):
            assert summary["grade"] == model.grade(student["marks"]), student
            assert summary["final_exam"] == model.outlook(student["marks"], 60), student

            seen = term.released_marks(student)
            target = rng.randint(*targets)
            report = term.send("GET", f"/grades/{student['id']}?target={target}", token=student["token"])
            assert report["grade"] == model.grade(seen), student
            assert report["final_exam"] == model.outlook(seen, target), student
            assert report["categories"] == [model.subtotal(each, seen) for each in model.categories], student
            for shown in [report, summary]:
                assert shown["letter"] == model.letter(shown["grade"]), student
                assert shown["standing"] == student["standing"], student
            outlooks |= {report["final_exam"]["status"], summary["final_exam"]["status"]}
    compare_distributions(term)
    return outlooks


def close_and_compare(term, incomplete):
    term.close(incomplete)
    entries = []
    for student, section in term.enrolled():
        grade = term.model.grade(student["marks"])
        letter = term.model.letter(grade)
        entries.append(model_entry(student["id"], "Sam", section["name"], grade, letter, student["standing"]))
    assert term.send("GET", "/final-grades") == entries
    assert term.send("GET", "/closing")["incomplete"] == sorted(incomplete)


# ## The story

WITH_OPEN_WORK = {"secured", "out_of_reach", "estimate", "already_marked"}


def begin_term():
    term = Term([
        {"name": "Homework", "weight": 27.5, "drops_one": True, "late_penalty_per_day": 12.5},
        {"name": "Quizzes", "weight": 22.5, "drops_one": False, "late_penalty_per_day": 33},
        {"name": "Exams", "weight": 50, "drops_one": True, "late_penalty_per_day": 0},
    ])
    for category in term.model.categories:
        for number in range(4):
            is_final = category["name"] == "Exams" and number == 3
            possible = 2 if is_final else rng.choice([0.75, 1, 3, 10, 100])
            term.assign(category, f"{category['name']} {number}", possible, is_final=is_final)
    assignments = term.model.assignments
    term.release([a for a in assignments if not a["is_final"] and rng.random() < 0.75])

    for name in "ABCD":
        section = term.add_section(name)
        for number in range(20):
            marks = random_marks(assignments)
            if number >= 15:  # These have only the final left, so nothing is open to their assistant.
                marks = {a["id"]: random_mark(a) for a in assignments if not a["is_final"]}
            term.add_student(section, marks)
    term.enter_scores()
    return term


def try_rounding(term):
    assert compare_with_model(term) == WITH_OPEN_WORK | {"needed"}
    term.set_rounding(True)
    assert compare_with_model(term) == WITH_OPEN_WORK | {"needed"}
    term.set_rounding(False)


def try_open_categories(term):
    # A category with more to come is open to everyone. The last of these holds the final. It then takes
    # a very low target to be secured, or a very high one to be out of reach.
    categories = term.model.categories
    for category in categories:
        category["more_to_come"] = True
        term.save_categories()
        assert compare_with_model(term, targets=(0, 100)) == WITH_OPEN_WORK
        category["more_to_come"] = False

    # So is a category with no assignments.
    categories[0]["weight"] -= 10
    categories.append({"name": "Project", "weight": 10, "drops_one": True, "late_penalty_per_day": 0})
    term.save_categories()
    assert compare_with_model(term) == WITH_OPEN_WORK


def try_several_batches(term):
    # The server reads 100 students at a time. These fill a third batch, and mix the sections in each.
    for number in range(125):
        term.add_student(rng.choice(term.sections), {} if number % 25 == 0 else random_marks(term.model.assignments))
    term.enter_scores()
    compare_distributions(term)

    # Withdrawing them one by one passes through 201, 200 and 199, and shifts the batches each time.
    for section in term.sections + term.sections[:2]:
        leaver = section["students"].pop(rng.randrange(20))
        term.send("DELETE", f"/students/{leaver['id']}")
        compare_distributions(term)


def end_term(term):
    # It ends with a project that nobody has marked, and with letters of the teacher's own.
    term.assign(term.model.categories[-1], "Project", 10)
    term.release(term.model.assignments)
    term.set_letters({"Honors": 55, "Merit": 42.5, "Pass": 30.25, "Fail": 0})

    # Some students get more time, and then fewer of them do.
    given_time = rng.sample([student["id"] for student, _ in term.enrolled()], 30)
    close_and_compare(term, given_time)
    close_and_compare(term, given_time[:10])
    compare_with_model(term)

    # The teacher reopens the course to round its grades. Two of the letters begin between whole percents.
    term.send("DELETE", "/closing")
    term.set_rounding(True)
    close_and_compare(term, given_time[:10])
    compare_with_model(term)


def main():
    term = begin_term()
    try_rounding(term)
    try_open_categories(term)
    try_several_batches(term)
    end_term(term)


with running():
    main()
