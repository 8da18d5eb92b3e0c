"""Finds the program's GET routes in its source, so that a script also tries any that's added later."""
import re
from pathlib import Path

from service import call


def read_paths(course, student):
    """Returns a path for each, in that course and about its first assignment."""
    source = "".join(file.read_text() for file in (Path(__file__).parent.parent / "src").rglob("*.stet"))
    ids = {":course": course.id, ":assignment": course.assignments[0], ":student": student}
    paths = [re.sub(r":\w+", lambda name: str(ids[name[0]]), route) for route in re.findall(r'"GET (/\S*)"', source)]
    assert f"{course.path}/distribution" in paths
    return paths


def all_reads(course):
    """Yields those paths for a large course. The registrar's list comes last, and the course is closed for it."""
    paths = read_paths(course, course.students[0])
    paths.remove(f"{course.path}/final-grades")
    yield from (f"{path}?target=62" for path in paths)
    call(course.teacher, "PUT", f"{course.path}/closing", {"unmarked": "missing"})
    yield f"{course.path}/final-grades"
