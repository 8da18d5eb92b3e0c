"""The end of a course's term, in which every answer has to come promptly."""
import urllib.error

from routes import read_paths
from service import add_person, promptly, token_of


def end_term_promptly(course):
    """Sends each write that reaches scores or students, and then every GET as each kind of caller."""
    def teacher(method, route, body=None):
        return promptly(course.teacher, method, f"{course.path}/{route}", body)

    first, student, more_time = course.assignments[0], course.students[-1], list(course.students[::2])
    section, (assistant_id, assistant) = course.sections[0], add_person("Ada")
    teacher("PUT", f"sections/{section}/assistants/{assistant_id}")
    teacher("DELETE", f"students/{student}")
    teacher("PUT", f"students/{student}", {"section_id": section})
    teacher("PATCH", f"assignments/{first}", {"points_possible": 20})
    teacher("DELETE", f"assignments/{course.assignments[-1]}")
    for body in [{"incomplete": more_time, "unmarked": "missing"}, {"unmarked": "missing"}]:
        for token in [course.teacher, assistant]:
            score = f"{course.path}/assignments/{first}/scores/{more_time[-1]}"
            promptly(token, "PUT", score, {"status": "excused"})
            promptly(token, "DELETE", score)
        teacher("PUT", "closing", body)

    for token in [course.teacher, assistant, course.head, token_of(student)]:
        for path in read_paths(course, student):
            try:
                promptly(token, "GET", path)
            except urllib.error.HTTPError as refusal:
                assert refusal.code == 403 and token != course.teacher, path
    teacher("DELETE", "closing")
