#!/usr/bin/env python3
"""A machine that's several times slower still answers. Valgrind slows the program down that much."""
import os
import shutil
import sys
from pathlib import Path

from courses import FINAL_DECIDES, add_large_course
from routes import all_reads
from service import call, running

if shutil.which("valgrind") is None:
    Path(os.environ["SKIP_FILE"]).write_text("valgrind isn't installed")
    sys.exit()

with running(under=["valgrind", "--quiet", "--tool=none"]):
    course = add_large_course(300, FINAL_DECIDES)
    listed = call(course.teacher, "GET", f"{course.path}/grades?target=62")["items"]
    assert [each["final_exam"]["status"] for each in listed] == ["needed"] * 100
    for path in all_reads(course):
        call(course.teacher, "GET", path)
