#!/usr/bin/env python3
"""A machine that's several times slower still answers. Valgrind slows the program down that much."""
import os
import shutil
import sys
from pathlib import Path

from large_course import FINAL_DECIDES, all_reads, open_large_course
from service import call, running

if shutil.which("valgrind") is None:
    Path(os.environ["SKIP_FILE"]).write_text("valgrind isn't installed")
    sys.exit()

with running(under=["valgrind", "--quiet", "--tool=none"]):
    course, teacher, _ = open_large_course(300, FINAL_DECIDES)
    listed = call(teacher, "GET", f"{course}/grades?target=62")["items"]
    assert [each["final_exam"]["status"] for each in listed] == ["needed"] * 100
    for path in all_reads(teacher):
        call(teacher, "GET", path)
