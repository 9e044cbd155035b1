#!/usr/bin/env python3
"""Surveys a course that was exported as thousands of redirect pages, all named index.html."""
import os
import subprocess

PAGES = 5000

for n in range(PAGES):
    os.makedirs(f"school/course/{n}")
    with open(f"school/course/{n}/index.html", "w") as page:
        page.write(f'<meta http-equiv="refresh" content="0; url=https://school.example/{n}/index.html">')
with open("term.csv", "w") as timetable:
    timetable.write("date,lesson,path\n2027-02-01,Course,course\n")

arguments = ["term.csv", "school", "--allowance", "0"]
run = subprocess.run([os.environ["PROGRAM"], *arguments], capture_output=True, text=True, timeout=20)
assert (run.returncode, run.stderr) == (1, ""), run.stderr
assert run.stdout.count(": only online") == PAGES
assert "may be a copy" not in run.stdout
