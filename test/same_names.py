#!/usr/bin/env python3
"""Surveys a course that was exported as thousands of redirect pages, all named index.html."""
from helpers import put, survey

PAGES = 5000

for n in range(PAGES):
    page = f'<meta http-equiv="refresh" content="0; url=https://school.example/{n}/index.html">'
    put(f"school/course/{n}/index.html", page.encode())
put("term.csv", b"date,lesson,path\n2027-02-01,Course,course\n")

report = survey("term.csv", "school", "--allowance", "0", timeout=20)
assert report.count(": only online") == PAGES
assert "may be a copy" not in report
