#!/usr/bin/env python3
"""Surveys a large year of lessons, and checks the plan against one that's worked out here."""
import datetime
import hashlib
import os
import time

from helpers import put, survey

LESSONS = int(os.environ.get("LESSONS", 1000))
NOTES_PER_LESSON, LIBRARY_FILES, CHAIN_LENGTH, SHARED_VIDEOS, MB = 10, 1000, 3000, 100, 10**6


def pointer_to(contents):
    oid = hashlib.sha256(contents).hexdigest()
    return f"version https://git-lfs.github.com/spec/v1\noid sha256:{oid}\nsize {len(contents)}\n".encode()


for n in range(LIBRARY_FILES):
    put(f"usb/library/{n}.txt", b"a book")
for n in range(SHARED_VIDEOS):
    put(f"usb/videos/{n}.mp4", size=(n + 1) * MB)
for n in range(CHAIN_LENGTH):
    put(f"school/0/chain/{n}", f"./{n + 1}".encode())
put(f"school/0/chain/{CHAIN_LENGTH}", b"the end")
put("school/0/" + "deep/" * 500 + "notes.txt", b"found")

rows = []
for n in range(LESSONS):
    day = datetime.date(2027, 2, 1) + datetime.timedelta(days=n)
    rows.append(f"{day},Lesson {n},{n}\n")
    for note in range(NOTES_PER_LESSON):
        put(f"school/{n}/{note}.txt", b"notes")
    sheet = f"worksheet {n:08}".encode()  # They all have one size, so only the hash tells them apart.
    put(f"usb/sheets/{n}", sheet)
    put(f"school/{n}/sheet.pdf", pointer_to(sheet))
    put(f"school/{n}/own.mp4", size=MB)
    os.symlink("../../usb/library", f"school/{n}/library")
    os.symlink(f"../../usb/videos/{n * 37 % SHARED_VIDEOS}.mp4", f"school/{n}/video.mp4")
put("term.csv", ("date,lesson,path\n" + "".join(reversed(rows))).encode())

left, fetched, expected = 3000, set(), []
for n in range(LESSONS):
    video = n * 37 % SHARED_VIDEOS
    cost = 1 + (0 if video in fetched else video + 1)
    if cost <= left:
        left -= cost
        fetched.add(video)
        expected.append(f"Lesson {n}")

started = time.monotonic()
report = survey("term.csv", "school", "--also", "usb", "--allowance", "3GB")
print(f"{LESSONS} lessons took {time.monotonic() - started:.1f} s")

ending = ": NOT READY until fetched"
lines = [line for line in report.splitlines() if line.endswith(ending)]
assert [line.removesuffix(ending).split(maxsplit=1)[1] for line in lines] == expected
assert report.count("over the allowance") == LESSONS - len(expected)
