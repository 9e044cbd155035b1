#!/usr/bin/env python3
"""Surveys the largest page and playlist that are allowed, and pages that nest very deeply."""
import os

from helpers import put, survey

LIMIT, DEPTH = 100_000_000, 20_000


def lesson_lines(path, *options):
    """Returns the verdict on a lesson that has only `path`, and the lines under it."""
    put("term.csv", f"date,lesson,path\n2027-02-01,Art,{path}\n".encode())
    report = survey("term.csv", "school", "--allowance", "1GB", *options)
    return [line.strip() for line in report.split("\n\n")[0].splitlines()[1:]]


TO_FETCH = "2027-02-01 Art: NOT READY until fetched"
BLOCKED = "2027-02-01 Art: NOT READY, and fetching alone won't mend it"
EMPTY = "reef.mp4: empty, which no such file should be"
put("school/reef.mp4", b"")
put("school/fish.png", b"real")

# The part that's lacking is named by the very last bytes.
for name, filler, ending, encoding in [
    ("big.html", "<p>A fish, and some words about it: <img src=fish.png></p>\n", "<img src=reef.mp4>", "utf-8"),
    ("big.m3u", "#EXTINF:60,A fish, and some words about it\nfish.png\n", "reef.mp4", "utf-16"),
]:
    length = LIMIT if encoding == "utf-8" else LIMIT // 2 - 1
    text = filler * (length // len(filler) - 1) + "\n"
    text = text.ljust(length - len(ending)) + ending
    put(f"school/{name}", text.encode(encoding))
    assert os.path.getsize(f"school/{name}") == LIMIT
    assert lesson_lines(name) == [TO_FETCH, f"{name} (uses) -> {EMPTY}"]

    with open(f"school/{name}", "ab") as file:
        file.write(b" ")
    assert lesson_lines(name) == [BLOCKED, f"{name}: can't be checked: it's over 100 MB"]
    os.remove(f"school/{name}")

# A picture that has lost its "data:" is a path with a great many names.
value = "image/png;base64," + "iVBORw0KGgo/" * 500_000 + "=="
put("school/pasted.html", f'<img src="{value}">'.encode())
assert lesson_lines("pasted.html") == [BLOCKED, f"pasted.html (uses) -> {value}: missing"]

# One name fills a page, and a matcher that went back to try each star again would never finish.
ending = '.gif"><img src=reef.mp4>'
put("school/long.html", ('<img src="'.ljust(LIMIT - len(ending), "a") + ending).encode())
patterns = ["--ignore", "*a" * 50 + "*b*", "--ignore", "*" + "a" * 1000 + "?*", "--ignore", "A*.GIF"]
assert lesson_lines("long.html", *patterns) == [TO_FETCH, f"long.html (uses) -> {EMPTY}"]
os.remove("school/long.html")

# Each page frames the next and the first, and passes over a source at the top of one long chain.
for n in range(DEPTH):
    frames = f"<iframe src={n + 1}.html></iframe><iframe src=0.html></iframe>"
    put(f"school/{n}.html", f"{frames}<video src=0><source src=fish.png></video>".encode())
    put(f"school/{n}", f"./{n + 1}".encode())
put(f"school/{DEPTH}.html", b"<video src=reef.mp4></video>")
assert lesson_lines("0.html") == [TO_FETCH, f"{DEPTH}.html (uses) -> {EMPTY}"]

# Each slide moves on to the next, and the last has a video.
for n in range(DEPTH):
    put(f"school/{n}.html", f'<meta http-equiv=refresh content="30; url={n + 1}.html">'.encode())
assert lesson_lines("0.html") == [TO_FETCH, f"{DEPTH}.html (uses) -> {EMPTY}"]

# No amount of white space hides a page that's named as a PDF.
put("school/sheet.pdf", b"\n" * LIMIT + b"<html>Sign in")
assert lesson_lines("sheet.pdf") == [TO_FETCH, "sheet.pdf: a web page, which no such file should be"]
