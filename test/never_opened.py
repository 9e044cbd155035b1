#!/usr/bin/env python3
"""Has the kernel report each file that the built program opens, reads or changes."""
import collections
import ctypes
import os
import struct

from helpers import put, survey

IN_ACCESS, IN_OPEN, IN_CLOSE_NOWRITE, IN_ALL_EVENTS, IN_ISDIR = 0x1, 0x20, 0x10, 0xFFF, 0x40000000


def watch_run(folders, arguments):
    """Returns what the program prints, and how often it opened each file that it touched."""
    libc = ctypes.CDLL(None, use_errno=True)
    inotify = libc.inotify_init1(os.O_NONBLOCK)
    watches = {libc.inotify_add_watch(inotify, f.encode(), IN_ALL_EVENTS): f for f in folders}
    assert inotify >= 0 and -1 not in watches, os.strerror(ctypes.get_errno())
    report = survey(*arguments)

    events, touched = os.read(inotify, 1 << 20), collections.Counter()
    while events:
        watch, mask, _, size = struct.unpack("iIII", events[:16])
        name, events = events[16 : 16 + size].rstrip(b"\0").decode(), events[16 + size :]
        assert mask & ~(IN_ACCESS | IN_OPEN | IN_CLOSE_NOWRITE | IN_ISDIR) == 0, (name, mask)
        if not mask & IN_ISDIR:
            touched[f"{watches[watch]}/{name}"] += bool(mask & IN_OPEN)
    return report, touched


put("term.csv", b"date,lesson,path\n2027-02-01,Art,art\n")
put("school/art/notes.txt", b"real")
put("school/art/reef.mp4", size=50_000_000)
put("school/art/half.mp4", b"a start", size=50_000_000)
put("school/art/shortcut.url", size=60)
put("school/art/atlas.pdf.nextcloud", b" ")
put("school/art/film.mp4.crdownload", b"a start")
put("school/art/reserved.mp3", bytes(3_000_000))
put("usb/song.mp3", size=3_000_000)
os.symlink("../../usb/song.mp3", "school/art/song.mp3")
put("usb/blob")
os.symlink("../../usb/blob", "school/art/coral.mp4")
os.mkfifo("school/art/pipe")

# These make the program search for copies, and the pointer has the size of two placeholders.
pointer = f"version https://git-lfs.github.com/spec/v1\noid sha256:{'ab' * 32}\nsize 3000000\n"
put("school/art/pointer.mp3", pointer.encode())
put("school/art/web.txt", b"https://school.example/song.mp3")

report, touched = watch_run(
    ["school/art", "usb"], ["term.csv", "school", "--also", "usb", "--allowance", "1GB"]
)
# It takes one read to find that a file is filled with zeros, and then that's a placeholder too.
assert touched.pop("school/art/reserved.mp3") == 1, "a file of zeros was opened again"
assert set(touched) == {f"school/art/{name}" for name in ["notes.txt", "pointer.mp3", "web.txt"]}, touched
assert "art/half.mp4: only partly stored" in report, report
assert "art/shortcut.url: hollow" in report, report
assert "usb/song.mp3: hollow" in report, report
assert "usb/blob: empty" in report, report

# However many stand-ins share a name, the searches for their copies open each only a few times.
for kind, contents in [("web", "https://school.example/{}/reef.txt"), ("local", "./gone{}")]:
    units = [f"{kind}/art/{n}" for n in range(30)]
    for n, unit in enumerate(units):
        put(f"{unit}/reef.txt", contents.format(n).encode())
        put(f"{unit}/old/reef.txt.nextcloud", b" ")
    _, touched = watch_run(units, ["term.csv", kind, "--allowance", "0"])
    assert max(touched.values()) <= 3, touched.most_common(1)

# Pages and playlists are read whole, but not if they're placeholders, however they're reached.
hollow = ["hollow.html", "hollow.m3u", "spare.mp4"]
for name in hollow:
    put(f"site/shared/{name}", size=5000)
put("site/shared/half.html", b"<img src=unseen.png>", size=5_000_000)
put("site/shared/half.m3u8", b"unseen.png\n", size=200_000_000)
put("site/shared/quiz.html.part", b"<img src=unseen.png>")
put("site/shared/reserved.html", bytes(200_000))
put("site/shared/film.mp4", b"a whole film")
put("site/art/own.html", size=5000)
put("site/art/list.m3u", b"../shared/hollow.m3u\n../shared/half.m3u8\n../shared/reserved.html\n")
frames = ["hollow.html", "half.html", "quiz.html", "reserved.html"]
sources = ["spare.mp4", "hollow.m3u", "reserved.html", "film.mp4"]
page = "".join(f"<iframe src=../shared/{name}></iframe>" for name in frames)
page += "<video>" + "".join(f"<source src=../shared/{name}>" for name in sources)
put("site/art/index.html", page.encode())

report, touched = watch_run(["site/art", "site/shared"], ["term.csv", "site", "--allowance", "1GB"])
assert touched.pop("site/shared/reserved.html") == 1, "a page of zeros was opened again"
assert set(touched) == {"site/art/index.html", "site/art/list.m3u", "site/shared/film.mp4"}, touched
assert "Art: NOT READY until fetched" in report and report.count("(uses)") == 7, report
assert "unseen" not in report and "spare" not in report, report

# An unfinished download leads to the placeholder beside it, and neither is opened.
for name in ["reef.mp4.part", "fleet.Ab3dEf9h.mp4.part", "song.mp3.crdownload"]:
    put(f"halves/art/{name}", b"a start")
put("halves/art/reef.mp4", size=5_000_000)
put("halves/art/fleet.mp4")
put("halves/art/song.mp3", bytes(200_000))
report, touched = watch_run(["halves/art"], ["term.csv", "halves", "--allowance", "1GB"])
assert touched == {"halves/art/song.mp3": 1}, touched
assert report.count("(unfinished) ->") == 3 and "Fetching takes 15.2 MB" in report, report

# What's left out isn't opened, whether a folder holds it or a page names it.
put("tidy/art/index.html", b"<iframe src=../shared/advert.html></iframe><img src=reef.png>")
put("tidy/art/reef.png", size=5000)
put("tidy/art/drafts/first.txt", b"real")
put("tidy/shared/advert.html", b"<img src=unseen.png>")
os.symlink("pupil@laptop.1234", "tidy/art/.#index.html")
options = ["--ignore", "drafts", "--ignore", "advert.*", "--ignore", ".#*"]
report, touched = watch_run(
    ["tidy/art", "tidy/art/drafts", "tidy/shared"], ["term.csv", "tidy", "--allowance", "1GB", *options]
)
assert set(touched) == {"tidy/art/index.html"}, touched
assert "Art: NOT READY until fetched" in report, report
