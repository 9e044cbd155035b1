# Reviews

## 2027-01-09, at 4dca203

I ran the built program on about 140 folders made by hand: odd HTML, playlists, redirects, launchers,
pointers, names that aren't UTF-8, damaged timetables, pipes, sizes, and patterns with special
characters. On 2,500 random folders, no verdict depended on the order of the patterns or on which
lessons came first. I also ran 50,000 files, 20,000 pages and a page of 90 MB. Nothing panicked.
I didn't try a real network disk, a real browser, a file that may not be read, or one that's
replaced during the survey.

Each case below has one lesson, whose path is `a`, and `--allowance 100MB` unless it says otherwise.
A hollow file is made by `truncate -s 5MB`.

### Bugs, worst first

**1. A short page with a refresh tag is called ready while its video is hollow.**
- Input: `s/r.mp4` is hollow, `a/quiz.html` is `<p>quiz`, and `a/1.html` is:

      <html><meta http-equiv="refresh" content="600; url=quiz.html"><h1>Watch</h1><video src="../s/r.mp4"></video>

- Right: not ready, with `s/r.mp4` to fetch. The pupil watches this page for ten minutes, so it's
  the lesson and not a stand-in for the quiz. Rule 2 in NOTES.md needs its parts. NOTES.md gives a
  redirect page no parts, but no owner would call this one a mere redirect.
- Seen: `ready`, exit code 0, and `a/1.html (shortcut) -> a/quiz.html: here`. The video isn't named.
- The same happens with `<noscript><meta http-equiv="refresh" content="0; url=nojs.html"></noscript>`,
  which an ordinary browser never follows. Padded past 4 KiB, that page gets the right answer.
- A whole lesson can be refused too. Two slides that move on to each other after 30 seconds, or a
  page that reloads itself by its name, get `goes round in a loop` and none of the allowance.

**2. A playlist whose lines end with CR is read as one address,** if it starts with a path such as
`../` or with an address.
- Input: `s/1.mp3` is real, `s/2.mp3` is hollow, and `printf '../s/1.mp3\r../s/2.mp3\r' > a/p.m3u`.
- Right: not ready until `s/2.mp3` is fetched, as it is with LF or with `#EXTM3U` first. NOTES.md
  says that a line may end with CR alone.
- Seen: `fetching alone won't mend it`, and `a/p.m3u (shortcut) -> s/1.mp3�../s/2.mp3: missing`.
  Nothing is listed to fetch. It says the same when both songs are real.
- With three lines such as `https://x.example/1.mp3` and `--allowance 10MB`, the lesson should be
  20 MB over. It lists the three as one address of ~10 MB, and says that this completes the lesson.
- If the first line is a `file:` address of `s/1.mp3` that ends with `#t=5`, the lesson is `ready`
  with exit code 0, though `s/2.mp3` is hollow.

**3. Notes or a script that only quote a launcher are taken for one.**
- Input:

      printf '# Making a launcher\n\nType this in:\n\n```\n[Desktop Entry]\nType=Application\nExec=vlc /home/you/film.mp4\n```\n\nThen save it.\n' > a/notes.md

- Right: ready. It's a stored document, and README.md names only `.desktop` files as launchers.
- Seen: `fetching alone won't mend it`, and
  `a/notes.md (shortcut) -> /home/you/film.mp4: outside the given folders`. A `setup.sh` that writes
  a launcher from a here-document is refused too. If the notes quote `Type=Link` and a `URL`, that
  address is charged ~10 MB.

**4. A redirect page to a file that's here can be a dead end.**
- Input: `a/wiki/Help:Reef.html` is real, as in a saved wiki, and `a/r.html` is
  `<meta http-equiv="refresh" content="0; url=wiki/Help:Reef.html">`.
- Right: ready, since it leads to real data in the given folders. The same address in an `iframe`
  is ready.
- Seen: `fetching alone won't mend it`, and `it's a shortcut, but where it leads isn't clear`. So
  are `url=p.html?t=1:30` and `url=p.html#t=1:30`. A target with `\` for `/`, or with a Latin-1 byte
  that the file's name has too, is called missing, though both work in an `img`.

### For the owner to decide

I saw each of these. Most are deliberate or written down already, but could hurt a pupil.

Called ready, with exit code 0, though something is absent:
- A page's `<video src="https://…">` has a copy elsewhere that records the address. The report has
  no line for it, so the pupil isn't told where the copy is, and the page won't play it offline.
- `index.html` has `<a href="../s/p2.html">`, and that page is hollow. The same goes for the parts of
  an `.xhtml` page, an SVG `image`, an `input` picture, `srcdoc`, a `style` attribute's picture, and
  `<img src="C:\Users\t\reef.png">`. README.md's list of what goes unseen names none of these.
- The unseen parts that it does name: `srcset`, `poster`, an online style sheet, and a playlist's
  `#EXT-X-MAP`. Also a page in Git LFS's store, whose video is missing.
- `index.html` is a link to a page with another ending or none, whose video is missing.
- A `video` has a hollow `src` and a real `source`. A browser plays only the `src`.
- A redirect to the web is padded past 4 KiB, or is made by a script.
- A launcher opens an absent film by a relative path, in single quotes, or as its second file.
- A video is cut short or has zeros in its middle, a `.pdf` holds a sign-in page, or an annexed file
  has the right size and the wrong bytes.
- `--ignore '.*'` also leaves out `.reef.mp4.icloud`, which is the only sign of an absent video.

Not ready, or charged too much:
- A playlist whose only line is `../s/jingle.mp3` or an online address is a shortcut, so `--ignore`
  doesn't leave that line out. With `#EXTM3U` before it, it does.
- Both open questions in NOTES.md. In particular, a lesson with real notes is a dead end if its
  second folder holds only a lock file that's left out. The ticket says that what matches doesn't
  keep a lesson from being ready.
- One film is charged twice if a hollow `reef.mp4` has `reef.mp4.part` beside it, or an empty one has
  `reef.Ab3dEf9h.mp4.part`. A stale `.part` beside the whole film keeps the lesson from being ready.
- One address is charged again with `:443`, with `a/../` in it, or with `é` written as `%C3%A9`.
- A text file whose only line is `/usr/bin/python3` or `./game --level 1` is a dead end.
- A `video` whose first source is a playlist with a missing part is a dead end, even with a whole
  film as its second. So is a page in Git LFS whose copy is in a folder without its video.

Slow: a flat folder of 50,000 files takes 0.6 s. It takes 17 s if 1,000 lessons name it, and 29 s if
one lesson has 2,000 links to it.
