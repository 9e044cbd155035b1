# Reviews

Each review tells what was seen at its commit. Bugs 1, 5 and 6 have since been fixed, and so have
two of the first review's gaps: a `.pdf` that holds a sign-in page, and a film that's charged again
for its `.part`. The owner has made rules of NOTES.md's two open questions. The rest still stands.

## 2027-01-09, at 4dca203

I ran the built program on about 140 folders made by hand: odd HTML, playlists, redirects, launchers,
pointers, names that aren't UTF-8, damaged timetables, pipes, sizes, and patterns with special
characters. On 2,500 random folders, no verdict depended on the order of the patterns or on which
lessons came first. I also ran 50,000 files, 20,000 pages and a page of 90 MB. Nothing panicked.
I didn't try a real network disk, a real browser, a file that may not be read, or one that's
replaced during the survey.

Each case below has one lesson, whose path is `a`, and `--allowance 100MB` unless it says otherwise.
A hollow file is made by `truncate -s 5MB`.

### Bugs, worst first

**1. A short page with a refresh tag is called ready while its video is hollow.**
- Input: `s/r.mp4` is hollow, `a/quiz.html` is `<p>quiz`, and `a/1.html` is:

      <html><meta http-equiv="refresh" content="600; url=quiz.html"><h1>Watch</h1><video src="../s/r.mp4"></video>

- Right: not ready, with `s/r.mp4` to fetch. The pupil watches this page for ten minutes, so it's
  the lesson and not a stand-in for the quiz. Rule 2 in NOTES.md needs its parts. NOTES.md gives a
  redirect page no parts, but no owner would call this one a mere redirect.
- Seen: `ready`, exit code 0, and `a/1.html (shortcut) -> a/quiz.html: here`. The video isn't named.
- The same happens with `<noscript><meta http-equiv="refresh" content="0; url=nojs.html"></noscript>`,
  which an ordinary browser never follows. Padded past 4 KiB, that page gets the right answer.
- A whole lesson can be refused too. Two slides that move on to each other after 30 seconds, or a
  page that reloads itself by its name, get `goes round in a loop` and none of the allowance.

**2. A playlist whose lines end with CR is read as one address,** if it starts with a path such as
`../` or with an address.
- Input: `s/1.mp3` is real, `s/2.mp3` is hollow, and `printf '../s/1.mp3\r../s/2.mp3\r' > a/p.m3u`.
- Right: not ready until `s/2.mp3` is fetched, as it is with LF or with `#EXTM3U` first. NOTES.md
  says that a line may end with CR alone.
- Seen: `fetching alone won't mend it`, and `a/p.m3u (shortcut) -> s/1.mp3�../s/2.mp3: missing`.
  Nothing is listed to fetch. It says the same when both songs are real.
- With three lines such as `https://x.example/1.mp3` and `--allowance 10MB`, the lesson should be
  20 MB over. It lists the three as one address of ~10 MB, and says that this completes the lesson.
- If the first line is a `file:` address of `s/1.mp3` that ends with `#t=5`, the lesson is `ready`
  with exit code 0, though `s/2.mp3` is hollow.

**3. Notes or a script that only quote a launcher are taken for one.**
- Input:

      printf '# Making a launcher\n\nType this in:\n\n```\n[Desktop Entry]\nType=Application\nExec=vlc /home/you/film.mp4\n```\n\nThen save it.\n' > a/notes.md

- Right: ready. It's a stored document, and README.md names only `.desktop` files as launchers.
- Seen: `fetching alone won't mend it`, and
  `a/notes.md (shortcut) -> /home/you/film.mp4: outside the given folders`. A `setup.sh` that writes
  a launcher from a here-document is refused too. If the notes quote `Type=Link` and a `URL`, that
  address is charged ~10 MB.

**4. A redirect page to a file that's here can be a dead end.**
- Input: `a/wiki/Help:Reef.html` is real, as in a saved wiki, and `a/r.html` is
  `<meta http-equiv="refresh" content="0; url=wiki/Help:Reef.html">`.
- Right: ready, since it leads to real data in the given folders. The same address in an `iframe`
  is ready.
- Seen: `fetching alone won't mend it`, and `it's a shortcut, but where it leads isn't clear`. So
  are `url=p.html?t=1:30` and `url=p.html#t=1:30`. A target with `\` for `/`, or with a Latin-1 byte
  that the file's name has too, is called missing, though both work in an `img`.

### For the owner to decide

I saw each of these. Most are deliberate or written down already, but could hurt a pupil.

Called ready, with exit code 0, though something is absent:
- A page's `<video src="https://…">` has a copy elsewhere that records the address. The report has
  no line for it, so the pupil isn't told where the copy is, and the page won't play it offline.
- `index.html` has `<a href="../s/p2.html">`, and that page is hollow. The same goes for the parts of
  an `.xhtml` page, an SVG `image`, an `input` picture, `srcdoc`, a `style` attribute's picture, and
  `<img src="C:\Users\t\reef.png">`. README.md's list of what goes unseen names none of these.
- The unseen parts that it does name: `srcset`, `poster`, an online style sheet, and a playlist's
  `#EXT-X-MAP`. Also a page in Git LFS's store, whose video is missing.
- `index.html` is a link to a page with another ending or none, whose video is missing.
- A `video` has a hollow `src` and a real `source`. A browser plays only the `src`.
- A redirect to the web is padded past 4 KiB, or is made by a script.
- A launcher opens an absent film by a relative path, in single quotes, or as its second file.
- A video is cut short or has zeros in its middle, a `.pdf` holds a sign-in page, or an annexed file
  has the right size and the wrong bytes.
- `--ignore '.*'` also leaves out `.reef.mp4.icloud`, which is the only sign of an absent video.

Not ready, or charged too much:
- A playlist whose only line is `../s/jingle.mp3` or an online address is a shortcut, so `--ignore`
  doesn't leave that line out. With `#EXTM3U` before it, it does.
- Both open questions in NOTES.md. In particular, a lesson with real notes is a dead end if its
  second folder holds only a lock file that's left out. The ticket says that what matches doesn't
  keep a lesson from being ready.
- One film is charged twice if a hollow `reef.mp4` has `reef.mp4.part` beside it, or an empty one has
  `reef.Ab3dEf9h.mp4.part`. A stale `.part` beside the whole film keeps the lesson from being ready.
- One address is charged again with `:443`, with `a/../` in it, or with `é` written as `%C3%A9`.
- A text file whose only line is `/usr/bin/python3` or `./game --level 1` is a dead end.
- A `video` whose first source is a playlist with a missing part is a dead end, even with a whole
  film as its second. So is a page in Git LFS whose copy is in a folder without its video.

Slow: a flat folder of 50,000 files takes 0.6 s. It takes 17 s if 1,000 lessons name it, and 29 s if
one lesson has 2,000 links to it.

## 2027-01-09, a second review, at 8e85fd7

The code is as it was, so the four bugs above are still open, and the new ones are numbered from 5.
I ran the built program on about 120 more folders: other formats of video, quotes and escapes in
launchers, SVG and templates in pages, a lesson folder inside an annex, given folders that overlap
or have Latin-1 names, and timetables with odd columns and times. I tried files and folders that may
not be read, a full or closed output, and the report piped in as a timetable. I ran 600 surveys
while a page was being swapped with a hollow file, a pipe and a link, and none hung or panicked. A
chain of 20,000 shortcuts took 0.7 s, and 5,000 pages with 200 pictures each took 9 s. I didn't try
a real network disk, browser, desktop or git-annex, so the launchers and annexes are made by hand.

The cases are set up as in the first review.

### Bugs, worst first

**5. An empty or absent video is called ready if it's a `.wmv`, `.mpg`, `.ogv` or the like.**
- Input: `: > a/reef.wmv`. Or `s/reef.wmv` is hollow, and `a/1.html` is
  `<a href="../s/reef.wmv">Watch</a>`.
- Right: not ready, with the video to fetch, as it is when it's named `reef.mp4`. README.md says
  that an empty "PDF, video or the like" is a stand-in, and that a page's link to one is a part.
  Neither it nor NOTES.md says that only some formats of video count.
- Seen: `ready`, exit code 0, and no line for the video.
- So is an empty `.mpg`, `.mpeg`, `.ogv`, `.flv`, `.3gp`, `.aac`, `.wma`, `.bmp`, `.tiff`, `.heic`,
  `.avif`, `.rtf` or `.ppsx`, and a playlist whose `.ts` segment is empty. So is a `.mpg` with 3 kB
  of data and then zeros up to 5 MB, which is caught once it's renamed `.mp4`.
- A `video` whose first source is a hollow `.mp4`, and whose second is an empty `.ogv`, is ready too.

**6. A launcher's web address is missed or cut short if it's in quotes.**
- Input:

      printf '[Desktop Entry]\nType=Application\nName=Quiz\nExec=chromium --app="https://school.example/quiz"\n' > a/quiz.desktop

- Right: not ready, since the quiz is only online. That's the answer without the quotes, or with
  them around the whole option. README.md lets a launcher pass only if it has no web address.
- Seen: `ready`, exit code 0. It's the same with single quotes.
- With `--allowance 10MB`, two launchers that have `Exec=vlc "https://x.example/week 1.mp4"` and
  `Exec=vlc "https://x.example/week 2.mp4"` should be 10 MB over. README.md says that double quotes
  keep a word's spaces. It lists one download, `https://x.example/week`, which neither names, and
  says that this completes the lesson.
- A launcher has to write `%` as `%%`, but that's read as two. `Exec=vlc PATH/s/100%%.mp4`, where
  PATH is the lessons' folder, is a dead end though `s/100%.mp4` is real. So is a `file:` address
  with `week%%201.mp4` for `week 1.mp4`, and an online one is listed with the `%%` still in it.

**7. A file with only an absolute path is called ready unless that starts with A to Z.**
- Input: `printf '/école/term1/notes.txt' > a/notes.txt`, or `/2027/term1/notes.txt`. Neither exists.
- Right: a dead end, as `/ecole/term1/notes.txt` is. NOTES.md says that a file with only a path is
  a link if that starts with `/`.
- Seen: `ready`, exit code 0.

**8. An archive, a script or a sentence is taken for a path, if it has no line break.**
- Input: `icons/a.svg` is `<svg xmlns="http://www.w3.org/2000/svg"/>` with no line break after it,
  and `tar cf a/icons.tar -C icons .`.
- Right: ready. It's a whole archive of 10 kB with NUL bytes in it, and not a file with only a path
  or the one-line script that the owner has accepted.
- Seen: `fetching alone won't mend it`, and a line of 30 kB that has the archive's bytes as a path.
- So is a phonics note whose only line is `/sh/ as in ship, and /ch/ as in chip.`, and a `.min.js`
  that's `/MSIE/.test(navigator.userAgent)&&alert("old");`. Both are `outside the given folders`.

**9. A link into an annex is a dead end if the lessons' folder is below the top of the repository,**
even when its copy is in the given folders.
- Input: the lessons' folder is `repo/term1`, and `usb/reef.mp4` is real. KEY is that file's
  `SHA256E-sSIZE--HASH.mp4`, and `a/reef.mp4` is a link to `../../.git/annex/objects/Xx/Yy/KEY/KEY`,
  which isn't there. Give `--also usb`.
- Right: ready. README.md says that a link into an annex counts as here when a file in the given
  folders has its size and SHA-256. An unlocked pointer with the same key is ready.
- Seen: `fetching alone won't mend it`, and `outside the given folders (see --also)`. With no copy,
  the film isn't listed to fetch. Adding `--also repo/.git` gets round it, though that holds no film.

### For the owner to decide

I saw each of these. Most follow a rule in README.md or NOTES.md, but could hurt a pupil.

Called ready, with exit code 0, though something is absent:
- `a/i.html` is a link to `s/w/i.html`, whose picture is beside the real page only. A browser that
  opens the link looks for the picture in `a`.
- The lesson's folder holds only an empty `.nomedia`, a Mac's empty `Icon` file, or an empty
  `index.html`.
- A saved page has `<video src="blob:https://…">`, a `.pls` playlist has an online song, or a
  launcher has `chromium --app-id=…` or `firefox www.school.example`.
- An unfinished download ends with `.partial`, `.download` or `.!qB`.
- A pointer's only copy is in `.Trash-1000`. The report does show where.

The list is wrong, or the allowance goes to the wrong lesson:
- An afternoon lesson at `1:30` is served before one at `11:00`. A column named `Start time` is
  passed over without a word, so a day's lessons are served in the order of their rows.
- Three shortcuts to `https://mega.example/#!id1!key`, `#!id2!key` and `#!id3!key` are one download,
  listed as `https://mega.example/`, which is said to complete the lesson.
- A `.part` with 200 MB reserved, and a hollow `.nextcloud` of 900 MB, are each charged ~10 MB.
- A hollow film that records its address, and a shortcut to that address, are charged separately.
- A launcher for `http://localhost:8080/`, as for an offline wiki, is `only online` and is charged.

A dead end, though the pupil could do the lesson:
- A page has `<template><img src="{{url}}"></template>`, or `no/../1.html` where the folder `no` is
  missing. Or a `video` has a real source, and a link to a missing `.webm` as its fallback text.
- A playlist has `My%20Song.mp3` for `My Song.mp3`. A playlist in git-annex has its songs looked for
  inside the annex, which README.md gives as a limit only for pages.
- A launcher has KDE's `URL[$e]=file:$HOME/…`, or a `.url` file has a `file:` address with both a
  bare `%` and a `%20`.
- Two saved pages record a shortcut's address, and only the second has its picture.
- The lessons' folder is a link, and is given as an absolute path with `//` in it or `/.` at its
  end. Links that go through that name are then called outside.
