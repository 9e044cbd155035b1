# Notes

## Rules that must always hold
Rules 2 and 3 reach only as far as the survey recognizes a stand-in, a part, or two names for one
file. README.md's limits have the known cases where it doesn't.

1. The survey never opens or reads a file that it suspects is a placeholder, even one that's named
   as a page or playlist.
2. A lesson is called ready only when it has real material, and every chain of stand-ins in it ends
   at real local data. So must every part of every page and playlist that it reaches, however deep.
   What `--ignore` leaves out is neither material nor a part, and it never cuts a chain short.
3. A file that several lessons need is listed once, and charged to the allowance once, by whatever
   names they reach it, and whether pages, playlists, stand-ins or folders lead to it.
4. The list never costs more than the allowance.
5. The list has all that's known to be absent from each lesson that it says it completes, and
   nothing else.
6. No lesson misses out because the allowance went to a later one.
7. The survey changes no file, and never goes online.
8. Without `--ignore`, no name is left out but git's and housekeeping ones. With it, the order of
   the patterns never changes a verdict or what's listed.

## Other rules

### Lessons and the allowance
- Lessons go by date and then time. One with no time is first in its day, and ties keep the order
  of their rows. Rows with the same date, time and name are one lesson. A timetable is refused if it
  leaves no lessons, or may be a placeholder.
- A lesson that doesn't fit the allowance gets nothing, and later lessons may use what's left. Its
  shortfall is what it lacks, less what's fetched for earlier lessons and what they leave of the
  allowance. Adding that much may not complete it, if an earlier lesson then fits.
- Dead ends are a missing file, a loop, a place outside the given folders, a pipe or a device, a
  damaged shortcut or pointer, a Mac alias, a `.lnk` with no relative path, a file that can't be
  read, a page or playlist of over 100 MB, and a part whose address lacks a host or a path.
- Downloads are the same if they have the same inode, the same hash and size, or the same address
  apart from its fragment, the case of its host and `%20` for a space, which is how the report shows
  one. A fragment with a `/` is a web app's route, and does count.
- A kB is 1,000 bytes, and a KiB is 1,024.

### Folders
- A link, a shortcut or a part that leads to a folder makes all of that folder part of the lesson. A
  link to real data inside the lesson's own folder isn't reported.
- `.git` folders aren't part of a lesson, but are searched for copies.
- Housekeeping files are the files, not folders, named `.gitkeep`, `.keep`, `.gitignore`,
  `.gitattributes`, `.directory`, `.DS_Store`, `Thumbs.db` or `desktop.ini`, in either case, and
  those whose name starts with `._` and doesn't end with `.icloud`. One is surveyed only if the
  timetable, a stand-in, a page or a playlist names it. A link with such a name is housekeeping too,
  unless it leads to a folder in the given folders. An entry with such a name that can't be checked
  is a dead end, since it may be a folder.
- A folder with no files, or only housekeeping files and names that are left out, is a dead end if
  the timetable, a stand-in, a page or a playlist names it, even if the lesson has real data
  elsewhere.

### Placeholders
- An empty file is real data, since a blank page may be meant, unless it has a stub beside it, or it
  or a stand-in before it is named as a PDF, video or the like. Under such a name it's listed once,
  by its own path, at the guess. A name doesn't pass on to a folder's files or a page's parts. On a
  remote disk an empty file is a download by any name, and the first chain that reaches it settles
  its label and its size. It's never the copy of a web shortcut, or of a pointer that gives no size.
- A missing or empty file leads to the stub or unfinished download beside it, but not to a folder
  with such a name, or a link to real data. The other way round, an unfinished download leads to a
  file that's hollow, partly stored, remote, zeros, wrongly empty or a web page by its own name, or
  empty with another stub. Failing that, it leads to such a file beside a hard link to it, if that
  link is in the given folders and has an unfinished download's name too. It then adds nothing to
  that file's charge. On its own it's charged the guess, or in full if it's partly stored.
- An unfinished download's file has its name without `.part` or `.crdownload`. If nothing has that
  name, a `.part` also loses a piece of exactly eight digits, `-`, `_` or letters from A to Z
  between its first two dots, as in Firefox's `reef.Ab3dEf9h.mp4.part`.
- A file of zeros looks stored, so it takes a read of its start or end to find. The end isn't
  checked for a `.wav`, `.bmp`, `.tif` or `.tiff`, a disc image or an unknown format, since a whole
  one may end with zeros.
- A web page that's named as a PDF, video or the like may start in either case, and after white
  space. It's charged the guess, is no copy of anything, has no parts, and may be opened again. If
  it ends with zeros too, it's a file of zeros, and if it's a redirect page, it's a shortcut.
- A disk's kind is looked up when the survey first meets a file on it, so one that's mounted on
  demand is known too. A disk that isn't listed, such as a Btrfs subvolume, is local. A FUSE disk is
  remote unless it's a known local kind, such as gocryptfs or NTFS. If the list of mounts is damaged
  or can't be read, a file on a disk not yet met is a dead end, and such a timetable is refused.

### Shortcuts, pointers and copies
- A pointer, a shortcut, a page or a playlist may be in UTF-8, with or without a byte-order mark, or
  in UTF-16 with one.
- A file with only a path is a link if that starts with `./` or `../`, or leads into an annex, or
  starts with `/` and a letter from A to Z and has another `/`. Any other path counts only if both
  it and the file are named as a PDF, video or the like.
- A launcher leads to the first web address in its command, alone or after `--app=`, even within a
  quoted command such as `sh -c "firefox https://x.example/b --kiosk"`. One in double or single
  quotes is read whole, and its quote closes only at the end of a word, so it may have an
  apostrophe. With no web address, it leads to the first word after the program that starts with `/`
  or `file:`, where double quotes keep a word's spaces. The program is the first word, so
  `env /usr/bin/vlc` leads to /usr/bin/vlc. A quote that's left open runs to the end of the command,
  a backslash escapes nothing, and `%%` means `%`.
- A redirect page starts with `<`, and has up to 4 KiB without the white space around it. Its first
  refresh with an address makes it a shortcut, unless it's named as a page and that refresh waits a
  second or more or is inside `noscript`. Then its parts include each refresh up to the first that's
  outside `noscript`, read as any other value in a page is.
- An annex's unfinished or rejected file counts as a copy only by its SHA-256. The file that a link
  leads to in an annex has to have the size in its key, but isn't hashed.
- A file with the same name elsewhere isn't the real thing without a hash or a recorded address to
  show it. The report suggests it, but the lesson isn't ready and the download is charged.
- A place that can't be searched for copies is named on standard error, and the survey goes on.

### Pages and playlists
- A page or playlist is real data with such an ending on its own name, in either case. A file that's
  itself a shortcut, such as a playlist with only an address, has no parts.
- A page's parts are the `src` of `img`, `video`, `audio`, `source`, `track`, `iframe`, `frame` and
  `embed`, and the `data` of `object`. Unless they're online addresses, so are the `src` of
  `script`, the `href` of a style sheet's `link`, and the `href` of an `a` that names a PDF, video
  or the like. Tags in `noscript` count, and text in comments and scripts doesn't.
- Only one of the `src` and the `source`s of a `video` or `audio` is a part. It's the first whose
  chain ends at real data, or else the first that can be fetched, or else the first. A folder is
  neither. The others are never named in the report, and its line comes where the page names it.
- A page's value is read as a browser would. It loses the spaces around it and the tabs and line
  breaks in it, `&amp;` is decoded, `\` is `/`, and `//host/x` means https. A local one loses
  everything from `?` or `#`, and has its escapes decoded, while a bare `%` stands for itself. One
  that's then empty is no part, nor is one whose scheme is neither `file:` nor online.
- A playlist's parts are its lines, trimmed, unless they're blank or start with `#`. Each is an
  online or `file:` address, or else a path as written, with `\` read as `/`. A line may end with LF
  or CR LF. CR alone ends one too, unless the whole playlist then passes for a shortcut.
- Bytes that aren't UTF-8 stand for the same bytes in a part's name, whatever charset a page
  declares. A damaged character in UTF-16 doesn't hide the rest.
- A relative path starts from the folder that really holds the page or playlist. A part is followed
  as a shortcut to it would be, so `..` after a link leads where Linux would go.

### `--ignore`
- A pattern has to match the whole of a name. Only `*` is special, and may match nothing, and A to Z
  match in either case. A pattern may start with a dash, but is refused if it's empty or has a `/`.
  The report's last line gives the patterns, and shows a control character as it does in a name.
- A folder's file, link or folder goes by its own name, and isn't reported or charged if that
  matches. What stays is followed to its end, even to a name that matches. So `*.mp4` leaves out
  neither `reef.mp4.part` nor the placeholder `reef.mp4` that it leads to. Copies are still searched
  for under every name.
- A path that the timetable gives is never left out of its own row, though what it holds may be, and
  a folder that holds it still leaves it out.
- A local part goes by the last name in its path, as decoded, whether or not it exists. That's taken
  before any link is followed, and without a `/` or `/.` at the end. An online part, or a `file:`
  address on another computer, goes by its host alone, with no user name or port, but with an IPv6
  address's brackets. A part that ends with `..`, or has no name or host, matches only a pattern of
  stars. A video's or an audio's source is chosen from the parts that remain.
