# Notes

## Rules that must always hold
1. The survey never opens or reads a file that it suspects is a placeholder, even one that's named
   as a page or playlist.
2. A lesson is called ready only when it has real material, and every chain of stand-ins in it ends
   at real local data. So must every part of every page and playlist that it reaches, however deep.
   What `--ignore` leaves out is neither material nor a part, and it never cuts a chain short.
3. A file that several lessons need is listed once, and charged to the allowance once, by whatever
   names they reach it, and whether pages, playlists, stand-ins or folders lead to it.
4. The list never costs more than the allowance.
5. The list has all that's known to be absent from each lesson that it says it completes, and
   nothing else.
6. No lesson misses out because the allowance went to a later one.
7. The survey changes no file, and never goes online.
8. Without `--ignore`, no name is left out but git's and housekeeping ones. With it, the order of
   the patterns never changes a verdict or what's listed.

## Other rules

### Lessons and the allowance
- Lessons go by date and then time. One with no time is first in its day, and ties keep the order
  of their rows. Rows with the same date, time and name are one lesson. A timetable is refused if it
  leaves no lessons, or may be a placeholder.
- A lesson that doesn't fit the allowance gets nothing, and later lessons may use what's left. Its
  shortfall is what it lacks, less what's fetched for earlier lessons and what they leave of the
  allowance. Adding that much may not complete it, if an earlier lesson then fits.
- Dead ends are a missing file, a loop, a place outside the given folders, a pipe or a device, a
  damaged shortcut or pointer, a Mac alias, a `.lnk` with no relative path, a file that can't be
  read, a page or playlist of over 100 MB, and a part whose address lacks a host or a path.
- Downloads are the same if they have the same inode, the same hash and size, or the same address
  apart from its fragment, the case of its host and `%20` for a space. A fragment with a `/` is a
  web app's route, and does count.
- A kB is 1,000 bytes, and a KiB is 1,024.

### Folders
- A link, a shortcut or a part that leads to a folder makes all of that folder part of the lesson. A
  link to real data inside the lesson's own folder isn't reported.
- `.git` folders aren't part of a lesson, but are searched for copies. A link with a housekeeping
  name is housekeeping too, unless it leads to a folder in the given folders. An entry with such a
  name that can't be checked is a dead end, since it may be a folder.
- A folder with no files, or only housekeeping files and names that are left out, is a dead end if
  the timetable, a stand-in, a page or a playlist names it, even if the lesson has real data
  elsewhere.

### Placeholders
- An empty file is real data, since a blank page may be meant, unless it has a stub beside it, or it
  or a stand-in before it is named as a PDF, video or the like. Under such a name it's listed once,
  by its own path, at the guess. A name doesn't pass on to a folder's files or a page's parts. On a
  remote disk an empty file is a download by any name, and the first chain that reaches it settles
  its label and its size. It's never the copy of a web shortcut, or of a pointer that gives no size.
- A missing or empty file leads to the stub or unfinished download beside it, but not to a folder
  with such a name, or a link to real data. The other way round, an unfinished download leads to a
  file that's hollow, partly stored, remote, zeros, wrongly empty or a web page by its own name, or
  empty with another stub. Failing that, it leads to such a file beside a hard link to it, if that
  link is in the given folders and has an unfinished download's name too. It then adds nothing to
  that file's charge. On its own it's charged the guess, or in full if it's partly stored. The
  letters in Firefox's piece of eight are A to Z, in either case.
- A file of zeros looks stored, so it takes a read of its start or end to find. The end isn't
  checked for a disc image or an unknown format, which may be padded.
- A web page that's named as a PDF, video or the like has no parts, and may be opened again. If it
  ends with zeros too, it's a file of zeros.
- A disk's kind is looked up when the survey first meets a file on it, so one that's mounted on
  demand is known too. A disk that isn't listed, such as a Btrfs subvolume, is local. A FUSE disk is
  remote unless it's a known local kind, such as gocryptfs or NTFS. If the list of mounts is damaged
  or can't be read, a file on a disk not yet met is a dead end, and such a timetable is refused.

### Shortcuts, pointers and copies
- A pointer, a shortcut or a misnamed web page may be in UTF-8, or in UTF-16 with a byte-order mark.
- A file with only a path is a link if that starts with `./` or `../`, or leads into an annex, or
  starts with `/` and a letter from A to Z and has another `/`. Any other path counts only if both
  it and the file are named as a PDF, video or the like.
- A launcher's program is its first word, so `env /usr/bin/vlc` leads to /usr/bin/vlc. A quote
  that's left open runs to the end of the command, and a backslash escapes nothing. A quote around a
  web address closes only at the end of a word, so the address may have an apostrophe.
- A redirect page starts with `<`, and has up to 4 KiB without the white space around it. Its first
  refresh with an address decides whether it's a shortcut. If it isn't one, its parts include each
  refresh up to the first that's outside `noscript`, read as any other value in a page is.
- An annex's unfinished or rejected file counts as a copy only by its SHA-256. The file that a link
  leads to in an annex has to have the size in its key, but isn't hashed.
- A file with the same name elsewhere isn't the real thing without a hash or a recorded address to
  show it. The report suggests it, but the lesson isn't ready and the download is charged.
- A place that can't be searched for copies is named on standard error, and the survey goes on.

### Pages and playlists
- A part is followed as a shortcut to it would be, so `..` after a link leads where Linux would go.
  A file that's itself a shortcut, such as a playlist with only an address, has no parts.
- As in a browser, a page's value loses the spaces around it and the tabs and line breaks in it, its
  `\` is `/`, and a `%` that isn't an escape stands for itself. Tags in `noscript` count.
- A playlist's line may end with LF or CR LF. CR alone ends one too, unless the playlist has no LF
  before its end and passes for a file with only a path or an address.
- Bytes that aren't UTF-8 stand for the same bytes in a file's name, whatever charset a page
  declares. A damaged character in UTF-16 doesn't hide the rest.
- A video's or an audio's alternatives are judged by the ends of their chains, and a folder is
  neither real data nor something to fetch. One that isn't chosen is never named in the report, and
  the chosen one's line comes where the page names it.

### `--ignore`
- Each thing goes by its own name. So `*.mp4` doesn't leave `reef.mp4.part` out of a folder, or the
  placeholder `reef.mp4` that it leads to. A path that the timetable gives is kept only for its own
  row, and a folder that holds it still leaves it out.
- A local part's name is taken before any link is followed, and without a `/` or `/.` at the end. An
  online part's host has no user name, and keeps an IPv6 address's brackets. A `file:` address on
  another computer goes by its host too. A part that ends with `..`, or has no name or host at all,
  matches only a pattern of stars.
- A pattern may start with a dash. The report shows a control character in one as it does in a name.

## Limits that the owner has accepted
- A download of unknown size is charged the guess, since the survey never goes online to ask.
- A hollow file and a pointer to the same bytes are charged separately, since only reading the file
  could show that they match.
- A file that's only partly stored is a placeholder. So a real file that's sparse, or on a disk that
  reports compressed sizes (ZFS), is listed as something to fetch.
- The last name in a chain gives the format of a file that isn't empty. So a `.gdoc` pointer whose
  copy in Git LFS's store has no ending is ready.
- A page that redirects by a script, or has over 4 KiB, isn't a shortcut. So it's ready if its
  parts are, though a browser may leave it at once.
- A one-line script such as `./game --level 1` is taken for a path, and is a dead end.
- 9p, virtiofs, and a local FUSE kind on top of a cloud disk count as local, so their files are read
  and may be called ready.
- A link that's on a network disk counts if it leads to local data. Offline, the pupil has to open
  the file where the report shows it.
- The survey doesn't read the working folder. So if a given folder is itself a link, other links can
  go through that name only if the user gives it as an absolute path. Otherwise they're called
  outside.
- A page goes by its own name and by the folder that really holds it. So the pictures of a page in
  git-annex are looked for inside the annex, and are called missing. A copy in Git LFS's store has
  no ending and isn't a page at all, so its lesson may be ready with its parts unseen.
- A video's source that's a playlist is real data even if its own parts are absent. So it's chosen
  ahead of a whole film after it, and the lesson isn't ready.
