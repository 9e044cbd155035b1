// These tests run the real main on a simulated machine. This file has the command line and the exit
// codes, and scenes/ has a file for each other subject. The machine's disk has no hollow files, so
// those are in test/.
import server/scenarios { CommandResult, run_command, start_command }
import ./laptop { list_mount, mounts_path, one_local_disk, put_link }

const term = """
  date,time,lesson,path
  2027-02-02,09:00,Art,art
  2027-02-01,09:00,Maths,maths
  """

// Runs `scene` on a laptop with an empty folder, school, and this timetable in term.csv.
pub fn with_timetable(contents: Str, scene: fn()) {
  files = [(mounts_path, one_local_disk), ("term.csv", contents)]
  scenarios.run(main, autostart: false, files: files.map(x => (x.0, x.1.bytes)), () => {
    io.make_folders("/here/school")
    scene()
  })
}

// The timetable has these rows of date, lesson and path.
pub fn with_school(rows: [Str], scene: fn()) {
  with_timetable("date,lesson,path\n{rows.join("\n")}\n", scene)
}

// Maths is ready, and Art, which comes a day later, has no folder yet.
pub fn with_maths_and_art(scene: fn()) {
  with_timetable(term, () => {
    scenarios.write_file("school/maths/sums.txt", "1 + 1")
    scene()
  })
}

// Makes the folder `path` a disk of its own, of the given kind.
pub fn mount(path: Str, kind: Str) {
  scenarios.main_host().edit_disk(disk => disk.mount(path))
  list_mount(path, kind)
}

fn refusal(message: Str) -> CommandResult {
  CommandResult { exit_code: 2, stderr: "really-here: {message}\n" }
}

test "the exit code says whether every lesson is ready" with scenarios {
  with_maths_and_art(() => {
    expect run_command("term.csv school --allowance 1GB").exit_code == 1
    scenarios.write_file("school/art/colours.txt", "red")
    expect run_command("term.csv school --allowance 0") == CommandResult {
      stdout: """
        Lessons
          2027-02-01 09:00 Maths: ready
          2027-02-02 09:00 Art: ready

        Ready now: 2 of 2 lessons.

        """,
    }
  })
}

test "a timetable on a network disk is refused" with scenarios {
  with_maths_and_art(() => {
    scenarios.write_file("drive/term.csv", term)
    mount("drive", "fuse.rclone")
    expect run_command("drive/term.csv school --allowance 0")
      == refusal("drive/term.csv: it may be a placeholder, so fetch it first")
  })
}

test "every --also folder counts, and no other" with scenarios {
  with_maths_and_art(() => {
    for disk in ["usb", "card"] {
      scenarios.write_file("{disk}/notes", "real")
      put_link("school/art/{disk}", "../../{disk}/notes")
    }

    expect run_command("term.csv school --allowance 0 --also {each("usb", "card")}").exit_code == 1
    expect run_command("term.csv school --allowance 0 --also usb --also card").exit_code == 0
  })
}

test "a link may reach an --also folder by the name that the user gave it" with scenarios {
  with_maths_and_art(() => {
    scenarios.write_file("media/usb/notes", "real")
    put_link("/here/stick", "media/usb")
    put_link("school/art/notes", "../../stick/notes")
    expect run_command("term.csv school --allowance 0 --also /here/stick").exit_code == 0
  })
}

test "a timetable that can't be used is refused before any verdict" with scenarios {
  with_maths_and_art(() => {
    scenarios.write_file("empty.csv", "date,lesson,path\n")
    scenarios.write_file("term.csv.part", term)
    expect run_command("empty.csv school --allowance 0")
      == refusal("empty.csv: it lists no lessons")
    expect run_command("term.csv.part school --allowance 0")
      == refusal("term.csv.part: it may be a placeholder, so fetch it first")
  })
}

test "--from leaves out the lessons that are over" with scenarios {
  with_maths_and_art(() => {
    stdout = run_command("term.csv school --allowance 0 --from 2027-02-02").stdout
    expect stdout.contains("Art") and not stdout.contains("Maths")
    expect run_command("term.csv school --allowance 0 --from 2027-02-03")
      == refusal("term.csv: no lesson is on or after 2027-02-03")
  })
}

test "a survey that can't start says why" with scenarios {
  with_maths_and_art(() => {
    expect run_command("x.csv school --allowance 0") == refusal("x.csv: no such file or folder")
    expect run_command("term.csv x --allowance 0") == refusal("x: no such file or folder")
    expect run_command("term.csv school --also x --allowance 0")
      == refusal("x: no such file or folder")
    scenarios.write_file("bad.csv", "date\nsoon")
    expect run_command("bad.csv school --allowance 0").exit_code == 2
    expect run_command("term.csv school --allowance lots").exit_code == 2
    expect run_command("term.csv school").exit_code == 2
  })
}

test "a reader that goes away ends the tool with 141" with scenarios {
  with_maths_and_art(() => {
    process = start_command("term.csv school --allowance 0")
    process.close_output()
    expect process.wait_for_exit(1m) == 141
  })
}

test "a playlist's lines are its parts, and two playlists may use each other" with scenarios {
  rows = ["2027-02-01,Music,music", "2027-02-02,Choir,choir"]
  with_school(rows, () => {
    scenarios.write_file(
      "school/music/week1.m3u",
      "\u{feff}#EXTM3U\r\n#EXTINF:60,Scales\r\n..\\songs\\scales #1.mp3\r\n\r\n  ../songs/100%25.mp3  \r\n../songs/more.M3U8\r\n",
    )
    scenarios.write_file("school/songs/scales #1.mp3", "\0\0\0\0\0")
    scenarios.write_file("school/songs/100%25.mp3", "a whole song\n")
    scenarios.write_file(
      "school/songs/more.M3U8",
      """
        #EXTM3U
        round.mp3
        ../music/week1.m3u

        """,
    )
    scenarios.write_file("school/songs/round.mp3", "a whole round\n")
    scenarios.write_file(
      "school/choir/sing.m3u",
      """
        #EXTM3U
        https://school.example/anthem.mp3

        """,
    )
    expect run_command("term.csv school --allowance 50MB") == CommandResult {
      exit_code: 1,
      stdout: """
        Lessons
          2027-02-01 Music: NOT READY until fetched
            music/week1.m3u (uses) -> songs/scales #1.mp3: starts or ends with nothing but zeros
          2027-02-02 Choir: NOT READY until fetched
            choir/sing.m3u (uses) -> https://school.example/anthem.mp3: only online

        Fetch, most urgent first
          1.       5 B  songs/scales #1.mp3
                        for 2027-02-01 Music
          2.  ~10.0 MB  https://school.example/anthem.mp3
                        for 2027-02-02 Choir
                        wanted by choir/sing.m3u

        Ready now: 0 of 2 lessons.
        Fetching takes 10.0 MB of the 50.0 MB allowance, and completes 2 more.
        Survey again afterwards, since a fetched file may be a stand-in itself.
        A size with ~ is a guess (see --guess), and the real download may be larger.

        """,
    }
  })
}

test "a file's parts are reported in its own order, once each, among the other lines"
    with scenarios {
  with_school(["2027-02-01,Music,music"], () => {
    scenarios.write_file("school/music/a.mp3", "")
    scenarios.write_file("school/music/m.m3u", "z.mp3\nlink.mp3\nhere\n./z.mp3\na.mp3\n../b.m3u\n")
    scenarios.write_file("school/music/z.mp3", "")
    scenarios.write_file("school/b.m3u", "#EXTM3U\nmusic/z.mp3\n")
    put_link("school/music/link.mp3", "a.mp3")
    scenarios.write_file("school/music/here", "../notes")
    scenarios.write_file("school/notes", "real")
    put_link("school/music/own", "m.m3u")
    expect run_command("term.csv school --allowance 1GB").stdout.contains("""
      Music: NOT READY until fetched
          b.m3u (uses) -> music/z.mp3: empty, which no such file should be
          music/a.mp3: empty, which no such file should be
          music/here (shortcut) -> notes: here
          music/link.mp3 (link) -> music/a.mp3: empty, which no such file should be
          music/m.m3u (uses) -> music/z.mp3: empty, which no such file should be
          music/m.m3u (uses) -> music/a.mp3: empty, which no such file should be
          music/z.mp3: empty, which no such file should be

      Fetch
      """)
  })
}

test "a page's video is fetched once for the lessons that use it" with scenarios {
  rows = ["2027-02-01,Science,science", "2027-02-02,Art,art/page.HTM", "2027-02-03,History,history"]
  with_school(rows, () => {
    scenarios.write_file(
      "school/science/index.html",
      """
        <!doctype html>
        <h1>The reef</h1>
        <video src="../shared/coral reef.mp4" controls></video>
        <img src="fish.svg">

        """,
    )
    scenarios.write_file("school/science/fish.svg", "<svg></svg>\n")
    scenarios.write_file("school/shared/coral reef.mp4", "\0\0\0\0\0\0\0\0")
    scenarios.write_file("school/shared/unused.mp4", "\0\0\0\0\0\0\0\0\0")
    scenarios.write_file("school/shared/map.svg", "<svg></svg>\n")
    scenarios.write_file(
      "school/art/page.HTM",
      """
        <P>Paint this.
        <EMBED SRC='../shared/coral%20reef.mp4?start=3#t=5'>

        """,
    )
    scenarios.write_file(
      "school/history/fleet.html",
      """
        <p>The route:
        <img src=../shared/map.svg>

        """,
    )
    expect run_command("term.csv school --allowance 50MB") == CommandResult {
      exit_code: 1,
      stdout: """
        Lessons
          2027-02-01 Science: NOT READY until fetched
            science/index.html (uses) -> shared/coral reef.mp4: starts or ends with nothing but zeros
          2027-02-02 Art: NOT READY until fetched
            art/page.HTM (uses) -> shared/coral reef.mp4: starts or ends with nothing but zeros
          2027-02-03 History: ready

        Fetch, most urgent first
          1.       8 B  shared/coral reef.mp4
                        for 2027-02-01 Science, and 1 other lesson

        Ready now: 1 of 3 lessons.
        Fetching takes 8 B of the 50.0 MB allowance, and completes 2 more.
        Survey again afterwards, since a fetched file may be a stand-in itself.

        """,
    }
  })
}

test "a page's frame is a download, and its trackers and further reading aren't" with scenarios {
  rows = ["2027-02-01,Maths,maths", "2027-02-02,Quiz,quiz", "2027-02-03,English,english"]
  with_school(rows, () => {
    scenarios.write_file(
      "school/maths/lesson.html",
      """
        <h1>Fractions</h1>
        <iframe src="//Video.example/embed?id=7&amp;hd=1#t=5"></iframe>

        """,
    )
    scenarios.write_file(
      "school/quiz/film.url",
      """
        [InternetShortcut]
        URL=https://video.example/embed?id=7&hd=1

        """,
    )
    scenarios.write_file(
      "school/english/poem.html",
      """
        <link rel="stylesheet" href="https://fonts.example/lato.css">
        <link rel="icon" href="icon.png">
        <script src="//tracker.example/t.js"></script>
        <script>document.write('<img src="a.png">')</script>
        <!-- <img src="b.png"> -->
        <img src="data:image/gif;base64,R0lGOD=="><img src=""><img src="#top">
        <iframe src="about:blank"></iframe>
        <a href="../home.html">Home</a> <a href="https://poems.example/more.pdf">More</a>

        """,
    )
    scenarios.write_file(
      "school/english/markup.txt",
      """
        How to show a picture:
        <img src="c.png">

        """,
    )
    expect run_command("term.csv school --allowance 50MB") == CommandResult {
      exit_code: 1,
      stdout: """
        Lessons
          2027-02-01 Maths: NOT READY until fetched
            maths/lesson.html (uses) -> https://video.example/embed?id=7&hd=1: only online
          2027-02-02 Quiz: NOT READY until fetched
            quiz/film.url (shortcut) -> https://video.example/embed?id=7&hd=1: only online
          2027-02-03 English: ready

        Fetch, most urgent first
          1.  ~10.0 MB  https://video.example/embed?id=7&hd=1
                        for 2027-02-01 Maths, and 1 other lesson
                        wanted by maths/lesson.html

        Ready now: 1 of 3 lessons.
        Fetching takes 10.0 MB of the 50.0 MB allowance, and completes 2 more.
        Survey again afterwards, since a fetched file may be a stand-in itself.
        A size with ~ is a guess (see --guess), and the real download may be larger.

        """,
    }
  })
}

test "a page's dead ends are reported in the order that it names them" with scenarios {
  rows = ["2027-02-01,History,history"]
  with_school(rows, () => {
    scenarios.write_file(
      "school/history/fleet.html",
      """
        <link href="../shared/site.css" rel="Stylesheet">
        <img src="ship.jpg">
        <a href="../shared/sheet.pdf#page=2">Worksheet</a>
        <img src="./ship.jpg?big">
        <script src="/no-such-site/app.js"></script>
        <object data="diary.pdf"></object>

        """,
    )
    scenarios.write_file("school/history/diary.pdf", "../shared/lost.pdf")
    scenarios.write_file("school/shared/sheet.pdf", "\0\0\0\0\0\0")
    expect run_command("term.csv school --allowance 50MB") == CommandResult {
      exit_code: 1,
      stdout: """
        Lessons
          2027-02-01 History: NOT READY, and fetching alone won't mend it
            history/diary.pdf (shortcut) -> shared/lost.pdf: missing
            history/fleet.html (uses) -> shared/site.css: missing
            history/fleet.html (uses) -> history/ship.jpg: missing
            history/fleet.html (uses) -> shared/sheet.pdf: starts or ends with nothing but zeros
            history/fleet.html (uses) -> /no-such-site/app.js: outside the given folders (see --also)
            history/fleet.html (uses) -> history/diary.pdf (shortcut) -> shared/lost.pdf: missing

        Still lacking after that
          1.       6 B  shared/sheet.pdf
                        for 2027-02-01 History

        Ready now: 0 of 1 lesson.

        """,
    }
  })
}

test "a page's parts are followed through other pages and stand-ins" with scenarios {
  rows = ["2027-02-01,Science,science", "2027-02-02,Art,art"]
  with_school(rows, () => {
    scenarios.write_file(
      "school/science/start.html",
      "<meta http-equiv=\"refresh\" content=\"0; url=../unit/index.html\">\n",
    )
    scenarios.write_file(
      "school/unit/index.html",
      """
        <h1>The reef</h1>
        <iframe src="film/player.html"></iframe>

        """,
    )
    scenarios.write_file(
      "school/unit/film/player.html",
      """
        <iframe src="../index.html"></iframe>
        <video src="reef.mp4"></video>

        """,
    )
    scenarios.write_file(
      "school/unit/film/reef.mp4",
      """
        version https://git-lfs.github.com/spec/v1
        oid sha256:aaaaaaaaaaaaaaaaaaaaaaaaaaaaaaaaaaaaaaaaaaaaaaaaaaaaaaaaaaaaaaaa
        size 30000000

        """,
    )
    scenarios.write_file(
      "school/art/page.html",
      """
        <p>Paint this.
        <img src="../unit/coral.jpg">

        """,
    )
    scenarios.write_file("school/unit/coral.jpg.part", "JFIF")
    expect run_command("term.csv school --allowance 25MB") == CommandResult {
      exit_code: 1,
      stdout: """
        Lessons
          2027-02-01 Science: NOT READY, and 5.0 MB over the allowance
            science/start.html (shortcut) -> unit/index.html: here
            unit/film/player.html (uses) -> unit/film/reef.mp4 (pointer) -> sha256:aaaaaaaaaaaaaaaaaaaaaaaaaaaaaaaaaaaaaaaaaaaaaaaaaaaaaaaaaaaaaaaa: not in the given folders
          2027-02-02 Art: NOT READY until fetched
            art/page.html (uses) -> unit/coral.jpg.part: an unfinished download

        Fetch, most urgent first
          1.  ~10.0 MB  unit/coral.jpg.part
                        for 2027-02-02 Art

        Still lacking after that
          2.   30.0 MB  sha256:aaaaaaaaaaaaaaaaaaaaaaaaaaaaaaaaaaaaaaaaaaaaaaaaaaaaaaaaaaaaaaaa
                        for 2027-02-01 Science
                        wanted by unit/film/reef.mp4

        Ready now: 0 of 2 lessons.
        Fetching takes 10.0 MB of the 25.0 MB allowance, and completes 1 more.
        Survey again afterwards, since a fetched file may be a stand-in itself.
        A size with ~ is a guess (see --guess), and the real download may be larger.

        """,
    }
  })
}

test "a placeholder that's named as a page isn't looked inside" with scenarios {
  rows = ["2027-02-01,Maths,maths", "2027-02-02,Science,science"]
  with_school(rows, () => {
    scenarios.write_file(
      "school/maths/fractions.html.part",
      """
        <h1>Fractions</h1>
        <img src="pie.png">

        """,
    )
    scenarios.write_file(
      "school/science/index.html",
      """
        <h1>The reef</h1>
        <video src="reef.mp4"></video>
        <iframe src="../shared/quiz.html"></iframe>

        """,
    )
    scenarios.write_file("school/science/reef.mp4", "a whole film\n")
    scenarios.write_file("school/shared/quiz.html", "\0\0\0\0\0\0\0\0\0")
    expect run_command("term.csv school --allowance 50MB") == CommandResult {
      exit_code: 1,
      stdout: """
        Lessons
          2027-02-01 Maths: NOT READY until fetched
            maths/fractions.html.part: an unfinished download
          2027-02-02 Science: NOT READY until fetched
            science/index.html (uses) -> shared/quiz.html: starts or ends with nothing but zeros

        Fetch, most urgent first
          1.  ~10.0 MB  maths/fractions.html.part
                        for 2027-02-01 Maths
          2.       9 B  shared/quiz.html
                        for 2027-02-02 Science

        Ready now: 0 of 2 lessons.
        Fetching takes 10.0 MB of the 50.0 MB allowance, and completes 2 more.
        Survey again afterwards, since a fetched file may be a stand-in itself.
        A size with ~ is a guess (see --guess), and the real download may be larger.

        """,
    }
  })
}

test "only one of a video's sources is a part" with scenarios {
  rows = ["2027-02-01,Tides,tides.html", "2027-02-02,Reef,reef.html", "2027-02-03,Song,song.html"]
  with_school(rows, () => {
    scenarios.write_file(
      "school/tides.html",
      """
        <video>
        <source src="media/tides.webm">
        <source src="media/tides.mkv">
        <source src="media/tides.mp4">
        </video>

        """,
    )
    scenarios.write_file("school/media/tides.mkv", "\0\0\0\0")
    scenarios.write_file("school/media/tides.mp4", "a whole film\n")
    scenarios.write_file(
      "school/reef.html",
      """
        <video src="media/reef.webm">
        <source src="media/reef.mp4">
        <source src="https://video.example/reef.mp4">
        <track src="media/reef.vtt">
        </video>
        <audio src="media/tides.mp4"></audio>

        """,
    )
    scenarios.write_file("school/media/reef.mp4", "\0\0\0\0\0\0\0")
    scenarios.write_file("school/media/reef.vtt", "WEBVTT\n")
    scenarios.write_file(
      "school/song.html",
      """
        <audio>
        <source src="media/song.ogg">
        <source src="media/song.mp3">
        </audio>

        """,
    )
    expect run_command("term.csv school --allowance 50MB") == CommandResult {
      exit_code: 1,
      stdout: """
        Lessons
          2027-02-01 Tides: ready
          2027-02-02 Reef: NOT READY until fetched
            reef.html (uses) -> media/reef.mp4: starts or ends with nothing but zeros
          2027-02-03 Song: NOT READY, and fetching alone won't mend it
            song.html (uses) -> media/song.ogg: missing

        Fetch, most urgent first
          1.       7 B  media/reef.mp4
                        for 2027-02-02 Reef

        Ready now: 1 of 3 lessons.
        Fetching takes 7 B of the 50.0 MB allowance, and completes 1 more.
        Survey again afterwards, since a fetched file may be a stand-in itself.

        """,
    }
  })
}

test "a source that isn't chosen is never named" with scenarios {
  with_school(["2027-02-01,Art,art.html", "2027-02-02,Music,music"], () => {
    scenarios.write_file(
      "school/art.html",
      "<video src=spare.txt><source src=spare.mp4><source src=film.mp4></video>",
    )
    scenarios.write_file("school/film.mp4", "a whole film")
    scenarios.write_file("school/spare.txt", "https://school.example/song")
    scenarios.write_file("school/music/song.txt", "https://school.example/song")
    scenarios.write_file("school/music/reef.mp4", "\0\0")
    file_details.make_hard_link("school/music/reef.mp4", "school/spare.mp4")
    stdout = run_command("term.csv school --allowance 1GB").stdout
    expect stdout.contains("Art: ready") and stdout.contains("wanted by music/song.txt")
    expect stdout.contains("2 B  music/reef.mp4") and not stdout.contains("spare")
  })
}

test "a chosen source's line comes where the page names it" with scenarios {
  with_school(["2027-02-01,Art,art.html"], () => {
    scenarios.write_file("school/art.html", "<video src=a><track src=b><source src=c.mp4></video>")
    scenarios.write_file("school/c.mp4", "")
    expect run_command("term.csv school --allowance 1GB").stdout.contains("""
      won't mend it
          art.html (uses) -> b: missing
          art.html (uses) -> c.mp4: empty, which no such file should be

      Still
      """)
  })
}

test "--ignore leaves out the files whose names match" with scenarios {
  rows = ["2027-02-01,Maths,maths", "2027-02-02,Art,art"]
  with_school(rows, () => {
    scenarios.write_file("school/maths/notes.txt", "Halves and quarters.\n")
    scenarios.write_file("school/maths/.#notes.txt", "./pupil@laptop.1234")
    scenarios.write_file("school/maths/fractions.mp4", "\0\0\0\0\0\0\0\0")
    scenarios.write_file("school/art/brief.txt", "Paint the reef.\n")
    scenarios.write_file("school/art/old/SCRATCH.TMP", "\0\0\0\0\0")
    scenarios.write_file("school/art/old/sketch.txt", "A fish.\n")
    scenarios.write_file("school/art/.tmp", "\0\0\0")
    options = "--ignore '.#*' --ignore '*.tmp'"
    expect run_command("term.csv school --allowance 50MB {options}") == CommandResult {
      exit_code: 1,
      stdout: """
        Lessons
          2027-02-01 Maths: NOT READY until fetched
            maths/fractions.mp4: starts or ends with nothing but zeros
          2027-02-02 Art: ready

        Fetch, most urgent first
          1.       8 B  maths/fractions.mp4
                        for 2027-02-01 Maths

        Ready now: 1 of 2 lessons.
        Fetching takes 8 B of the 50.0 MB allowance, and completes 1 more.
        Survey again afterwards, since a fetched file may be a stand-in itself.
        Names left out: .#*, *.tmp

        """,
    }
  })
}

test "a folder that's left out brings in nothing, unless the timetable gives it" with scenarios {
  rows = [
    "2027-02-01,English,english", "2027-02-02,Poems,poems/drafts", "2027-02-03,Spelling,words.bak",
  ]
  with_school(rows, () => {
    scenarios.write_file("school/english/story.txt", "Once upon a time.\n")
    scenarios.write_file("school/english/drafts/first.pdf", "\0\0\0\0\0\0\0\0\0")
    scenarios.write_file("school/poems/drafts/ode.pdf", "\0\0\0\0\0\0")
    scenarios.write_file("school/poems/drafts/ode.bak", "\0\0\0\0\0\0\0")
    scenarios.write_file("school/words.bak", "\0\0\0\0")
    options = "--ignore drafts --ignore '*.bak'"
    expect run_command("term.csv school --allowance 50MB {options}") == CommandResult {
      exit_code: 1,
      stdout: """
        Lessons
          2027-02-01 English: ready
          2027-02-02 Poems: NOT READY until fetched
            poems/drafts/ode.pdf: starts or ends with nothing but zeros
          2027-02-03 Spelling: NOT READY until fetched
            words.bak: starts or ends with nothing but zeros

        Fetch, most urgent first
          1.       6 B  poems/drafts/ode.pdf
                        for 2027-02-02 Poems
          2.       4 B  words.bak
                        for 2027-02-03 Spelling

        Ready now: 1 of 3 lessons.
        Fetching takes 10 B of the 50.0 MB allowance, and completes 2 more.
        Survey again afterwards, since a fetched file may be a stand-in itself.
        Names left out: drafts, *.bak

        """,
    }
  })
}

test "only a star is special in a pattern" with scenarios {
  rows = ["2027-02-01,Science,science"]
  with_school(rows, () => {
    scenarios.write_file("school/science/reef.mp4", "\0\0\0\0\0\0\0\0")
    scenarios.write_file("school/science/reef.mp3.mp3", "\0\0\0\0\0")
    scenarios.write_file("school/science/rf.mp3", "\0\0\0\0")
    options = "--ignore reef --ignore 'ree?.mp4' --ignore '[r]eef.mp4' --ignore 'r*f*.mp3'"
    expect run_command("term.csv school --allowance 50MB {options}") == CommandResult {
      exit_code: 1,
      stdout: """
        Lessons
          2027-02-01 Science: NOT READY until fetched
            science/reef.mp4: starts or ends with nothing but zeros

        Fetch, most urgent first
          1.       8 B  science/reef.mp4
                        for 2027-02-01 Science

        Ready now: 0 of 1 lesson.
        Fetching takes 8 B of the 50.0 MB allowance, and completes 1 more.
        Survey again afterwards, since a fetched file may be a stand-in itself.
        Names left out: reef, ree?.mp4, [r]eef.mp4, r*f*.mp3

        """,
    }
  })
}

test "a pattern that's empty or has a slash is refused" with scenarios {
  with_school(["2027-02-01,Art,art"], () => {
    scenarios.write_file("school/art/brief.txt", "Paint the reef.\n")
    pattern = each("art/*.gif", "", "/", "drafts/")
    outcome = run_command("term.csv school --allowance 50MB --ignore '*.tmp' --ignore '{pattern}'")
    expect outcome.exit_code == 2 and outcome.stdout == "" and outcome.stderr.contains("--ignore")
  })
}

test "the last line has each pattern as given, on one line" with scenarios {
  with_maths_and_art(() => {
    options = "--ignore Z --ignore '-old*' --ignore Z --ignore ' ' --ignore 'a\nb'"
    expect run_command("term.csv school --allowance 0 {options}").stdout
      .ends_with("lessons.\nNames left out: Z, -old*, Z,  , a\u{fffd}b\n")
  })
}

test "a lesson isn't ready if all that it holds is left out" with scenarios {
  with_school(["2027-02-01,Maths,maths"], () => {
    scenarios.write_file("school/maths/sums.txt", "1 + 1")
    expect run_command("term.csv school --allowance 1GB --ignore '*'") == CommandResult {
      exit_code: 1,
      stdout: """
        Lessons
          2027-02-01 Maths: NOT READY, and fetching alone won't mend it
            maths: a folder with no files

        Ready now: 0 of 1 lesson.
        Names left out: *

        """,
    }
  })
}

test "a part is left out by its last name, whether or not it exists" with scenarios {
  rows = ["2027-02-01,History,history", "2027-02-02,Music,music"]
  with_school(rows, () => {
    scenarios.write_file(
      "school/history/fleet.html",
      """
        <h1>The fleet</h1>
        <img src="../shared/school%20logo.png?v=2">
        <img src="/no-such-site/Spacer.GIF">
        <img src="map.svg">

        """,
    )
    scenarios.write_file("school/history/map.svg", "<svg></svg>\n")
    scenarios.write_file(
      "school/music/week1.m3u",
      """
        #EXTM3U
        ..\\shared\\cover.gif
        round.mp3

        """,
    )
    scenarios.write_file("school/music/round.mp3", "a whole round\n")
    scenarios.write_file("school/shared/cover.gif", "\0\0\0\0")
    options = "--ignore 'school logo.png' --ignore '*.gif'"
    expect run_command("term.csv school --allowance 50MB {options}") == CommandResult {
      stdout: """
        Lessons
          2027-02-01 History: ready
          2027-02-02 Music: ready

        Ready now: 2 of 2 lessons.
        Names left out: school logo.png, *.gif

        """,
    }
  })
}

test "an online part is left out by its host alone" with scenarios {
  rows = ["2027-02-01,Science,science"]
  with_school(rows, () => {
    scenarios.write_file(
      "school/science/reef.html",
      """
        <h1>The reef</h1>
        <img src="//WWW.tracker.example/tr?id=1">
        <iframe src="https://tags.tracker.example:8443/ns.html"></iframe>
        <video src="https://video.example/reef.mp4"></video>

        """,
    )
    options = "--ignore '*.tracker.example' --ignore '*.mp4'"
    expect run_command("term.csv school --allowance 15MB {options}") == CommandResult {
      exit_code: 1,
      stdout: """
        Lessons
          2027-02-01 Science: NOT READY until fetched
            science/reef.html (uses) -> https://video.example/reef.mp4: only online

        Fetch, most urgent first
          1.  ~10.0 MB  https://video.example/reef.mp4
                        for 2027-02-01 Science
                        wanted by science/reef.html

        Ready now: 0 of 1 lesson.
        Fetching takes 10.0 MB of the 15.0 MB allowance, and completes 1 more.
        Survey again afterwards, since a fetched file may be a stand-in itself.
        A size with ~ is a guess (see --guess), and the real download may be larger.
        Names left out: *.tracker.example, *.mp4

        """,
    }
  })
}

test "a video's source is chosen from those that remain" with scenarios {
  rows = ["2027-02-01,Tides,tides.html"]
  with_school(rows, () => {
    scenarios.write_file(
      "school/tides.html",
      """
        <video>
        <source src="media/tides.webm">
        <source src="media/tides.mp4">
        </video>

        """,
    )
    scenarios.write_file("school/media/tides.webm", "\0\0\0\0\0\0\0\0\0")
    scenarios.write_file("school/media/tides.mp4", "\0\0\0\0\0\0")
    options = "--ignore '*.webm'"
    expect run_command("term.csv school --allowance 50MB {options}") == CommandResult {
      exit_code: 1,
      stdout: """
        Lessons
          2027-02-01 Tides: NOT READY until fetched
            tides.html (uses) -> media/tides.mp4: starts or ends with nothing but zeros

        Fetch, most urgent first
          1.       6 B  media/tides.mp4
                        for 2027-02-01 Tides

        Ready now: 0 of 1 lesson.
        Fetching takes 6 B of the 50.0 MB allowance, and completes 1 more.
        Survey again afterwards, since a fetched file may be a stand-in itself.
        Names left out: *.webm

        """,
    }
  })
}
