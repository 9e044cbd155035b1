// The parts that a page uses, and the choice among a video's sources.
import file_details
import server/scenarios { CommandResult, run_command }
import ../main { with_school }

test "a page's video is fetched once for the lessons that use it" with scenarios {
  rows = ["2027-02-01,Science,science", "2027-02-02,Art,art/page.HTM", "2027-02-03,History,history"]
  with_school(rows, () => {
    scenarios.write_file(
      "school/science/index.html",
      """
        <!doctype html>
        <h1>The reef</h1>
        <video src="../shared/coral reef.mp4" controls></video>
        <img src="fish.svg">

        """,
    )
    scenarios.write_file("school/science/fish.svg", "<svg></svg>\n")
    scenarios.write_file("school/shared/coral reef.mp4", "\0\0\0\0\0\0\0\0")
    scenarios.write_file("school/shared/unused.mp4", "\0\0\0\0\0\0\0\0\0")
    scenarios.write_file("school/shared/map.svg", "<svg></svg>\n")
    scenarios.write_file(
      "school/art/page.HTM",
      """
        <P>Paint this.
        <EMBED SRC='../shared/coral%20reef.mp4?start=3#t=5'>

        """,
    )
    scenarios.write_file(
      "school/history/fleet.html",
      """
        <p>The route:
        <img src=../shared/map.svg>

        """,
    )
    expect run_command("term.csv school --allowance 50MB") == CommandResult {
      exit_code: 1,
      stdout: """
        Lessons
          2027-02-01 Science: NOT READY until fetched
            science/index.html (uses) -> shared/coral reef.mp4: starts or ends with nothing but zeros
          2027-02-02 Art: NOT READY until fetched
            art/page.HTM (uses) -> shared/coral reef.mp4: starts or ends with nothing but zeros
          2027-02-03 History: ready

        Fetch, most urgent first
          1.       8 B  shared/coral reef.mp4
                        for 2027-02-01 Science, and 1 other lesson

        Ready now: 1 of 3 lessons.
        Fetching takes 8 B of the 50.0 MB allowance, and completes 2 more.
        Survey again afterwards, since a fetched file may be a stand-in itself.

        """,
    }
  })
}

test "a page's frame is a download, and its trackers and further reading aren't" with scenarios {
  rows = ["2027-02-01,Maths,maths", "2027-02-02,Quiz,quiz", "2027-02-03,English,english"]
  with_school(rows, () => {
    scenarios.write_file(
      "school/maths/lesson.html",
      """
        <h1>Fractions</h1>
        <iframe src="//Video.example/embed?id=7&amp;hd=1#t=5"></iframe>

        """,
    )
    scenarios.write_file(
      "school/quiz/film.url",
      """
        [InternetShortcut]
        URL=https://video.example/embed?id=7&hd=1

        """,
    )
    scenarios.write_file(
      "school/english/poem.html",
      """
        <link rel="stylesheet" href="https://fonts.example/lato.css">
        <link rel="icon" href="icon.png">
        <script src="//tracker.example/t.js"></script>
        <script>document.write('<img src="a.png">')</script>
        <!-- <img src="b.png"> -->
        <img src="data:image/gif;base64,R0lGOD=="><img src=""><img src="#top">
        <iframe src="about:blank"></iframe>
        <a href="../home.html">Home</a> <a href="https://poems.example/more.pdf">More</a>

        """,
    )
    scenarios.write_file(
      "school/english/markup.txt",
      """
        How to show a picture:
        <img src="c.png">

        """,
    )
    expect run_command("term.csv school --allowance 50MB") == CommandResult {
      exit_code: 1,
      stdout: """
        Lessons
          2027-02-01 Maths: NOT READY until fetched
            maths/lesson.html (uses) -> https://video.example/embed?id=7&hd=1: only online
          2027-02-02 Quiz: NOT READY until fetched
            quiz/film.url (shortcut) -> https://video.example/embed?id=7&hd=1: only online
          2027-02-03 English: ready

        Fetch, most urgent first
          1.  ~10.0 MB  https://video.example/embed?id=7&hd=1
                        for 2027-02-01 Maths, and 1 other lesson
                        wanted by maths/lesson.html

        Ready now: 1 of 3 lessons.
        Fetching takes 10.0 MB of the 50.0 MB allowance, and completes 2 more.
        Survey again afterwards, since a fetched file may be a stand-in itself.
        A size with ~ is a guess (see --guess), and the real download may be larger.

        """,
    }
  })
}

test "a page's dead ends are reported in the order that it names them" with scenarios {
  rows = ["2027-02-01,History,history"]
  with_school(rows, () => {
    scenarios.write_file(
      "school/history/fleet.html",
      """
        <link href="../shared/site.css" rel="Stylesheet">
        <img src="ship.jpg">
        <a href="../shared/sheet.pdf#page=2">Worksheet</a>
        <img src="./ship.jpg?big">
        <script src="/no-such-site/app.js"></script>
        <object data="diary.pdf"></object>

        """,
    )
    scenarios.write_file("school/history/diary.pdf", "../shared/lost.pdf")
    scenarios.write_file("school/shared/sheet.pdf", "\0\0\0\0\0\0")
    expect run_command("term.csv school --allowance 50MB") == CommandResult {
      exit_code: 1,
      stdout: """
        Lessons
          2027-02-01 History: NOT READY, and fetching alone won't mend it
            history/diary.pdf (shortcut) -> shared/lost.pdf: missing
            history/fleet.html (uses) -> shared/site.css: missing
            history/fleet.html (uses) -> history/ship.jpg: missing
            history/fleet.html (uses) -> shared/sheet.pdf: starts or ends with nothing but zeros
            history/fleet.html (uses) -> /no-such-site/app.js: outside the given folders (see --also)
            history/fleet.html (uses) -> history/diary.pdf (shortcut) -> shared/lost.pdf: missing

        Still lacking after that
          1.       6 B  shared/sheet.pdf
                        for 2027-02-01 History

        Ready now: 0 of 1 lesson.

        """,
    }
  })
}

test "a page's parts are followed through other pages and stand-ins" with scenarios {
  rows = ["2027-02-01,Science,science", "2027-02-02,Art,art"]
  with_school(rows, () => {
    scenarios.write_file(
      "school/science/start.html",
      "<meta http-equiv=\"refresh\" content=\"0; url=../unit/index.html\">\n",
    )
    scenarios.write_file(
      "school/unit/index.html",
      """
        <h1>The reef</h1>
        <iframe src="film/player.html"></iframe>

        """,
    )
    scenarios.write_file(
      "school/unit/film/player.html",
      """
        <iframe src="../index.html"></iframe>
        <video src="reef.mp4"></video>

        """,
    )
    scenarios.write_file(
      "school/unit/film/reef.mp4",
      """
        version https://git-lfs.github.com/spec/v1
        oid sha256:aaaaaaaaaaaaaaaaaaaaaaaaaaaaaaaaaaaaaaaaaaaaaaaaaaaaaaaaaaaaaaaa
        size 30000000

        """,
    )
    scenarios.write_file(
      "school/art/page.html",
      """
        <p>Paint this.
        <img src="../unit/coral.jpg">

        """,
    )
    scenarios.write_file("school/unit/coral.jpg.part", "JFIF")
    expect run_command("term.csv school --allowance 25MB") == CommandResult {
      exit_code: 1,
      stdout: """
        Lessons
          2027-02-01 Science: NOT READY, and 5.0 MB over the allowance
            science/start.html (shortcut) -> unit/index.html: here
            unit/film/player.html (uses) -> unit/film/reef.mp4 (pointer) -> sha256:aaaaaaaaaaaaaaaaaaaaaaaaaaaaaaaaaaaaaaaaaaaaaaaaaaaaaaaaaaaaaaaa: not in the given folders
          2027-02-02 Art: NOT READY until fetched
            art/page.html (uses) -> unit/coral.jpg.part: an unfinished download

        Fetch, most urgent first
          1.  ~10.0 MB  unit/coral.jpg.part
                        for 2027-02-02 Art

        Still lacking after that
          2.   30.0 MB  sha256:aaaaaaaaaaaaaaaaaaaaaaaaaaaaaaaaaaaaaaaaaaaaaaaaaaaaaaaaaaaaaaaa
                        for 2027-02-01 Science
                        wanted by unit/film/reef.mp4

        Ready now: 0 of 2 lessons.
        Fetching takes 10.0 MB of the 25.0 MB allowance, and completes 1 more.
        Survey again afterwards, since a fetched file may be a stand-in itself.
        A size with ~ is a guess (see --guess), and the real download may be larger.

        """,
    }
  })
}

test "a placeholder that's named as a page isn't looked inside" with scenarios {
  rows = ["2027-02-01,Maths,maths", "2027-02-02,Science,science"]
  with_school(rows, () => {
    scenarios.write_file(
      "school/maths/fractions.html.part",
      """
        <h1>Fractions</h1>
        <img src="pie.png">

        """,
    )
    scenarios.write_file(
      "school/science/index.html",
      """
        <h1>The reef</h1>
        <video src="reef.mp4"></video>
        <iframe src="../shared/quiz.html"></iframe>

        """,
    )
    scenarios.write_file("school/science/reef.mp4", "a whole film\n")
    scenarios.write_file("school/shared/quiz.html", "\0\0\0\0\0\0\0\0\0")
    expect run_command("term.csv school --allowance 50MB") == CommandResult {
      exit_code: 1,
      stdout: """
        Lessons
          2027-02-01 Maths: NOT READY until fetched
            maths/fractions.html.part: an unfinished download
          2027-02-02 Science: NOT READY until fetched
            science/index.html (uses) -> shared/quiz.html: starts or ends with nothing but zeros

        Fetch, most urgent first
          1.  ~10.0 MB  maths/fractions.html.part
                        for 2027-02-01 Maths
          2.       9 B  shared/quiz.html
                        for 2027-02-02 Science

        Ready now: 0 of 2 lessons.
        Fetching takes 10.0 MB of the 50.0 MB allowance, and completes 2 more.
        Survey again afterwards, since a fetched file may be a stand-in itself.
        A size with ~ is a guess (see --guess), and the real download may be larger.

        """,
    }
  })
}

test "only one of a video's sources is a part" with scenarios {
  rows = ["2027-02-01,Tides,tides.html", "2027-02-02,Reef,reef.html", "2027-02-03,Song,song.html"]
  with_school(rows, () => {
    scenarios.write_file(
      "school/tides.html",
      """
        <video>
        <source src="media/tides.webm">
        <source src="media/tides.mkv">
        <source src="media/tides.mp4">
        </video>

        """,
    )
    scenarios.write_file("school/media/tides.mkv", "\0\0\0\0")
    scenarios.write_file("school/media/tides.mp4", "a whole film\n")
    scenarios.write_file(
      "school/reef.html",
      """
        <video src="media/reef.webm">
        <source src="media/reef.mp4">
        <source src="https://video.example/reef.mp4">
        <track src="media/reef.vtt">
        </video>
        <audio src="media/tides.mp4"></audio>

        """,
    )
    scenarios.write_file("school/media/reef.mp4", "\0\0\0\0\0\0\0")
    scenarios.write_file("school/media/reef.vtt", "WEBVTT\n")
    scenarios.write_file(
      "school/song.html",
      """
        <audio>
        <source src="media/song.ogg">
        <source src="media/song.mp3">
        </audio>

        """,
    )
    expect run_command("term.csv school --allowance 50MB") == CommandResult {
      exit_code: 1,
      stdout: """
        Lessons
          2027-02-01 Tides: ready
          2027-02-02 Reef: NOT READY until fetched
            reef.html (uses) -> media/reef.mp4: starts or ends with nothing but zeros
          2027-02-03 Song: NOT READY, and fetching alone won't mend it
            song.html (uses) -> media/song.ogg: missing

        Fetch, most urgent first
          1.       7 B  media/reef.mp4
                        for 2027-02-02 Reef

        Ready now: 1 of 3 lessons.
        Fetching takes 7 B of the 50.0 MB allowance, and completes 1 more.
        Survey again afterwards, since a fetched file may be a stand-in itself.

        """,
    }
  })
}

test "a source that isn't chosen is never named" with scenarios {
  with_school(["2027-02-01,Art,art.html", "2027-02-02,Music,music"], () => {
    scenarios.write_file(
      "school/art.html",
      "<video src=spare.txt><source src=spare.mp4><source src=film.mp4></video>",
    )
    scenarios.write_file("school/film.mp4", "a whole film")
    scenarios.write_file("school/spare.txt", "https://school.example/song")
    scenarios.write_file("school/music/song.txt", "https://school.example/song")
    scenarios.write_file("school/music/reef.mp4", "\0\0")
    file_details.make_hard_link("school/music/reef.mp4", "school/spare.mp4")
    stdout = run_command("term.csv school --allowance 1GB").stdout
    expect stdout.contains("Art: ready") and stdout.contains("wanted by music/song.txt")
    expect stdout.contains("2 B  music/reef.mp4") and not stdout.contains("spare")
  })
}

test "a chosen source's line comes where the page names it" with scenarios {
  with_school(["2027-02-01,Art,art.html"], () => {
    scenarios.write_file("school/art.html", "<video src=a><track src=b><source src=c.mp4></video>")
    scenarios.write_file("school/c.mp4", "")
    expect run_command("term.csv school --allowance 1GB").stdout.contains("""
      won't mend it
          art.html (uses) -> b: missing
          art.html (uses) -> c.mp4: empty, which no such file should be

      Still
      """)
  })
}
