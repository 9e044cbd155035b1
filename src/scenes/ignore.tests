// What `--ignore` leaves out, and what it spares.
import server/scenarios { CommandResult, run_command }
import ../main { with_maths_and_art, with_school }

test "--ignore leaves out the files whose names match" with scenarios {
  rows = ["2027-02-01,Maths,maths", "2027-02-02,Art,art"]
  with_school(rows, () => {
    scenarios.write_file("school/maths/notes.txt", "Halves and quarters.\n")
    scenarios.write_file("school/maths/.#notes.txt", "./pupil@laptop.1234")
    scenarios.write_file("school/maths/fractions.mp4", "\0\0\0\0\0\0\0\0")
    scenarios.write_file("school/art/brief.txt", "Paint the reef.\n")
    scenarios.write_file("school/art/old/SCRATCH.TMP", "\0\0\0\0\0")
    scenarios.write_file("school/art/old/sketch.txt", "A fish.\n")
    scenarios.write_file("school/art/.tmp", "\0\0\0")
    options = "--ignore '.#*' --ignore '*.tmp'"
    expect run_command("term.csv school --allowance 50MB {options}") == CommandResult {
      exit_code: 1,
      stdout: """
        Lessons
          2027-02-01 Maths: NOT READY until fetched
            maths/fractions.mp4: starts or ends with nothing but zeros
          2027-02-02 Art: ready

        Fetch, most urgent first
          1.       8 B  maths/fractions.mp4
                        for 2027-02-01 Maths

        Ready now: 1 of 2 lessons.
        Fetching takes 8 B of the 50.0 MB allowance, and completes 1 more.
        Survey again afterwards, since a fetched file may be a stand-in itself.
        Names left out: .#*, *.tmp

        """,
    }
  })
}

test "a folder that's left out brings in nothing, unless the timetable gives it" with scenarios {
  rows = [
    "2027-02-01,English,english", "2027-02-02,Poems,poems/drafts", "2027-02-03,Spelling,words.bak",
  ]
  with_school(rows, () => {
    scenarios.write_file("school/english/story.txt", "Once upon a time.\n")
    scenarios.write_file("school/english/drafts/first.pdf", "\0\0\0\0\0\0\0\0\0")
    scenarios.write_file("school/poems/drafts/ode.pdf", "\0\0\0\0\0\0")
    scenarios.write_file("school/poems/drafts/ode.bak", "\0\0\0\0\0\0\0")
    scenarios.write_file("school/words.bak", "\0\0\0\0")
    options = "--ignore drafts --ignore '*.bak'"
    expect run_command("term.csv school --allowance 50MB {options}") == CommandResult {
      exit_code: 1,
      stdout: """
        Lessons
          2027-02-01 English: ready
          2027-02-02 Poems: NOT READY until fetched
            poems/drafts/ode.pdf: starts or ends with nothing but zeros
          2027-02-03 Spelling: NOT READY until fetched
            words.bak: starts or ends with nothing but zeros

        Fetch, most urgent first
          1.       6 B  poems/drafts/ode.pdf
                        for 2027-02-02 Poems
          2.       4 B  words.bak
                        for 2027-02-03 Spelling

        Ready now: 1 of 3 lessons.
        Fetching takes 10 B of the 50.0 MB allowance, and completes 2 more.
        Survey again afterwards, since a fetched file may be a stand-in itself.
        Names left out: drafts, *.bak

        """,
    }
  })
}

test "only a star is special in a pattern" with scenarios {
  rows = ["2027-02-01,Science,science"]
  with_school(rows, () => {
    scenarios.write_file("school/science/reef.mp4", "\0\0\0\0\0\0\0\0")
    scenarios.write_file("school/science/reef.mp3.mp3", "\0\0\0\0\0")
    scenarios.write_file("school/science/rf.mp3", "\0\0\0\0")
    options = "--ignore reef --ignore 'ree?.mp4' --ignore '[r]eef.mp4' --ignore 'r*f*.mp3'"
    expect run_command("term.csv school --allowance 50MB {options}") == CommandResult {
      exit_code: 1,
      stdout: """
        Lessons
          2027-02-01 Science: NOT READY until fetched
            science/reef.mp4: starts or ends with nothing but zeros

        Fetch, most urgent first
          1.       8 B  science/reef.mp4
                        for 2027-02-01 Science

        Ready now: 0 of 1 lesson.
        Fetching takes 8 B of the 50.0 MB allowance, and completes 1 more.
        Survey again afterwards, since a fetched file may be a stand-in itself.
        Names left out: reef, ree?.mp4, [r]eef.mp4, r*f*.mp3

        """,
    }
  })
}

test "a pattern that's empty or has a slash is refused" with scenarios {
  with_school(["2027-02-01,Art,art"], () => {
    scenarios.write_file("school/art/brief.txt", "Paint the reef.\n")
    pattern = each("art/*.gif", "", "/", "drafts/")
    outcome = run_command("term.csv school --allowance 50MB --ignore '*.tmp' --ignore '{pattern}'")
    expect outcome.exit_code == 2 and outcome.stdout == "" and outcome.stderr.contains("--ignore")
  })
}

test "the last line has each pattern as given, on one line" with scenarios {
  with_maths_and_art(() => {
    options = "--ignore Z --ignore '-old*' --ignore Z --ignore ' ' --ignore 'a\nb'"
    expect run_command("term.csv school --allowance 0 {options}").stdout
      .ends_with("lessons.\nNames left out: Z, -old*, Z,  , a\u{fffd}b\n")
  })
}

test "a lesson isn't ready if all that it holds is left out" with scenarios {
  with_school(["2027-02-01,Maths,maths"], () => {
    scenarios.write_file("school/maths/sums.txt", "1 + 1")
    expect run_command("term.csv school --allowance 1GB --ignore '*'") == CommandResult {
      exit_code: 1,
      stdout: """
        Lessons
          2027-02-01 Maths: NOT READY, and fetching alone won't mend it
            maths: a folder with no files

        Ready now: 0 of 1 lesson.
        Names left out: *

        """,
    }
  })
}

test "a part is left out by its last name, whether or not it exists" with scenarios {
  rows = ["2027-02-01,History,history", "2027-02-02,Music,music"]
  with_school(rows, () => {
    scenarios.write_file(
      "school/history/fleet.html",
      """
        <h1>The fleet</h1>
        <img src="../shared/school%20logo.png?v=2">
        <img src="/no-such-site/Spacer.GIF">
        <img src="map.svg">

        """,
    )
    scenarios.write_file("school/history/map.svg", "<svg></svg>\n")
    scenarios.write_file(
      "school/music/week1.m3u",
      """
        #EXTM3U
        ..\\shared\\cover.gif
        round.mp3

        """,
    )
    scenarios.write_file("school/music/round.mp3", "a whole round\n")
    scenarios.write_file("school/shared/cover.gif", "\0\0\0\0")
    options = "--ignore 'school logo.png' --ignore '*.gif'"
    expect run_command("term.csv school --allowance 50MB {options}") == CommandResult {
      stdout: """
        Lessons
          2027-02-01 History: ready
          2027-02-02 Music: ready

        Ready now: 2 of 2 lessons.
        Names left out: school logo.png, *.gif

        """,
    }
  })
}

test "an online part is left out by its host alone" with scenarios {
  rows = ["2027-02-01,Science,science"]
  with_school(rows, () => {
    scenarios.write_file(
      "school/science/reef.html",
      """
        <h1>The reef</h1>
        <img src="//WWW.tracker.example/tr?id=1">
        <iframe src="https://tags.tracker.example:8443/ns.html"></iframe>
        <video src="https://video.example/reef.mp4"></video>

        """,
    )
    options = "--ignore '*.tracker.example' --ignore '*.mp4'"
    expect run_command("term.csv school --allowance 15MB {options}") == CommandResult {
      exit_code: 1,
      stdout: """
        Lessons
          2027-02-01 Science: NOT READY until fetched
            science/reef.html (uses) -> https://video.example/reef.mp4: only online

        Fetch, most urgent first
          1.  ~10.0 MB  https://video.example/reef.mp4
                        for 2027-02-01 Science
                        wanted by science/reef.html

        Ready now: 0 of 1 lesson.
        Fetching takes 10.0 MB of the 15.0 MB allowance, and completes 1 more.
        Survey again afterwards, since a fetched file may be a stand-in itself.
        A size with ~ is a guess (see --guess), and the real download may be larger.
        Names left out: *.tracker.example, *.mp4

        """,
    }
  })
}

test "a video's source is chosen from those that remain" with scenarios {
  rows = ["2027-02-01,Tides,tides.html"]
  with_school(rows, () => {
    scenarios.write_file(
      "school/tides.html",
      """
        <video>
        <source src="media/tides.webm">
        <source src="media/tides.mp4">
        </video>

        """,
    )
    scenarios.write_file("school/media/tides.webm", "\0\0\0\0\0\0\0\0\0")
    scenarios.write_file("school/media/tides.mp4", "\0\0\0\0\0\0")
    options = "--ignore '*.webm'"
    expect run_command("term.csv school --allowance 50MB {options}") == CommandResult {
      exit_code: 1,
      stdout: """
        Lessons
          2027-02-01 Tides: NOT READY until fetched
            tides.html (uses) -> media/tides.mp4: starts or ends with nothing but zeros

        Fetch, most urgent first
          1.       6 B  media/tides.mp4
                        for 2027-02-01 Tides

        Ready now: 0 of 1 lesson.
        Fetching takes 6 B of the 50.0 MB allowance, and completes 1 more.
        Survey again afterwards, since a fetched file may be a stand-in itself.
        Names left out: *.webm

        """,
    }
  })
}
