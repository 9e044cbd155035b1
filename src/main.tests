// These tests run the real main on a simulated machine. This file has the command line and the exit
// codes, and scenes/ has a file for each other subject. The machine's disk has no hollow files, so
// those are in test/.
import server/scenarios { CommandResult, run_command, start_command }
import ./laptop { list_mount, mounts_path, one_local_disk, put_link }

const term = """
  date,time,lesson,path
  2027-02-02,09:00,Art,art
  2027-02-01,09:00,Maths,maths
  """

// Runs `scene` on a laptop with an empty folder, school, and this timetable in term.csv.
pub fn with_timetable(contents: Str, scene: fn()) {
  files = [(mounts_path, one_local_disk), ("term.csv", contents)]
  scenarios.run(main, autostart: false, files: files.map(x => (x.0, x.1.bytes)), () => {
    io.make_folders("/here/school")
    scene()
  })
}

// The timetable has these rows of date, lesson and path.
pub fn with_school(rows: [Str], scene: fn()) {
  with_timetable("date,lesson,path\n{rows.join("\n")}\n", scene)
}

// Maths is ready, and Art, which comes a day later, has no folder yet.
pub fn with_maths_and_art(scene: fn()) {
  with_timetable(term, () => {
    scenarios.write_file("school/maths/sums.txt", "1 + 1")
    scene()
  })
}

// Makes the folder `path` a disk of its own, of the given kind.
pub fn mount(path: Str, kind: Str) {
  scenarios.main_host().edit_disk(disk => disk.mount(path))
  list_mount(path, kind)
}

fn refusal(message: Str) -> CommandResult {
  CommandResult { exit_code: 2, stderr: "really-here: {message}\n" }
}

test "the exit code says whether every lesson is ready" with scenarios {
  with_maths_and_art(() => {
    expect run_command("term.csv school --allowance 1GB").exit_code == 1
    scenarios.write_file("school/art/colours.txt", "red")
    expect run_command("term.csv school --allowance 0") == CommandResult {
      stdout: """
        Lessons
          2027-02-01 09:00 Maths: ready
          2027-02-02 09:00 Art: ready

        Ready now: 2 of 2 lessons.

        """,
    }
  })
}

test "a timetable on a network disk is refused" with scenarios {
  with_maths_and_art(() => {
    scenarios.write_file("drive/term.csv", term)
    mount("drive", "fuse.rclone")
    expect run_command("drive/term.csv school --allowance 0")
      == refusal("drive/term.csv: it may be a placeholder, so fetch it first")
  })
}

test "every --also folder counts, and no other" with scenarios {
  with_maths_and_art(() => {
    for disk in ["usb", "card"] {
      scenarios.write_file("{disk}/notes", "real")
      put_link("school/art/{disk}", "../../{disk}/notes")
    }

    expect run_command("term.csv school --allowance 0 --also {each("usb", "card")}").exit_code == 1
    expect run_command("term.csv school --allowance 0 --also usb --also card").exit_code == 0
  })
}

test "a link may reach an --also folder by the name that the user gave it" with scenarios {
  with_maths_and_art(() => {
    scenarios.write_file("media/usb/notes", "real")
    put_link("/here/stick", "media/usb")
    put_link("school/art/notes", "../../stick/notes")
    expect run_command("term.csv school --allowance 0 --also /here/stick").exit_code == 0
  })
}

test "a timetable that can't be used is refused before any verdict" with scenarios {
  with_maths_and_art(() => {
    scenarios.write_file("empty.csv", "date,lesson,path\n")
    scenarios.write_file("term.csv.part", term)
    expect run_command("empty.csv school --allowance 0")
      == refusal("empty.csv: it lists no lessons")
    expect run_command("term.csv.part school --allowance 0")
      == refusal("term.csv.part: it may be a placeholder, so fetch it first")
  })
}

test "--from leaves out the lessons that are over" with scenarios {
  with_maths_and_art(() => {
    stdout = run_command("term.csv school --allowance 0 --from 2027-02-02").stdout
    expect stdout.contains("Art") and not stdout.contains("Maths")
    expect run_command("term.csv school --allowance 0 --from 2027-02-03")
      == refusal("term.csv: no lesson is on or after 2027-02-03")
  })
}

test "a survey that can't start says why" with scenarios {
  with_maths_and_art(() => {
    expect run_command("x.csv school --allowance 0") == refusal("x.csv: no such file or folder")
    expect run_command("term.csv x --allowance 0") == refusal("x: no such file or folder")
    expect run_command("term.csv school --also x --allowance 0")
      == refusal("x: no such file or folder")
    scenarios.write_file("bad.csv", "date\nsoon")
    expect run_command("bad.csv school --allowance 0").exit_code == 2
    expect run_command("term.csv school --allowance lots").exit_code == 2
    expect run_command("term.csv school").exit_code == 2
  })
}

test "a reader that goes away ends the tool with 141" with scenarios {
  with_maths_and_art(() => {
    process = start_command("term.csv school --allowance 0")
    process.close_output()
    expect process.wait_for_exit(1m) == 141
  })
}

test "--ignore leaves out the files whose names match" with scenarios {
  rows = ["2027-02-01,Maths,maths", "2027-02-02,Art,art"]
  with_school(rows, () => {
    scenarios.write_file("school/maths/notes.txt", "Halves and quarters.\n")
    scenarios.write_file("school/maths/.#notes.txt", "./pupil@laptop.1234")
    scenarios.write_file("school/maths/fractions.mp4", "\0\0\0\0\0\0\0\0")
    scenarios.write_file("school/art/brief.txt", "Paint the reef.\n")
    scenarios.write_file("school/art/old/SCRATCH.TMP", "\0\0\0\0\0")
    scenarios.write_file("school/art/old/sketch.txt", "A fish.\n")
    scenarios.write_file("school/art/.tmp", "\0\0\0")
    options = "--ignore '.#*' --ignore '*.tmp'"
    expect run_command("term.csv school --allowance 50MB {options}") == CommandResult {
      exit_code: 1,
      stdout: """
        Lessons
          2027-02-01 Maths: NOT READY until fetched
            maths/fractions.mp4: starts or ends with nothing but zeros
          2027-02-02 Art: ready

        Fetch, most urgent first
          1.       8 B  maths/fractions.mp4
                        for 2027-02-01 Maths

        Ready now: 1 of 2 lessons.
        Fetching takes 8 B of the 50.0 MB allowance, and completes 1 more.
        Survey again afterwards, since a fetched file may be a stand-in itself.
        Names left out: .#*, *.tmp

        """,
    }
  })
}

test "a folder that's left out brings in nothing, unless the timetable gives it" with scenarios {
  rows = [
    "2027-02-01,English,english", "2027-02-02,Poems,poems/drafts", "2027-02-03,Spelling,words.bak",
  ]
  with_school(rows, () => {
    scenarios.write_file("school/english/story.txt", "Once upon a time.\n")
    scenarios.write_file("school/english/drafts/first.pdf", "\0\0\0\0\0\0\0\0\0")
    scenarios.write_file("school/poems/drafts/ode.pdf", "\0\0\0\0\0\0")
    scenarios.write_file("school/poems/drafts/ode.bak", "\0\0\0\0\0\0\0")
    scenarios.write_file("school/words.bak", "\0\0\0\0")
    options = "--ignore drafts --ignore '*.bak'"
    expect run_command("term.csv school --allowance 50MB {options}") == CommandResult {
      exit_code: 1,
      stdout: """
        Lessons
          2027-02-01 English: ready
          2027-02-02 Poems: NOT READY until fetched
            poems/drafts/ode.pdf: starts or ends with nothing but zeros
          2027-02-03 Spelling: NOT READY until fetched
            words.bak: starts or ends with nothing but zeros

        Fetch, most urgent first
          1.       6 B  poems/drafts/ode.pdf
                        for 2027-02-02 Poems
          2.       4 B  words.bak
                        for 2027-02-03 Spelling

        Ready now: 1 of 3 lessons.
        Fetching takes 10 B of the 50.0 MB allowance, and completes 2 more.
        Survey again afterwards, since a fetched file may be a stand-in itself.
        Names left out: drafts, *.bak

        """,
    }
  })
}

test "only a star is special in a pattern" with scenarios {
  rows = ["2027-02-01,Science,science"]
  with_school(rows, () => {
    scenarios.write_file("school/science/reef.mp4", "\0\0\0\0\0\0\0\0")
    scenarios.write_file("school/science/reef.mp3.mp3", "\0\0\0\0\0")
    scenarios.write_file("school/science/rf.mp3", "\0\0\0\0")
    options = "--ignore reef --ignore 'ree?.mp4' --ignore '[r]eef.mp4' --ignore 'r*f*.mp3'"
    expect run_command("term.csv school --allowance 50MB {options}") == CommandResult {
      exit_code: 1,
      stdout: """
        Lessons
          2027-02-01 Science: NOT READY until fetched
            science/reef.mp4: starts or ends with nothing but zeros

        Fetch, most urgent first
          1.       8 B  science/reef.mp4
                        for 2027-02-01 Science

        Ready now: 0 of 1 lesson.
        Fetching takes 8 B of the 50.0 MB allowance, and completes 1 more.
        Survey again afterwards, since a fetched file may be a stand-in itself.
        Names left out: reef, ree?.mp4, [r]eef.mp4, r*f*.mp3

        """,
    }
  })
}

test "a pattern that's empty or has a slash is refused" with scenarios {
  with_school(["2027-02-01,Art,art"], () => {
    scenarios.write_file("school/art/brief.txt", "Paint the reef.\n")
    pattern = each("art/*.gif", "", "/", "drafts/")
    outcome = run_command("term.csv school --allowance 50MB --ignore '*.tmp' --ignore '{pattern}'")
    expect outcome.exit_code == 2 and outcome.stdout == "" and outcome.stderr.contains("--ignore")
  })
}

test "the last line has each pattern as given, on one line" with scenarios {
  with_maths_and_art(() => {
    options = "--ignore Z --ignore '-old*' --ignore Z --ignore ' ' --ignore 'a\nb'"
    expect run_command("term.csv school --allowance 0 {options}").stdout
      .ends_with("lessons.\nNames left out: Z, -old*, Z,  , a\u{fffd}b\n")
  })
}

test "a lesson isn't ready if all that it holds is left out" with scenarios {
  with_school(["2027-02-01,Maths,maths"], () => {
    scenarios.write_file("school/maths/sums.txt", "1 + 1")
    expect run_command("term.csv school --allowance 1GB --ignore '*'") == CommandResult {
      exit_code: 1,
      stdout: """
        Lessons
          2027-02-01 Maths: NOT READY, and fetching alone won't mend it
            maths: a folder with no files

        Ready now: 0 of 1 lesson.
        Names left out: *

        """,
    }
  })
}

test "a part is left out by its last name, whether or not it exists" with scenarios {
  rows = ["2027-02-01,History,history", "2027-02-02,Music,music"]
  with_school(rows, () => {
    scenarios.write_file(
      "school/history/fleet.html",
      """
        <h1>The fleet</h1>
        <img src="../shared/school%20logo.png?v=2">
        <img src="/no-such-site/Spacer.GIF">
        <img src="map.svg">

        """,
    )
    scenarios.write_file("school/history/map.svg", "<svg></svg>\n")
    scenarios.write_file(
      "school/music/week1.m3u",
      """
        #EXTM3U
        ..\\shared\\cover.gif
        round.mp3

        """,
    )
    scenarios.write_file("school/music/round.mp3", "a whole round\n")
    scenarios.write_file("school/shared/cover.gif", "\0\0\0\0")
    options = "--ignore 'school logo.png' --ignore '*.gif'"
    expect run_command("term.csv school --allowance 50MB {options}") == CommandResult {
      stdout: """
        Lessons
          2027-02-01 History: ready
          2027-02-02 Music: ready

        Ready now: 2 of 2 lessons.
        Names left out: school logo.png, *.gif

        """,
    }
  })
}

test "an online part is left out by its host alone" with scenarios {
  rows = ["2027-02-01,Science,science"]
  with_school(rows, () => {
    scenarios.write_file(
      "school/science/reef.html",
      """
        <h1>The reef</h1>
        <img src="//WWW.tracker.example/tr?id=1">
        <iframe src="https://tags.tracker.example:8443/ns.html"></iframe>
        <video src="https://video.example/reef.mp4"></video>

        """,
    )
    options = "--ignore '*.tracker.example' --ignore '*.mp4'"
    expect run_command("term.csv school --allowance 15MB {options}") == CommandResult {
      exit_code: 1,
      stdout: """
        Lessons
          2027-02-01 Science: NOT READY until fetched
            science/reef.html (uses) -> https://video.example/reef.mp4: only online

        Fetch, most urgent first
          1.  ~10.0 MB  https://video.example/reef.mp4
                        for 2027-02-01 Science
                        wanted by science/reef.html

        Ready now: 0 of 1 lesson.
        Fetching takes 10.0 MB of the 15.0 MB allowance, and completes 1 more.
        Survey again afterwards, since a fetched file may be a stand-in itself.
        A size with ~ is a guess (see --guess), and the real download may be larger.
        Names left out: *.tracker.example, *.mp4

        """,
    }
  })
}

test "a video's source is chosen from those that remain" with scenarios {
  rows = ["2027-02-01,Tides,tides.html"]
  with_school(rows, () => {
    scenarios.write_file(
      "school/tides.html",
      """
        <video>
        <source src="media/tides.webm">
        <source src="media/tides.mp4">
        </video>

        """,
    )
    scenarios.write_file("school/media/tides.webm", "\0\0\0\0\0\0\0\0\0")
    scenarios.write_file("school/media/tides.mp4", "\0\0\0\0\0\0")
    options = "--ignore '*.webm'"
    expect run_command("term.csv school --allowance 50MB {options}") == CommandResult {
      exit_code: 1,
      stdout: """
        Lessons
          2027-02-01 Tides: NOT READY until fetched
            tides.html (uses) -> media/tides.mp4: starts or ends with nothing but zeros

        Fetch, most urgent first
          1.       6 B  media/tides.mp4
                        for 2027-02-01 Tides

        Ready now: 0 of 1 lesson.
        Fetching takes 6 B of the 50.0 MB allowance, and completes 1 more.
        Survey again afterwards, since a fetched file may be a stand-in itself.
        Names left out: *.webm

        """,
    }
  })
}
