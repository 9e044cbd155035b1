// These tests run the real main on a simulated machine. This file has the command line and the exit
// codes, and scenes/ has a file for each other subject. The machine's disk has no hollow files, so
// those are in test/.
import server/scenarios { CommandResult, run_command, start_command }
import ./laptop { list_mount, mounts_path, one_local_disk, put_link }

const term = """
  date,time,lesson,path
  2027-02-02,09:00,Art,art
  2027-02-01,09:00,Maths,maths
  """

// Runs `scene` on a laptop with an empty folder, school, and this timetable in term.csv.
pub fn with_timetable(contents: Str, scene: fn()) {
  files = [(mounts_path, one_local_disk), ("term.csv", contents)]
  scenarios.run(main, autostart: false, files: files.map(x => (x.0, x.1.bytes)), () => {
    io.make_folders("/here/school")
    scene()
  })
}

// The timetable has these rows of date, lesson and path.
pub fn with_school(rows: [Str], scene: fn()) {
  with_timetable("date,lesson,path\n{rows.join("\n")}\n", scene)
}

// Maths is ready, and Art, which comes a day later, has no folder yet.
pub fn with_maths_and_art(scene: fn()) {
  with_timetable(term, () => {
    scenarios.write_file("school/maths/sums.txt", "1 + 1")
    scene()
  })
}

// Makes the folder `path` a disk of its own, of the given kind.
pub fn mount(path: Str, kind: Str) {
  scenarios.main_host().edit_disk(disk => disk.mount(path))
  list_mount(path, kind)
}

fn refusal(message: Str) -> CommandResult {
  CommandResult { exit_code: 2, stderr: "really-here: {message}\n" }
}

test "the exit code says whether every lesson is ready" with scenarios {
  with_maths_and_art(() => {
    expect run_command("term.csv school --allowance 1GB").exit_code == 1
    scenarios.write_file("school/art/colours.txt", "red")
    expect run_command("term.csv school --allowance 0") == CommandResult {
      stdout: """
        Lessons
          2027-02-01 09:00 Maths: ready
          2027-02-02 09:00 Art: ready

        Ready now: 2 of 2 lessons.

        """,
    }
  })
}

test "a timetable on a network disk is refused" with scenarios {
  with_maths_and_art(() => {
    scenarios.write_file("drive/term.csv", term)
    mount("drive", "fuse.rclone")
    expect run_command("drive/term.csv school --allowance 0")
      == refusal("drive/term.csv: it may be a placeholder, so fetch it first")
  })
}

test "every --also folder counts, and no other" with scenarios {
  with_maths_and_art(() => {
    for disk in ["usb", "card"] {
      scenarios.write_file("{disk}/notes", "real")
      put_link("school/art/{disk}", "../../{disk}/notes")
    }

    expect run_command("term.csv school --allowance 0 --also {each("usb", "card")}").exit_code == 1
    expect run_command("term.csv school --allowance 0 --also usb --also card").exit_code == 0
  })
}

test "a link may reach an --also folder by the name that the user gave it" with scenarios {
  with_maths_and_art(() => {
    scenarios.write_file("media/usb/notes", "real")
    put_link("/here/stick", "media/usb")
    put_link("school/art/notes", "../../stick/notes")
    expect run_command("term.csv school --allowance 0 --also /here/stick").exit_code == 0
  })
}

test "a timetable that can't be used is refused before any verdict" with scenarios {
  with_maths_and_art(() => {
    scenarios.write_file("empty.csv", "date,lesson,path\n")
    scenarios.write_file("term.csv.part", term)
    expect run_command("empty.csv school --allowance 0")
      == refusal("empty.csv: it lists no lessons")
    expect run_command("term.csv.part school --allowance 0")
      == refusal("term.csv.part: it may be a placeholder, so fetch it first")
  })
}

test "--from leaves out the lessons that are over" with scenarios {
  with_maths_and_art(() => {
    stdout = run_command("term.csv school --allowance 0 --from 2027-02-02").stdout
    expect stdout.contains("Art") and not stdout.contains("Maths")
    expect run_command("term.csv school --allowance 0 --from 2027-02-03")
      == refusal("term.csv: no lesson is on or after 2027-02-03")
  })
}

test "a survey that can't start says why" with scenarios {
  with_maths_and_art(() => {
    expect run_command("x.csv school --allowance 0") == refusal("x.csv: no such file or folder")
    expect run_command("term.csv x --allowance 0") == refusal("x: no such file or folder")
    expect run_command("term.csv school --also x --allowance 0")
      == refusal("x: no such file or folder")
    scenarios.write_file("bad.csv", "date\nsoon")
    expect run_command("bad.csv school --allowance 0").exit_code == 2
    expect run_command("term.csv school --allowance lots").exit_code == 2
    expect run_command("term.csv school").exit_code == 2
  })
}

test "a reader that goes away ends the tool with 141" with scenarios {
  with_maths_and_art(() => {
    process = start_command("term.csv school --allowance 0")
    process.close_output()
    expect process.wait_for_exit(1m) == 141
  })
}

test "a page's parts and their copies may be in any of the given folders" with scenarios {
  rows = ["2027-02-01,Science,science"]
  with_school(rows, () => {
    scenarios.write_file(
      "school/science/index.html",
      "<img src=\"../../usb/map.svg\">\n<video src=\"../shared/reef.mp4\"></video>\n",
    )
    scenarios.write_file(
      "school/shared/reef.mp4",
      "version https://git-lfs.github.com/spec/v1\noid sha256:5a8fc5965155ffc1b80f63bb657f4e37a529640a5aec59cd7800a322d0a54dad\nsize 13\n",
    )
    scenarios.write_file("usb/map.svg", "<svg></svg>\n")
    scenarios.write_file("usb/reef.mp4", "a wrong film\n")
    scenarios.write_file("card/old/VID_0001.mp4", "a whole film\n")
    expect run_command("term.csv school --allowance 0 --also usb --also card") == CommandResult {
      stdout: """
        Lessons
          2027-02-01 Science: ready

        Ready now: 1 of 1 lesson.

        """,
    }
  })
}

test "a time that can't be read is refused, with its line" with scenarios {
  lines = [
    "date,time,lesson,path",
    "2027-02-01,09:00,Maths,maths",
    "2027-02-01,after lunch,Art,art",
  ]
  with_timetable(lines.map(line => "{line}\n").join(""), () => {
    scenarios.write_file("school/maths/sums.txt", "1 + 1\n")
    scenarios.write_file("school/art/brief.txt", "Paint the reef.\n")
    expect run_command("term.csv school --allowance 50MB")
      == refusal("term.csv: line 3: expected a time such as 9:30 or 14:00")
  })
}
