// These tests run the real main on a simulated machine. Its disk has no hollow files, so those are
// in test/.
import server/scenarios { CommandResult, run_command, start_command }
import ./laptop { list_mount }

const term = """
  date,time,lesson,path
  2027-02-02,09:00,Art,art
  2027-02-01,09:00,Maths,maths
  """

fn with_laptop(scene: fn()) {
  files = [
    ("/proc/self/mountinfo", "32 2 254:0 / / rw - ext4 /dev/vda rw\n"),
    ("term.csv", term),
    ("school/maths/sums.txt", "1 + 1"),
    ("bad.csv", "date\nsoon"),
  ]
  scenarios.run(main, autostart: false, files: files.map(x => (x.0, x.1.bytes)), scene)
}

fn refusal(message: Str) -> CommandResult {
  CommandResult { exit_code: 2, stderr: "really-here: {message}\n" }
}

test "the exit code says whether every lesson is ready" with scenarios {
  with_laptop(() => {
    expect run_command("term.csv school --allowance 1GB").exit_code == 1
    scenarios.write_file("school/art/colours.txt", "red")
    expect run_command("term.csv school --allowance 0") == CommandResult {
      stdout: """
        Lessons
          2027-02-01 09:00 Maths: ready
          2027-02-02 09:00 Art: ready

        Ready now: 2 of 2 lessons.

        """,
    }
  })
}

// Makes the folder `path` a disk of its own, of the given kind.
fn mount(path: Str, kind: Str) {
  scenarios.main_host().edit_disk(disk => disk.mount(path))
  list_mount(path, kind)
}

test "a file on a network disk is to be fetched, and isn't read" with scenarios {
  with_laptop(() => {
    // If this were read, it would be reported as a shortcut.
    scenarios.write_file("school/art/reef.txt", "https://school.example/reef")
    mount("school/art", "cifs")
    expect run_command("term.csv school --allowance 1kB") == CommandResult {
      exit_code: 1,
      stdout: """
        Lessons
          2027-02-01 09:00 Maths: ready
          2027-02-02 09:00 Art: NOT READY until fetched
            art/reef.txt: on a network or cloud disk

        Fetch, most urgent first
          1.      27 B  art/reef.txt
                        for 2027-02-02 09:00 Art

        Ready now: 1 of 2 lessons.
        Fetching takes 27 B of the 1.0 kB allowance, and completes 1 more.
        Survey again afterwards, since a fetched file may be a stand-in itself.

        """,
    }
  })
}

test "a timetable on a network disk is refused" with scenarios {
  with_laptop(() => {
    scenarios.write_file("drive/term.csv", term)
    mount("drive", "fuse.rclone")
    expect run_command("drive/term.csv school --allowance 0")
      == refusal("drive/term.csv: it may be a placeholder, so fetch it first")
  })
}

test "an unknown size is charged a guess, and marked" with scenarios {
  with_laptop(() => {
    scenarios.write_file("school/art/reef.mp4.nextcloud", " ")
    expect run_command("term.csv school --allowance 1GB").stdout.contains("1.  ~10.0 MB")
    expect run_command("term.csv school --allowance 1GB --guess 250MB").stdout == """
      Lessons
        2027-02-01 09:00 Maths: ready
        2027-02-02 09:00 Art: NOT READY until fetched
          art/reef.mp4.nextcloud: a sync program's stub

      Fetch, most urgent first
        1. ~250.0 MB  art/reef.mp4.nextcloud
                      for 2027-02-02 09:00 Art

      Ready now: 1 of 2 lessons.
      Fetching takes 250.0 MB of the 1.0 GB allowance, and completes 1 more.
      Survey again afterwards, since a fetched file may be a stand-in itself.
      A size with ~ is a guess (see --guess), and the real download may be larger.

      """
  })
}

test "a file with the same name is suggested, but doesn't make the lesson ready" with scenarios {
  with_laptop(() => {
    scenarios.write_file("school/art/watch.txt", "https://school.example/the%20reef.mp4?hd")
    scenarios.write_file("school/art/atlas.pdf.nextcloud", " ")
    scenarios.write_file("school/old/the reef.mp4", "a film")
    scenarios.write_file("school/old/atlas.pdf", "maps")
    expect run_command("term.csv school --allowance 20MB").stdout.contains("""
      Fetch, most urgent first
        1.  ~10.0 MB  art/atlas.pdf.nextcloud
                      for 2027-02-02 09:00 Art
                      first check old/atlas.pdf, which may be a copy
        2.  ~10.0 MB  https://school.example/the%20reef.mp4?hd
                      for 2027-02-02 09:00 Art
                      wanted by art/watch.txt
                      first check old/the reef.mp4, which may be a copy

      Ready now: 1 of 2 lessons.
      """)
  })
}

test "a long chain is shortened, and its end is shown" with scenarios {
  with_laptop(() => {
    scenarios.write_file("school/art/reef", "../0")
    for n in 0..9 { scenarios.write_file("school/{n}", "./{n + 1}") }
    scenarios.write_file("school/9", "https://school.example/reef")
    expect run_command("term.csv school --allowance 0").stdout.contains(
      "    art/reef (shortcut) -> 0 (shortcut) -> 1 (shortcut) -> 2 (shortcut) -> ... -> https://school.example/reef: only online\n"
    )
  })
}

test "a lesson that only leads back to itself isn't ready" with scenarios {
  with_laptop(() => {
    scenarios.write_file("school/art/circle", "../art")
    expect run_command("term.csv school --allowance 0").stdout.contains("""
      Art: NOT READY, and fetching alone won't mend it
          art/circle (shortcut) -> art: a folder
          it has no files
      """)
  })
}

test "--from leaves out the lessons that are over" with scenarios {
  with_laptop(() => {
    stdout = run_command("term.csv school --allowance 0 --from 2027-02-02").stdout
    expect stdout.contains("Art") and not stdout.contains("Maths")
    expect run_command("term.csv school --allowance 0 --from 2027-02-03")
      == refusal("term.csv: no lesson is on or after 2027-02-03")
  })
}

test "a survey that can't start says why" with scenarios {
  with_laptop(() => {
    expect run_command("x.csv school --allowance 0") == refusal("x.csv: no such file or folder")
    expect run_command("term.csv x --allowance 0") == refusal("x: no such file or folder")
    expect run_command("term.csv school --also x --allowance 0")
      == refusal("x: no such file or folder")
    expect run_command("bad.csv school --allowance 0").exit_code == 2
    expect run_command("term.csv school --allowance lots").exit_code == 2
    expect run_command("term.csv school").exit_code == 2
  })
}

test "a reader that goes away ends the tool with 141" with scenarios {
  with_laptop(() => {
    process = start_command("term.csv school --allowance 0")
    process.close_output()
    expect process.wait_for_exit(1m) == 141
  })
}
