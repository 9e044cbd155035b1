// Which lines the report has, and how it words them.
import server/scenarios { CommandResult, run_command }
import ../laptop { put_link }
import ../main { with_maths_and_art, with_school }

test "an unknown size is charged a guess, and marked" with scenarios {
  with_maths_and_art(() => {
    scenarios.write_file("school/art/reef.mp4.nextcloud", " ")
    expect run_command("term.csv school --allowance 1GB").stdout.contains("1.  ~10.0 MB")
    expect run_command("term.csv school --allowance 1GB --guess 250MB").stdout == """
      Lessons
        2027-02-01 09:00 Maths: ready
        2027-02-02 09:00 Art: NOT READY until fetched
          art/reef.mp4.nextcloud: a sync program's stub

      Fetch, most urgent first
        1. ~250.0 MB  art/reef.mp4.nextcloud
                      for 2027-02-02 09:00 Art

      Ready now: 1 of 2 lessons.
      Fetching takes 250.0 MB of the 1.0 GB allowance, and completes 1 more.
      Survey again afterwards, since a fetched file may be a stand-in itself.
      A size with ~ is a guess (see --guess), and the real download may be larger.

      """
  })
}

test "a shared download that doesn't fit is listed once" with scenarios {
  with_maths_and_art(() => {
    scenarios.write_file("school/maths/reef.txt", "https://school.example/reef")
    scenarios.write_file("school/art/reef.txt", "https://school.example/reef")
    expect run_command("term.csv school --allowance 0").stdout.contains("""
      Still lacking after that
        1.  ~10.0 MB  https://school.example/reef
                      for 2027-02-01 09:00 Maths, and 1 other lesson
                      wanted by maths/reef.txt

      Ready now: 0 of 2 lessons.
      """)
  })
}

test "a long chain is shortened, and its end is shown" with scenarios {
  with_maths_and_art(() => {
    scenarios.write_file("school/art/reef", "../0")
    for n in 0..9 { scenarios.write_file("school/{n}", "./{n + 1}") }
    scenarios.write_file("school/9", "https://school.example/reef")
    expect run_command("term.csv school --allowance 0").stdout.contains(
      "    art/reef (shortcut) -> 0 (shortcut) -> 1 (shortcut) -> 2 (shortcut) -> ... -> https://school.example/reef: only online\n"
    )
  })
}

test "a lesson that only leads back to itself isn't ready" with scenarios {
  with_maths_and_art(() => {
    scenarios.write_file("school/art/circle", "../art")
    expect run_command("term.csv school --allowance 0").stdout.contains("""
      Art: NOT READY, and fetching alone won't mend it
          art/circle (shortcut) -> art: a folder
          it has no files
      """)
  })
}

test "a link is reported unless it leads to real data in its own lesson" with scenarios {
  with_maths_and_art(() => {
    scenarios.write_file("school/art/red.txt", "red")
    scenarios.write_file("school/art/old/reef.mp4", "")
    put_link("school/art/own", "red.txt")
    put_link("school/art/own folder", "old")
    put_link("school/art/own placeholder", "old/reef.mp4")
    put_link("school/art/borrowed", "../maths/sums.txt")
    expect run_command("term.csv school --allowance 1GB").stdout.contains("""
      Art: NOT READY until fetched
          art/borrowed (link) -> maths/sums.txt: here
          art/old/reef.mp4: empty, which no such file should be
          art/own placeholder (link) -> art/old/reef.mp4: empty, which no such file should be

      Fetch
      """)
  })
}

test "a long chain, a loop and a lesson that only leads to itself each have their line"
    with scenarios {
  rows = ["2027-02-01,Maths,maths", "2027-02-02,Art,art", "2027-02-03,Drama,drama"]
  with_school(rows, () => {
    scenarios.write_file("school/maths/start", "../1")
    scenarios.write_file("school/1", "./2")
    scenarios.write_file("school/2", "./3")
    scenarios.write_file("school/3", "./4")
    scenarios.write_file("school/4", "./5")
    scenarios.write_file("school/5", "Halves and quarters.\n")
    scenarios.write_file("school/art/notes.txt", "Paint the reef.\n")
    scenarios.write_file("school/art/ping", "../pong")
    scenarios.write_file("school/pong", "./art/ping")
    scenarios.write_file("school/drama/circle", "../drama")
    expect run_command("term.csv school --allowance 50MB") == CommandResult {
      exit_code: 1,
      stdout: """
        Lessons
          2027-02-01 Maths: ready
            maths/start (shortcut) -> 1 (shortcut) -> 2 (shortcut) -> 3 (shortcut) -> ... -> 5: here
          2027-02-02 Art: NOT READY, and fetching alone won't mend it
            art/ping (shortcut) -> pong (shortcut) -> art/ping: goes round in a loop
          2027-02-03 Drama: NOT READY, and fetching alone won't mend it
            drama/circle (shortcut) -> drama: a folder
            it has no files

        Ready now: 1 of 3 lessons.

        """,
    }
  })
}
