// When an empty file is real data, and when it has to be fetched.
import server/scenarios { CommandResult, run_command }
import ../main { with_school }

test "an empty file is absent only for the lessons that reach it as a video" with scenarios {
  rows = ["2027-02-01,English,english", "2027-02-02,Science,science", "2027-02-03,Art,art"]
  with_school(rows, () => {
    scenarios.write_file("school/store/blob", "")
    scenarios.write_file("school/english/page.txt", "../store/blob")
    scenarios.write_file("school/science/reef.mp4", "../store/blob")
    scenarios.write_file("school/art/coral.mp4", "../store/blob")
    expect run_command("term.csv school --allowance 50MB") == CommandResult {
      exit_code: 1,
      stdout: """
        Lessons
          2027-02-01 English: ready
            english/page.txt (shortcut) -> store/blob: here
          2027-02-02 Science: NOT READY until fetched
            science/reef.mp4 (shortcut) -> store/blob: empty, which no such file should be
          2027-02-03 Art: NOT READY until fetched
            art/coral.mp4 (shortcut) -> store/blob: empty, which no such file should be

        Fetch, most urgent first
          1.  ~10.0 MB  store/blob
                        for 2027-02-02 Science, and 1 other lesson

        Ready now: 1 of 3 lessons.
        Fetching takes 10.0 MB of the 50.0 MB allowance, and completes 2 more.
        Survey again afterwards, since a fetched file may be a stand-in itself.
        A size with ~ is a guess (see --guess), and the real download may be larger.

        """,
    }
  })
}

test "an empty .wmv is to be fetched, and so is one of zeros that a page links to" with scenarios {
  rows = [
    "2027-02-01,Science,science", "2027-02-02,History,history", "2027-02-03,Computing,computing",
  ]
  with_school(rows, () => {
    scenarios.write_file("school/science/reef.wmv", "")
    scenarios.write_file("school/science/tides.MPG", "")
    scenarios.write_file(
      "school/history/index.html",
      "<a href=\"../shared/fleet.wmv\">Watch</a>\n<video><source src=\"../shared/gold.mp4\"><source src=\"../shared/gold.ogv\"></video>\n",
    )
    scenarios.write_file("school/shared/fleet.wmv", [0; 7])
    scenarios.write_file("school/shared/gold.mp4", [0; 9])
    scenarios.write_file("school/shared/gold.ogv", "")
    scenarios.write_file("school/computing/start.ts", "")
    scenarios.write_file("school/computing/answers.txt", "")
    expect run_command("term.csv school --allowance 50MB") == CommandResult {
      exit_code: 1,
      stdout: """
        Lessons
          2027-02-01 Science: NOT READY until fetched
            science/reef.wmv: empty, which no such file should be
            science/tides.MPG: empty, which no such file should be
          2027-02-02 History: NOT READY until fetched
            history/index.html (uses) -> shared/fleet.wmv: starts or ends with nothing but zeros
            history/index.html (uses) -> shared/gold.mp4: starts or ends with nothing but zeros
          2027-02-03 Computing: ready

        Fetch, most urgent first
          1.  ~10.0 MB  science/reef.wmv
                        for 2027-02-01 Science
          2.  ~10.0 MB  science/tides.MPG
                        for 2027-02-01 Science
          3.       7 B  shared/fleet.wmv
                        for 2027-02-02 History
          4.       9 B  shared/gold.mp4
                        for 2027-02-02 History

        Ready now: 1 of 3 lessons.
        Fetching takes 20.0 MB of the 50.0 MB allowance, and completes 2 more.
        Survey again afterwards, since a fetched file may be a stand-in itself.
        A size with ~ is a guess (see --guess), and the real download may be larger.

        """,
    }
  })
}
