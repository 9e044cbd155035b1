// The files in a folder that aren't part of a lesson.
import server/scenarios { CommandResult, run_command }
import ../main { with_school }

test "a folder with only housekeeping files has no files" with scenarios {
  rows = [
    "2027-02-01,Maths,maths", "2027-02-02,Science,science", "2027-02-03,Art,art",
    "2027-02-04,English,english",
  ]
  with_school(rows, () => {
    scenarios.write_file("school/maths/.gitkeep", "")
    scenarios.write_file("school/science/.DS_Store", "Bud1")
    scenarios.write_file("school/science/._reef.mp4", "Mac OS X")
    scenarios.write_file("school/science/week1/Desktop.ini", "[.ShellClassInfo]\n")
    scenarios.write_file("school/art/colour.txt", "Mix blue and yellow.\n")
    scenarios.write_file("school/art/Thumbs.db", "\0\0\0\0")
    scenarios.write_file("school/english/blank.txt", "")
    scenarios.write_file("school/english/.keep", "")
    expect run_command("term.csv school --allowance 50MB") == CommandResult {
      exit_code: 1,
      stdout: """
        Lessons
          2027-02-01 Maths: NOT READY, and fetching alone won't mend it
            maths: a folder with no files
          2027-02-02 Science: NOT READY, and fetching alone won't mend it
            science: a folder with no files
          2027-02-03 Art: ready
          2027-02-04 English: ready

        Ready now: 2 of 4 lessons.

        """,
    }
  })
}

test "a stub, a file that's named and any other hidden file aren't housekeeping" with scenarios {
  rows = [
    "2027-02-01,Science,science", "2027-02-02,Coding,coding/.gitignore", "2027-02-03,Shell,shell",
  ]
  with_school(rows, () => {
    scenarios.write_file("school/science/notes.txt", "Watch the film.\n")
    scenarios.write_file("school/science/._reef.mp4.icloud", "bplist00")
    scenarios.write_file("school/coding/.gitignore", "*.o\n")
    scenarios.write_file("school/shell/.profile", "umask 022\n")
    expect run_command("term.csv school --allowance 50MB") == CommandResult {
      exit_code: 1,
      stdout: """
        Lessons
          2027-02-01 Science: NOT READY until fetched
            science/._reef.mp4.icloud: a sync program's stub
          2027-02-02 Coding: ready
          2027-02-03 Shell: ready

        Fetch, most urgent first
          1.  ~10.0 MB  science/._reef.mp4.icloud
                        for 2027-02-01 Science

        Ready now: 2 of 3 lessons.
        Fetching takes 10.0 MB of the 50.0 MB allowance, and completes 1 more.
        Survey again afterwards, since a fetched file may be a stand-in itself.
        A size with ~ is a guess (see --guess), and the real download may be larger.

        """,
    }
  })
}
