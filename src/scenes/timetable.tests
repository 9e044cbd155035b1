// The order that lessons are served in.
import server/scenarios { CommandResult, run_command }
import ../main { with_timetable }

test "a spreadsheet's rows are joined into lessons, and served by date and time" with scenarios {
  lines = [
    "Path,Lesson,Date,Time,Room",
    "music,\"Music, choir\",2027-02-02,13:30,1",
    "art,Art,2027-02-02,13:30,4",
    "shared/atlas.pdf,Maths,2027-02-02,9:00,2",
    "old,Revision,2027-02-01,9:00,2",
    "reading,Reading,2027-02-02,,",
    "maths,Maths,2027-02-02,09:00,2",
    ",,,,",
  ]
  with_timetable(lines.map(line => "{line}\r\n").join(""), () => {
    scenarios.write_file("school/old/test.pdf", [0; 5])
    scenarios.write_file("school/reading/story.txt", "Once upon a time.\n")
    scenarios.write_file(
      "school/maths/quiz.url",
      "[InternetShortcut]\r\nURL=https://school.example/quiz\r\n",
    )
    scenarios.write_file("school/shared/atlas.pdf", [0; 24])
    scenarios.write_file("school/art/brief.pdf", "")
    scenarios.write_file("school/music/round.mp3", [0; 6])
    command = "term.csv school --allowance 1KiB --guess 1kB --from 2027-02-02"
    expect run_command(command) == CommandResult {
      exit_code: 1,
      stdout: """
        Lessons
          2027-02-02 Reading: ready
          2027-02-02 09:00 Maths: NOT READY until fetched
            maths/quiz.url (shortcut) -> https://school.example/quiz: only online
            shared/atlas.pdf: starts or ends with nothing but zeros
          2027-02-02 13:30 Music, choir: NOT READY, and 6 B over the allowance
            music/round.mp3: starts or ends with nothing but zeros
          2027-02-02 13:30 Art: NOT READY, and 1.0 kB over the allowance
            art/brief.pdf: empty, which no such file should be

        Fetch, most urgent first
          1.      24 B  shared/atlas.pdf
                        for 2027-02-02 09:00 Maths
          2.   ~1.0 kB  https://school.example/quiz
                        for 2027-02-02 09:00 Maths
                        wanted by maths/quiz.url

        Still lacking after that
          3.       6 B  music/round.mp3
                        for 2027-02-02 13:30 Music, choir
          4.   ~1.0 kB  art/brief.pdf
                        for 2027-02-02 13:30 Art

        Ready now: 1 of 4 lessons.
        Fetching takes 1.0 kB of the 1.0 kB allowance, and completes 1 more.
        Survey again afterwards, since a fetched file may be a stand-in itself.
        A size with ~ is a guess (see --guess), and the real download may be larger.

        """,
    }
  })
}
