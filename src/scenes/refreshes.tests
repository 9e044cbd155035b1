// The pages that move on to another address.
import server/scenarios { CommandResult, run_command }
import ../main { with_school }

test "a page that refreshes after a while, or without scripts, is an ordinary page" with scenarios {
  rows = [
    "2027-02-01,Science,science/watch.html", "2027-02-02,Music,music", "2027-02-03,History,history",
  ]
  with_school(rows, () => {
    scenarios.write_file(
      "school/science/watch.html",
      "<html><meta http-equiv=\"refresh\" content=\"600; url=quiz.html\"><h1>Watch</h1><video src=\"../shared/reef.mp4\"></video>\n",
    )
    scenarios.write_file("school/science/quiz.html", [0; 4])
    scenarios.write_file("school/shared/reef.mp4", [0; 8])
    scenarios.write_file(
      "school/music/index.html",
      "<html><noscript><meta http-equiv=\"refresh\" content=\"0; url=plain.html\"></noscript><audio src=\"../shared/round.mp3\"></audio>\n",
    )
    scenarios.write_file("school/music/plain.html", "<p>Sing the round.\n")
    scenarios.write_file("school/shared/round.mp3", [0; 6])
    scenarios.write_file(
      "school/history/1.html",
      "<meta http-equiv=\"refresh\" content=\"30; url=2.html\"><h1>One</h1>\n",
    )
    scenarios.write_file(
      "school/history/2.html",
      "<meta http-equiv=\"refresh\" content=\"30; url=1.html\"><h1>Two</h1>\n",
    )
    expect run_command("term.csv school --allowance 50MB") == CommandResult {
      exit_code: 1,
      stdout: """
        Lessons
          2027-02-01 Science: NOT READY until fetched
            science/watch.html (uses) -> science/quiz.html: starts or ends with nothing but zeros
            science/watch.html (uses) -> shared/reef.mp4: starts or ends with nothing but zeros
          2027-02-02 Music: NOT READY until fetched
            music/index.html (uses) -> shared/round.mp3: starts or ends with nothing but zeros
          2027-02-03 History: ready

        Fetch, most urgent first
          1.       4 B  science/quiz.html
                        for 2027-02-01 Science
          2.       8 B  shared/reef.mp4
                        for 2027-02-01 Science
          3.       6 B  shared/round.mp3
                        for 2027-02-02 Music

        Ready now: 1 of 3 lessons.
        Fetching takes 18 B of the 50.0 MB allowance, and completes 2 more.
        Survey again afterwards, since a fetched file may be a stand-in itself.

        """,
    }
  })
}

test "a refresh that waits under a second is still a shortcut" with scenarios {
  rows = ["2027-02-01,Art,art", "2027-02-02,Drama,drama"]
  with_school(rows, () => {
    scenarios.write_file(
      "school/art/moved.html",
      "<meta http-equiv=\"refresh\" content=\"1; url=https://school.example/gallery\"><p>This has moved.\n",
    )
    scenarios.write_file(
      "school/drama/moved.html",
      "<meta http-equiv=\"refresh\" content=\"0.5; url=https://school.example/gallery\"><img src=\"no-logo.png\">\n",
    )
    expect run_command("term.csv school --allowance 10MB") == CommandResult {
      exit_code: 1,
      stdout: """
        Lessons
          2027-02-01 Art: NOT READY until fetched
            art/moved.html (uses) -> https://school.example/gallery: only online
          2027-02-02 Drama: NOT READY until fetched
            drama/moved.html (shortcut) -> https://school.example/gallery: only online

        Fetch, most urgent first
          1.  ~10.0 MB  https://school.example/gallery
                        for 2027-02-01 Art, and 1 other lesson
                        wanted by art/moved.html

        Ready now: 0 of 2 lessons.
        Fetching takes 10.0 MB of the 10.0 MB allowance, and completes 2 more.
        Survey again afterwards, since a fetched file may be a stand-in itself.
        A size with ~ is a guess (see --guess), and the real download may be larger.

        """,
    }
  })
}
