// The .desktop files that start a program with an address or a file.
import server/scenarios { CommandResult, run_command }
import ../main { with_school }

test "a launcher that opens a file is a shortcut to it" with scenarios {
  rows = [
    "2027-02-01,Science,science", "2027-02-02,Music,music", "2027-02-03,Maths,maths",
    "2027-02-04,Quiz,quiz",
  ]
  with_school(rows, () => {
    scenarios.write_file(
      "school/science/play.desktop",
      "[Desktop Entry]\nType=Application\nName=Lesson\nExec=vlc \"/no-such-stick/coral reef.mp4\"\n",
    )
    scenarios.write_file(
      "school/music/play.desktop",
      "[Desktop Entry]\nType=Application\nName=Lesson\nExec=/usr/bin/vlc --loop file:///no-such-stick/a%20song.mp3\n",
    )
    scenarios.write_file(
      "school/maths/game.desktop",
      "[Desktop Entry]\nType=Application\nName=Lesson\nExec=/usr/bin/gcompris --fullscreen %U\n",
    )
    scenarios.write_file(
      "school/quiz/quiz.desktop",
      "[Desktop Entry]\nType=Application\nName=Lesson\nExec=env /usr/bin/firefox https://school.example/quiz\n",
    )
    expect run_command("term.csv school --allowance 50MB") == CommandResult {
      exit_code: 1,
      stdout: """
        Lessons
          2027-02-01 Science: NOT READY, and fetching alone won't mend it
            science/play.desktop (shortcut) -> /no-such-stick/coral reef.mp4: outside the given folders (see --also)
          2027-02-02 Music: NOT READY, and fetching alone won't mend it
            music/play.desktop (shortcut) -> /no-such-stick/a song.mp3: outside the given folders (see --also)
          2027-02-03 Maths: ready
          2027-02-04 Quiz: NOT READY until fetched
            quiz/quiz.desktop (shortcut) -> https://school.example/quiz: only online

        Fetch, most urgent first
          1.  ~10.0 MB  https://school.example/quiz
                        for 2027-02-04 Quiz
                        wanted by quiz/quiz.desktop

        Ready now: 1 of 4 lessons.
        Fetching takes 10.0 MB of the 50.0 MB allowance, and completes 1 more.
        Survey again afterwards, since a fetched file may be a stand-in itself.
        A size with ~ is a guess (see --guess), and the real download may be larger.

        """,
    }
  })
}

test "a launcher's address is read whole, in either kind of quotes" with scenarios {
  rows = ["2027-02-01,Maths,maths", "2027-02-02,Science,science"]
  with_school(rows, () => {
    scenarios.write_file(
      "school/maths/1.desktop",
      "[Desktop Entry]\nType=Application\nName=Lesson\nExec=chromium --app=\"https://school.example/quiz\"\n",
    )
    scenarios.write_file(
      "school/maths/2.desktop",
      "[Desktop Entry]\nType=Application\nName=Lesson\nExec=chromium --app='https://school.example/quiz' --kiosk\n",
    )
    scenarios.write_file(
      "school/maths/3.desktop",
      "[Desktop Entry]\nType=Application\nName=Lesson\nExec=sh -c \"firefox https://school.example/quiz --kiosk\"\n",
    )
    scenarios.write_file(
      "school/science/1.desktop",
      "[Desktop Entry]\nType=Application\nName=Lesson\nExec=vlc \"https://x.example/week 1.mp4\"\n",
    )
    scenarios.write_file(
      "school/science/2.desktop",
      "[Desktop Entry]\nType=Application\nName=Lesson\nExec=vlc 'https://x.example/week 2.mp4' --loop\n",
    )
    scenarios.write_file(
      "school/science/3.desktop",
      "[Desktop Entry]\nType=Application\nName=Lesson\nExec=vlc https://x.example/week%%201.mp4\n",
    )
    expect run_command("term.csv school --allowance 20MB") == CommandResult {
      exit_code: 1,
      stdout: """
        Lessons
          2027-02-01 Maths: NOT READY until fetched
            maths/1.desktop (shortcut) -> https://school.example/quiz: only online
            maths/2.desktop (shortcut) -> https://school.example/quiz: only online
            maths/3.desktop (shortcut) -> https://school.example/quiz: only online
          2027-02-02 Science: NOT READY, and 10.0 MB over the allowance
            science/1.desktop (shortcut) -> https://x.example/week%201.mp4: only online
            science/2.desktop (shortcut) -> https://x.example/week%202.mp4: only online
            science/3.desktop (shortcut) -> https://x.example/week%201.mp4: only online

        Fetch, most urgent first
          1.  ~10.0 MB  https://school.example/quiz
                        for 2027-02-01 Maths
                        wanted by maths/1.desktop

        Still lacking after that
          2.  ~10.0 MB  https://x.example/week%201.mp4
                        for 2027-02-02 Science
                        wanted by science/1.desktop
          3.  ~10.0 MB  https://x.example/week%202.mp4
                        for 2027-02-02 Science
                        wanted by science/2.desktop

        Ready now: 0 of 2 lessons.
        Fetching takes 10.0 MB of the 20.0 MB allowance, and completes 1 more.
        Survey again afterwards, since a fetched file may be a stand-in itself.
        A size with ~ is a guess (see --guess), and the real download may be larger.

        """,
    }
  })
}
