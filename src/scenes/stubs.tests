// A file and its stub or unfinished download.
import server/scenarios { CommandResult, run_command }
import ../main { with_maths_and_art, with_school }

test "a missing file that has a stub isn't reported as a link" with scenarios {
  with_maths_and_art(() => {
    scenarios.write_file("term.csv", "date,lesson,path\n2027-02-01,Art,art/reef.mp4")
    scenarios.write_file("school/art/reef.mp4.nextcloud", " ")
    expect run_command("term.csv school --allowance 0").stdout.lines()[2]
      == "    art/reef.mp4 (missing) -> art/reef.mp4.nextcloud: a sync program's stub"
  })
}

test "a whole file is ready, though an old download is beside it" with scenarios {
  rows = ["2027-02-01,Maths,maths/notes.txt"]
  with_school(rows, () => {
    scenarios.write_file("school/maths/notes.txt", "Halves and quarters.\n")
    scenarios.write_file("school/maths/notes.txt.part", "Halv")
    expect run_command("term.csv school --allowance 50MB") == CommandResult {
      stdout: """
        Lessons
          2027-02-01 Maths: ready

        Ready now: 1 of 1 lesson.

        """,
    }
  })
}

test "an unfinished download is charged with the placeholder that it would become" with scenarios {
  rows = [
    "2027-02-01,Preview,science/reef.mp4.part", "2027-02-02,Science,science",
    "2027-02-03,History,history",
  ]
  with_school(rows, () => {
    scenarios.write_file("school/science/reef.mp4", [0; 8])
    scenarios.write_file("school/science/reef.mp4.part", "the start\n")
    scenarios.write_file("school/history/fleet.mp4", "")
    scenarios.write_file("school/history/fleet.Ab3dEf9h.mp4.part", "the start\n")
    expect run_command("term.csv school --allowance 11MB") == CommandResult {
      exit_code: 1,
      stdout: """
        Lessons
          2027-02-01 Preview: NOT READY until fetched
            science/reef.mp4.part (unfinished) -> science/reef.mp4: starts or ends with nothing but zeros
          2027-02-02 Science: NOT READY until fetched
            science/reef.mp4: starts or ends with nothing but zeros
            science/reef.mp4.part (unfinished) -> science/reef.mp4: starts or ends with nothing but zeros
          2027-02-03 History: NOT READY until fetched
            history/fleet.Ab3dEf9h.mp4.part (unfinished) -> history/fleet.mp4: empty, which no such file should be
            history/fleet.mp4: empty, which no such file should be

        Fetch, most urgent first
          1.       8 B  science/reef.mp4
                        for 2027-02-01 Preview, and 1 other lesson
          2.  ~10.0 MB  history/fleet.mp4
                        for 2027-02-03 History

        Ready now: 0 of 3 lessons.
        Fetching takes 10.0 MB of the 11.0 MB allowance, and completes 3 more.
        Survey again afterwards, since a fetched file may be a stand-in itself.
        A size with ~ is a guess (see --guess), and the real download may be larger.

        """,
    }
  })
}

test "an empty file leads to its download, and another film's download is its own" with scenarios {
  rows = ["2027-02-01,Art,art", "2027-02-02,Music,music"]
  with_school(rows, () => {
    scenarios.write_file("school/art/coral.mp4", "")
    scenarios.write_file("school/art/coral.mp4.part", "the start\n")
    scenarios.write_file("school/music/round.mp3", [0; 6])
    scenarios.write_file("school/music/round.slower.mp3.part", "the start\n")
    expect run_command("term.csv school --allowance 50MB") == CommandResult {
      exit_code: 1,
      stdout: """
        Lessons
          2027-02-01 Art: NOT READY until fetched
            art/coral.mp4 (empty) -> art/coral.mp4.part: an unfinished download
            art/coral.mp4.part: an unfinished download
          2027-02-02 Music: NOT READY until fetched
            music/round.mp3: starts or ends with nothing but zeros
            music/round.slower.mp3.part: an unfinished download

        Fetch, most urgent first
          1.  ~10.0 MB  art/coral.mp4.part
                        for 2027-02-01 Art
          2.       6 B  music/round.mp3
                        for 2027-02-02 Music
          3.  ~10.0 MB  music/round.slower.mp3.part
                        for 2027-02-02 Music

        Ready now: 0 of 2 lessons.
        Fetching takes 20.0 MB of the 50.0 MB allowance, and completes 2 more.
        Survey again afterwards, since a fetched file may be a stand-in itself.
        A size with ~ is a guess (see --guess), and the real download may be larger.

        """,
    }
  })
}

test "a file is listed once, by whichever kind of stub is beside it" with scenarios {
  rows = [
    "2027-02-01,Science,science/reef.mp4", "2027-02-02,Weather,weather",
    "2027-02-03,Geography,geography", "2027-02-04,Music,music",
  ]
  with_school(rows, () => {
    scenarios.write_file("school/science/reef.mp4.owncloud", " ")
    scenarios.write_file("school/weather/rain.csv", "")
    scenarios.write_file("school/weather/rain.csv.crdownload", "day,mm\n")
    scenarios.write_file("school/geography/.atlas.pdf.icloud", "bplist00")
    scenarios.write_file("school/old/atlas.pdf", "%PDF-1.4\n")
    scenarios.write_file("school/music/round.mp3", "")
    scenarios.write_file("school/music/round.mp3.nextcloud", " ")
    scenarios.write_file("school/music/round.mp3.part", "the start\n")
    expect run_command("term.csv school --allowance 50MB") == CommandResult {
      exit_code: 1,
      stdout: """
        Lessons
          2027-02-01 Science: NOT READY until fetched
            science/reef.mp4 (missing) -> science/reef.mp4.owncloud: a sync program's stub
          2027-02-02 Weather: NOT READY until fetched
            weather/rain.csv (empty) -> weather/rain.csv.crdownload: an unfinished download
            weather/rain.csv.crdownload: an unfinished download
          2027-02-03 Geography: NOT READY until fetched
            geography/.atlas.pdf.icloud: a sync program's stub
          2027-02-04 Music: NOT READY until fetched
            music/round.mp3 (empty) -> music/round.mp3.nextcloud: a sync program's stub
            music/round.mp3.nextcloud: a sync program's stub
            music/round.mp3.part (unfinished) -> music/round.mp3 (empty) -> music/round.mp3.nextcloud: a sync program's stub

        Fetch, most urgent first
          1.  ~10.0 MB  science/reef.mp4.owncloud
                        for 2027-02-01 Science
          2.  ~10.0 MB  weather/rain.csv.crdownload
                        for 2027-02-02 Weather
          3.  ~10.0 MB  geography/.atlas.pdf.icloud
                        for 2027-02-03 Geography
                        first check old/atlas.pdf, which may be a copy
          4.  ~10.0 MB  music/round.mp3.nextcloud
                        for 2027-02-04 Music

        Ready now: 0 of 4 lessons.
        Fetching takes 40.0 MB of the 50.0 MB allowance, and completes 4 more.
        Survey again afterwards, since a fetched file may be a stand-in itself.
        A size with ~ is a guess (see --guess), and the real download may be larger.

        """,
    }
  })
}
