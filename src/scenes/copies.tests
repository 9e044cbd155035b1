// Pointers, and the search for real copies and for files that may be copies.
import server/scenarios { CommandResult, run_command }
import ../main { with_maths_and_art, with_school }

test "a pointer with a byte-order mark is followed" with scenarios {
  rows = ["2027-02-01,Science,science", "2027-02-02,Music,music"]
  with_school(rows, () => {
    scenarios.write_file(
      "school/science/reef.mp4",
      "\u{feff}version https://git-lfs.github.com/spec/v1\r\noid sha256:aaaaaaaaaaaaaaaaaaaaaaaaaaaaaaaaaaaaaaaaaaaaaaaaaaaaaaaaaaaaaaaa\r\nsize 30000000\r\n",
    )
    scenarios.write_file(
      "school/music/song.txt",
      "\u{feff}/annex/objects/SHA256E-s22--c5009a274fc5a7a6ff76d37402912e0dc47041de896a7a8992013d3f5dba4d85.txt\n",
    )
    scenarios.write_file("school/store/words.txt", "the words of the song\n")
    expect run_command("term.csv school --allowance 50MB") == CommandResult {
      exit_code: 1,
      stdout: """
        Lessons
          2027-02-01 Science: NOT READY until fetched
            science/reef.mp4 (pointer) -> sha256:aaaaaaaaaaaaaaaaaaaaaaaaaaaaaaaaaaaaaaaaaaaaaaaaaaaaaaaaaaaaaaaa: not in the given folders
          2027-02-02 Music: ready
            music/song.txt (pointer) -> sha256:c5009a274fc5a7a6ff76d37402912e0dc47041de896a7a8992013d3f5dba4d85 (has a copy) -> store/words.txt: here

        Fetch, most urgent first
          1.   30.0 MB  sha256:aaaaaaaaaaaaaaaaaaaaaaaaaaaaaaaaaaaaaaaaaaaaaaaaaaaaaaaaaaaaaaaa
                        for 2027-02-01 Science
                        wanted by science/reef.mp4

        Ready now: 1 of 2 lessons.
        Fetching takes 30.0 MB of the 50.0 MB allowance, and completes 1 more.
        Survey again afterwards, since a fetched file may be a stand-in itself.

        """,
    }
  })
}

test "a file with the same name is suggested, but doesn't make the lesson ready" with scenarios {
  with_maths_and_art(() => {
    scenarios.write_file("school/art/watch.txt", "https://school.example/the%20reef.mp4?hd")
    scenarios.write_file("school/art/atlas.pdf.nextcloud", " ")
    scenarios.write_file("school/old/the reef.mp4", "a film")
    scenarios.write_file("school/old/atlas.pdf", "maps")
    expect run_command("term.csv school --allowance 20MB").stdout.contains("""
      Fetch, most urgent first
        1.  ~10.0 MB  art/atlas.pdf.nextcloud
                      for 2027-02-02 09:00 Art
                      first check old/atlas.pdf, which may be a copy
        2.  ~10.0 MB  https://school.example/the%20reef.mp4?hd
                      for 2027-02-02 09:00 Art
                      wanted by art/watch.txt
                      first check old/the reef.mp4, which may be a copy

      Ready now: 1 of 2 lessons.
      """)
  })
}

test "a file is suggested only if it has the size that the placeholder gives" with scenarios {
  with_maths_and_art(() => {
    scenarios.write_file("school/art/reef.mp4", List.filled(6, u8(0)))
    scenarios.write_file("school/cut/reef.mp4", "a fi")
    expect not run_command("term.csv school --allowance 1kB").stdout.contains("first check")

    scenarios.write_file("school/old/reef.mp4", "a film")
    expect run_command("term.csv school --allowance 1kB").stdout
      .contains("first check old/reef.mp4")
  })
}

test "absent files that share a name are each matched by their own size" with scenarios {
  rows = ["2027-02-01,Maths,maths", "2027-02-02,Art,art"]
  with_school(rows, () => {
    scenarios.write_file("school/maths/w.pdf", "\0\0\0\0")
    scenarios.write_file("school/art/w.pdf", "\0\0\0\0\0")
    scenarios.write_file("school/old/w.pdf", "%PDF")
    expect run_command("term.csv school --allowance 50MB") == CommandResult {
      exit_code: 1,
      stdout: """
        Lessons
          2027-02-01 Maths: NOT READY until fetched
            maths/w.pdf: starts or ends with nothing but zeros
          2027-02-02 Art: NOT READY until fetched
            art/w.pdf: starts or ends with nothing but zeros

        Fetch, most urgent first
          1.       4 B  maths/w.pdf
                        for 2027-02-01 Maths
                        first check old/w.pdf, which may be a copy
          2.       5 B  art/w.pdf
                        for 2027-02-02 Art

        Ready now: 0 of 2 lessons.
        Fetching takes 9 B of the 50.0 MB allowance, and completes 2 more.
        Survey again afterwards, since a fetched file may be a stand-in itself.

        """,
    }
  })
}

test "a place that can't be searched is named, and the survey goes on" with scenarios {
  with_maths_and_art(() => {
    scenarios.write_file("school/art/reef.txt", "https://school.example/reef")
    scenarios.write_file("school/old/reef", "a film")
    scenarios.main_host().edit_disk(disk => { disk.denied = ["school/old"] })
    outcome = run_command("term.csv school --allowance 1GB")
    expect outcome.exit_code == 1 and outcome.stdout.contains("Ready now: 1 of 2 lessons.")
    expect outcome.stderr == "really-here: /here/school/old: couldn't be searched for copies\n"
  })
}

test "an annex's key finds a whole copy, and not one that's cut short or unfinished"
    with scenarios {
  rows = [
    "2027-02-01,Science,science", "2027-02-02,History,history", "2027-02-03,Music,music",
    "2027-02-04,Art,art",
  ]
  with_school(rows, () => {
    scenarios.write_file("school/science/reef.mp4", "/annex/objects/MD5E-s13--abc.mp4\n")
    scenarios.write_file("school/store/MD5E-s13--abc.mp4", "a whole film\n")
    scenarios.write_file(
      "school/history/fleet.mp4",
      "../.git/annex/objects/Xx/Yy/MD5E-s900--def.mp4",
    )
    scenarios.write_file("school/.git/annex/objects/Xx/Yy/MD5E-s900--def.mp4", "the start\n")
    scenarios.write_file("school/music/round.mp3", "/annex/objects/URL--round\n")
    scenarios.write_file("school/.git/annex/tmp/URL--round", "the start\n")
    scenarios.write_file(
      "school/art/coral.jpg",
      "version https://git-lfs.github.com/spec/v1\noid sha256:ab\n",
    )
    expect run_command("term.csv school --allowance 50MB") == CommandResult {
      exit_code: 1,
      stdout: """
        Lessons
          2027-02-01 Science: ready
            science/reef.mp4 (pointer) -> annex:MD5E-s13--abc.mp4 (has a copy) -> store/MD5E-s13--abc.mp4: here
          2027-02-02 History: NOT READY until fetched
            history/fleet.mp4 (shortcut) -> .git/annex/objects/Xx/Yy/MD5E-s900--def.mp4 (wrong size) -> annex:MD5E-s900--def.mp4: not in the given folders
          2027-02-03 Music: NOT READY until fetched
            music/round.mp3 (pointer) -> annex:URL--round: not in the given folders
          2027-02-04 Art: NOT READY, and fetching alone won't mend it
            art/coral.jpg: can't be checked: it's a damaged pointer

        Fetch, most urgent first
          1.     900 B  annex:MD5E-s900--def.mp4
                        for 2027-02-02 History
                        wanted by .git/annex/objects/Xx/Yy/MD5E-s900--def.mp4
          2.  ~10.0 MB  annex:URL--round
                        for 2027-02-03 Music
                        wanted by music/round.mp3

        Ready now: 1 of 4 lessons.
        Fetching takes 10.0 MB of the 50.0 MB allowance, and completes 2 more.
        Survey again afterwards, since a fetched file may be a stand-in itself.
        A size with ~ is a guess (see --guess), and the real download may be larger.

        """,
    }
  })
}
