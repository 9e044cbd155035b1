// The songs that a playlist uses.
import server/scenarios { CommandResult, run_command }
import ../laptop { put_link }
import ../main { with_school }

test "a playlist's lines are its parts, and two playlists may use each other" with scenarios {
  rows = ["2027-02-01,Music,music", "2027-02-02,Choir,choir"]
  with_school(rows, () => {
    scenarios.write_file(
      "school/music/week1.m3u",
      "\u{feff}#EXTM3U\r\n#EXTINF:60,Scales\r\n..\\songs\\scales #1.mp3\r\n\r\n  ../songs/100%25.mp3  \r\n../songs/more.M3U8\r\n",
    )
    scenarios.write_file("school/songs/scales #1.mp3", "\0\0\0\0\0")
    scenarios.write_file("school/songs/100%25.mp3", "a whole song\n")
    scenarios.write_file(
      "school/songs/more.M3U8",
      """
        #EXTM3U
        round.mp3
        ../music/week1.m3u

        """,
    )
    scenarios.write_file("school/songs/round.mp3", "a whole round\n")
    scenarios.write_file(
      "school/choir/sing.m3u",
      """
        #EXTM3U
        https://school.example/anthem.mp3

        """,
    )
    expect run_command("term.csv school --allowance 50MB") == CommandResult {
      exit_code: 1,
      stdout: """
        Lessons
          2027-02-01 Music: NOT READY until fetched
            music/week1.m3u (uses) -> songs/scales #1.mp3: starts or ends with nothing but zeros
          2027-02-02 Choir: NOT READY until fetched
            choir/sing.m3u (uses) -> https://school.example/anthem.mp3: only online

        Fetch, most urgent first
          1.       5 B  songs/scales #1.mp3
                        for 2027-02-01 Music
          2.  ~10.0 MB  https://school.example/anthem.mp3
                        for 2027-02-02 Choir
                        wanted by choir/sing.m3u

        Ready now: 0 of 2 lessons.
        Fetching takes 10.0 MB of the 50.0 MB allowance, and completes 2 more.
        Survey again afterwards, since a fetched file may be a stand-in itself.
        A size with ~ is a guess (see --guess), and the real download may be larger.

        """,
    }
  })
}

test "a file's parts are reported in its own order, once each, among the other lines"
    with scenarios {
  with_school(["2027-02-01,Music,music"], () => {
    scenarios.write_file("school/music/a.mp3", "")
    scenarios.write_file("school/music/m.m3u", "z.mp3\nlink.mp3\nhere\n./z.mp3\na.mp3\n../b.m3u\n")
    scenarios.write_file("school/music/z.mp3", "")
    scenarios.write_file("school/b.m3u", "#EXTM3U\nmusic/z.mp3\n")
    put_link("school/music/link.mp3", "a.mp3")
    scenarios.write_file("school/music/here", "../notes")
    scenarios.write_file("school/notes", "real")
    put_link("school/music/own", "m.m3u")
    expect run_command("term.csv school --allowance 1GB").stdout.contains("""
      Music: NOT READY until fetched
          b.m3u (uses) -> music/z.mp3: empty, which no such file should be
          music/a.mp3: empty, which no such file should be
          music/here (shortcut) -> notes: here
          music/link.mp3 (link) -> music/a.mp3: empty, which no such file should be
          music/m.m3u (uses) -> music/z.mp3: empty, which no such file should be
          music/m.m3u (uses) -> music/a.mp3: empty, which no such file should be
          music/z.mp3: empty, which no such file should be

      Fetch
      """)
  })
}
