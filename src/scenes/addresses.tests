// How shortcuts, pages and playlists each read an address.
import server/scenarios { CommandResult, run_command }
import ../main { with_school }

test "spellings of one address are one download, and a web app's routes aren't" with scenarios {
  rows = ["2027-02-01,Art,art", "2027-02-02,Maths,maths", "2027-02-03,English,english"]
  with_school(rows, () => {
    scenarios.write_file(
      "school/art/1.webloc",
      "<?xml version=\"1.0\"?>\n<plist><dict><key>URL</key>\n<string>https://School.Example/the gallery?a=1&amp;b=2#top</string></dict></plist>\n",
    )
    scenarios.write_file(
      "school/art/2.desktop",
      "[Desktop Entry]\nType=Link\nURL=https://school.example/the%20gallery?a=1&b=2\n",
    )
    scenarios.write_file(
      "school/maths/1.url",
      "[InternetShortcut]\r\nURL=https://app.example/#/unit/1\r\n",
    )
    scenarios.write_file(
      "school/maths/2.url",
      "[InternetShortcut]\r\nURL=https://app.example/#/unit/2\r\n",
    )
    scenarios.write_file("school/english/essay.gdoc", "\{\"doc_id\": \"abc\"}\n")
    expect run_command("term.csv school --allowance 25MB") == CommandResult {
      exit_code: 1,
      stdout: """
        Lessons
          2027-02-01 Art: NOT READY until fetched
            art/1.webloc (shortcut) -> https://school.example/the%20gallery?a=1&b=2: only online
            art/2.desktop (shortcut) -> https://school.example/the%20gallery?a=1&b=2: only online
          2027-02-02 Maths: NOT READY, and 5.0 MB over the allowance
            maths/1.url (shortcut) -> https://app.example/#/unit/1: only online
            maths/2.url (shortcut) -> https://app.example/#/unit/2: only online
          2027-02-03 English: NOT READY until fetched
            english/essay.gdoc (shortcut) -> https://drive.google.com/open?id=abc: only online

        Fetch, most urgent first
          1.  ~10.0 MB  https://school.example/the%20gallery?a=1&b=2
                        for 2027-02-01 Art
                        wanted by art/1.webloc
          2.  ~10.0 MB  https://drive.google.com/open?id=abc
                        for 2027-02-03 English
                        wanted by english/essay.gdoc

        Still lacking after that
          3.  ~10.0 MB  https://app.example/#/unit/1
                        for 2027-02-02 Maths
                        wanted by maths/1.url
          4.  ~10.0 MB  https://app.example/#/unit/2
                        for 2027-02-02 Maths
                        wanted by maths/2.url

        Ready now: 0 of 3 lessons.
        Fetching takes 20.0 MB of the 25.0 MB allowance, and completes 2 more.
        Survey again afterwards, since a fetched file may be a stand-in itself.
        A size with ~ is a guess (see --guess), and the real download may be larger.

        """,
    }
  })
}

test "a shortcut, a page and a playlist each take an odd address in their own way" with scenarios {
  rows = ["2027-02-01,Shortcuts,shortcuts", "2027-02-02,Page,page", "2027-02-03,Playlist,playlist"]
  with_school(rows, () => {
    scenarios.write_file(
      "school/shortcuts/1.url",
      "[InternetShortcut]\r\nURL=mailto:teacher@school.example\r\n",
    )
    scenarios.write_file("school/shortcuts/2.url", "[InternetShortcut]\r\nURL=https://\r\n")
    scenarios.write_file(
      "school/shortcuts/3.url",
      "[InternetShortcut]\r\nURL=file://server/reef.mp4\r\n",
    )
    scenarios.write_file(
      "school/page/index.html",
      "<iframe src=\"mailto:teacher@school.example\"></iframe>\n<img src=\"https://\">\n<video src=\"file://server/reef.mp4\"></video>\n",
    )
    scenarios.write_file(
      "school/playlist/week1.m3u",
      "#EXTM3U\nmailto:teacher@school.example\nhttps://\nfile://server/reef.mp4\n",
    )
    expect run_command("term.csv school --allowance 50MB") == CommandResult {
      exit_code: 1,
      stdout: """
        Lessons
          2027-02-01 Shortcuts: NOT READY, and fetching alone won't mend it
            shortcuts/1.url: can't be checked: it's a shortcut, but where it leads isn't clear
            shortcuts/2.url: can't be checked: it's a shortcut, but where it leads isn't clear
            shortcuts/3.url (shortcut) -> file://server/reef.mp4: only online
          2027-02-02 Page: NOT READY, and fetching alone won't mend it
            page/index.html (uses) -> https://: can't be checked: it isn't a whole address
            page/index.html (uses) -> file://server/reef.mp4: only online
          2027-02-03 Playlist: NOT READY, and fetching alone won't mend it
            playlist/week1.m3u (uses) -> playlist/mailto:teacher@school.example: missing
            playlist/week1.m3u (uses) -> https://: can't be checked: it isn't a whole address
            playlist/week1.m3u (uses) -> file://server/reef.mp4: only online

        Still lacking after that
          1.  ~10.0 MB  file://server/reef.mp4
                        for 2027-02-01 Shortcuts, and 2 other lessons
                        wanted by shortcuts/3.url

        Ready now: 0 of 3 lessons.
        A size with ~ is a guess (see --guess), and the real download may be larger.

        """,
    }
  })
}
