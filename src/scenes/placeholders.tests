// Files on a network disk, and web pages that were saved under another name.
import server/scenarios { CommandResult, run_command }
import ../main { mount, with_maths_and_art, with_school }

test "a file on a network disk is to be fetched, and isn't read" with scenarios {
  with_maths_and_art(() => {
    // If this were read, it would be reported as a shortcut.
    scenarios.write_file("school/art/reef.txt", "https://school.example/reef")
    mount("school/art", "cifs")
    expect run_command("term.csv school --allowance 1kB") == CommandResult {
      exit_code: 1,
      stdout: """
        Lessons
          2027-02-01 09:00 Maths: ready
          2027-02-02 09:00 Art: NOT READY until fetched
            art/reef.txt: on a network or cloud disk

        Fetch, most urgent first
          1.      27 B  art/reef.txt
                        for 2027-02-02 09:00 Art

        Ready now: 1 of 2 lessons.
        Fetching takes 27 B of the 1.0 kB allowance, and completes 1 more.
        Survey again afterwards, since a fetched file may be a stand-in itself.

        """,
    }
  })
}

test "a sign-in page that was saved as a PDF is to be fetched" with scenarios {
  rows = ["2027-02-01,Maths,maths", "2027-02-02,Revision,revision", "2027-02-03,Science,science"]
  with_school(rows, () => {
    scenarios.write_file(
      "school/maths/worksheet.pdf",
      "<!DOCTYPE html>\n<html><title>Sign in</title><img src=\"logo.png\"><form></form></html>\n",
    )
    scenarios.write_file(
      "school/revision/index.html",
      "<a href=\"../maths/worksheet.pdf\">Again</a>\n",
    )
    scenarios.write_file(
      "school/science/reef.MP4",
      "\u{feff}\r\n  <HTML lang=\"en\"><h1>Not found</h1></HTML>\n",
    )
    expect run_command("term.csv school --allowance 15MB") == CommandResult {
      exit_code: 1,
      stdout: """
        Lessons
          2027-02-01 Maths: NOT READY until fetched
            maths/worksheet.pdf: a web page, which no such file should be
          2027-02-02 Revision: NOT READY until fetched
            revision/index.html (uses) -> maths/worksheet.pdf: a web page, which no such file should be
          2027-02-03 Science: NOT READY, and 5.0 MB over the allowance
            science/reef.MP4: a web page, which no such file should be

        Fetch, most urgent first
          1.  ~10.0 MB  maths/worksheet.pdf
                        for 2027-02-01 Maths, and 1 other lesson

        Still lacking after that
          2.  ~10.0 MB  science/reef.MP4
                        for 2027-02-03 Science

        Ready now: 0 of 3 lessons.
        Fetching takes 10.0 MB of the 15.0 MB allowance, and completes 2 more.
        Survey again afterwards, since a fetched file may be a stand-in itself.
        A size with ~ is a guess (see --guess), and the real download may be larger.

        """,
    }
  })
}

test "a .doc may be a page, and a redirect page that's named as a PDF is a shortcut"
    with scenarios {
  rows = ["2027-02-01,English,english", "2027-02-02,Art,art"]
  with_school(rows, () => {
    scenarios.write_file(
      "school/english/essay.doc",
      "<html><body>Write about the reef.</body></html>\n",
    )
    scenarios.write_file("school/english/marks.xls", "<!DOCTYPE html>\n<table></table>\n")
    scenarios.write_file("school/english/map.svg", "<?xml version=\"1.0\"?>\n<svg></svg>\n")
    scenarios.write_file("school/english/tags.pdf", "%PDF-1.4\n<html> starts a page.\n%%EOF\n")
    scenarios.write_file("school/english/sample.txt", "<html></html>\n")
    scenarios.write_file(
      "school/art/gallery.pdf",
      "<html><meta http-equiv=\"refresh\" content=\"5; url=https://school.example/gallery.pdf\"></html>\n",
    )
    expect run_command("term.csv school --allowance 50MB") == CommandResult {
      exit_code: 1,
      stdout: """
        Lessons
          2027-02-01 English: ready
          2027-02-02 Art: NOT READY until fetched
            art/gallery.pdf (shortcut) -> https://school.example/gallery.pdf: only online

        Fetch, most urgent first
          1.  ~10.0 MB  https://school.example/gallery.pdf
                        for 2027-02-02 Art
                        wanted by art/gallery.pdf

        Ready now: 1 of 2 lessons.
        Fetching takes 10.0 MB of the 50.0 MB allowance, and completes 1 more.
        Survey again afterwards, since a fetched file may be a stand-in itself.
        A size with ~ is a guess (see --guess), and the real download may be larger.

        """,
    }
  })
}
