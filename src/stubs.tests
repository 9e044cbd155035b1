import file_details
import system { FakeDisk }
import unix { FileControl, FileInfo }
import ./laptop { WithHoles, given_folders, put, put_hollow, put_link, put_shortcut }
import ./survey { Survey, lacks }

with Fs, Disk, FileInfo, FileControl = FakeDisk.new()

test "a stub is found by its name, even through a link to the file that it stands for" {
  put("/school/art/reef.mp4.nextcloud", " ")
  put("/school/art/.atlas.pdf.icloud", "bplist00")
  put("/school/art/song.mp3.part", "half a song")
  put_link("/school/music/reef.mp4", "../art/reef.mp4")
  expect lacks(["art", "music", "art/atlas.pdf"]) == [
    "/school/art/.atlas.pdf.icloud: sync_stub -1",
    "/school/art/reef.mp4.nextcloud: sync_stub -1",
    "/school/art/song.mp3.part: unfinished -1",
  ]
}

test "each kind of stub stands for its missing file, and for an empty one" {
  stub = each(
    "reef.mp4.nextcloud: sync_stub",
    "reef.mp4.owncloud: sync_stub",
    ".reef.mp4.icloud: sync_stub",
    "reef.mp4.part: unfinished",
    "reef.mp4.crdownload: unfinished",
  )
  put("/school/art/{stub.cut(':').0}", "a start")
  expect lacks(["art/reef.mp4"]) == ["/school/art/{stub} -1"]

  put("/school/art/reef.mp4", "")
  expect lacks(["art"]) == ["/school/art/{stub} -1"]
}

test "a file with no bytes leads to its stub, whatever its format and however it's reached" {
  name = each("reef.mp4", "rainfall.csv", "notes")
  stub = "/school/art/{name}.{each("part", "nextcloud")}"
  put(stub, "a start")
  if each(true, false) { put("/school/art/{name}", "") }
  put_link("/school/link", "art/{name}")
  put("/school/shortcut", "./art/{name}")
  expect lacks([each("art", "art/{name}", "link", "shortcut")]).map(line => line.cut(':').0)
    == [stub]
}

test "a file that has bytes is never passed over for a stub beside it"
    with FileInfo = WithHoles {} {
  name = each("reef.mp4", "notes.txt")
  path = "/school/art/{name}"
  size = each(1, 5000, 70_000)
  var expected = List<Text>()
  if each(true, false) {
    put(path, "x".repeat(size))
  } else {
    put_hollow(path, size)
    expected.push("{path}: hollow {size}")
  }

  stub = each("@.nextcloud", "@.owncloud", ".@.icloud", "@.part", "@.crdownload")
  put("/school/art/{stub.replace("@", name)}", "a start")
  put_link("/school/link", path)
  put_shortcut("/school/shortcut", "file://{path}")
  expect lacks([path, "link", "shortcut"]) == expected
}

test "a folder or a link with a stub's name doesn't stand for a file" {
  put("/school/art/reef.mp4", "")
  put("/school/art/reef.mp4.part/0", "the first piece")
  put("/school/music/notes", "real")
  put("/school/music/atlas.pdf.nextcloud/notes", "real")
  put_link("/school/music/song.mp3.part", "notes")
  expect lacks(["art"]) == ["/school/art/reef.mp4: empty -1"]
  expect lacks(["music/atlas.pdf"]) == ["/school/music/atlas.pdf: missing"]
  expect lacks(["music/song.mp3"]) == ["/school/music/song.mp3: missing"]
}

test "an unfinished download and the empty file beside it are one download" {
  put("/school/art/reef.mp4", "")
  put("/school/art/reef.mp4.part", "half")
  expect lacks(["art"]) == ["/school/art/reef.mp4.part: unfinished -1"]
}

test "an empty text file beside its unfinished download isn't real data" {
  put("/school/art/rainfall.csv", "")
  put("/school/art/rainfall.csv.part", "half")
  expect lacks(["art/rainfall.csv"]) == ["/school/art/rainfall.csv.part: unfinished -1"]
}

test "a hollow unfinished download is charged its length" with FileInfo = WithHoles {} {
  put_hollow("/school/art/reef.mp4.part", 5000)
  expect lacks(["art"]) == ["/school/art/reef.mp4.part: unfinished 5000"]
}

test "a download with gaps costs its length, by any name" with FileInfo = WithHoles {} {
  ending = each("", ".part", ".crdownload")
  put_hollow("/school/art/reef.mp4{ending}", 5000, blocks: each(0, 1, 9))
  var survey = Survey.new(given_folders())
  start = survey.explore("/school", each("art", "art/reef.mp4"))
  expect survey.graph.demand([start], 1).downloads.map(download => download.bytes) == [5000]
}

test "a stub's own length is never taken for the file's" with FileInfo = WithHoles {} {
  put_hollow("/school/art/reef.mp4.nextcloud", 1)
  expect lacks(["art"]) == ["/school/art/reef.mp4.nextcloud: sync_stub -1"]
}

test "a hollow file keeps its own size, whatever is beside it" with FileInfo = WithHoles {} {
  put_hollow("/school/art/reef.mp4", 5000)
  put("/school/art/reef.mp4.part", "half")
  expect lacks(["art/reef.mp4"]) == ["/school/art/reef.mp4: hollow 5000"]
}

// What has the name that a download would get, and what it lacks if it's a placeholder.
table Awaited   | lacking: Str {
  hollow        | "hollow 5000"
  partly_stored | "partly_stored 5000"
  zeros         | "zeros 4"
  empty         | "empty -1"
  web_page      | "web_page -1"
  nothing       | ""
  whole         | ""
  folder        | ""
  link          | ""
  shortcut      | ""
}

fn Awaited.put(self, path: Str) {
  put_hollow("/usb/hollow", 5000)
  match self {
    :hollow => put_hollow(path, 5000)
    :partly_stored => put_hollow(path, 5000, blocks: 1)
    :zeros => put(path, [0; 4])
    :empty => put(path, "")
    :web_page => put(path, "<html>Sign in")
    :nothing => {}
    :whole => put(path, "real")
    :folder => put("{path}/notes", "real")
    :link => put_link(path, "/usb/hollow")
    :shortcut => put(path, "/usb/hollow")
  }
}

// The downloads of reef.mp4. An empty file leads to the first two, in this order.
table Unfinished | file: Str {
  part           | "reef.mp4.part"
  chrome         | "reef.mp4.crdownload"
  upper_case     | "reef.mp4.PART"
  firefox        | "reef.Ab3-E_9h.mp4.part"
}

test "a placeholder and all its unfinished downloads are one download, whichever comes first" (
  downloads: [Unfinished; 3],
) with FileInfo = WithHoles {} {
  awaited = each(Awaited.all)
  awaited.put("/school/art/reef.mp4")
  paths = downloads.map(download => "/school/art/{download.file}")
  for path in paths { put(path, "half") }

  if awaited.lacking.is_empty() {
    expect lacks(paths) == Set.of(paths.map(path => "{path}: unfinished -1")).keys().sorted()
    return
  }

  stub = [Unfinished.part, Unfinished.chrome].filter(kind => downloads.has(kind)).first()
  expected = if awaited == :empty and stub is some(first) {
    "/school/art/{first.file}: unfinished -1"
  } else {
    "/school/art/reef.mp4: {awaited.lacking}"
  }

  expect lacks([paths[0]]) == [expected]
  expect lacks([paths[0], "art/reef.mp4", paths[1], "art"]) == [expected]
  expect lacks(["art/reef.mp4", paths[0], "art"]) == [expected]
  expect lacks(["art"], ignored: ["*.mp4"]) == [expected]
}

test "the hard links to an unfinished download are one download, wherever its file is"
    with FileInfo = WithHoles {} {
  awaited = each(Awaited.all)
  awaited.put("/school/art/reef.mp4")
  download = "/school/art/{each(Unfinished.all).file}"
  put(download, "half")
  other = "/school/{each("reef.mp4.part", "art/reef.12345678.mp4.part", "art/reef.mp4.part.part")}"
  file_details.make_hard_link(system.any_path(download), system.any_path(other))

  found = lacks(each([download[..], other[..]], [other[..], download[..]]))
  expect found.size == 1 and not found[0].contains("loops")
  if awaited is :hollow | :zeros { expect found == ["/school/art/reef.mp4: {awaited.lacking}"] }
}

test "a .part loses only a piece of eight, between its first two dots" {
  (download, file, is_awaited) = each(
    ("reef.12345678.part", "reef", true),
    ("reef.abcdefgh.tar.gz.part", "reef.tar.gz", true),
    ("reef.abcdefg.mp4.part", "reef.mp4", false),
    ("reef.abcdefghi.mp4.part", "reef.mp4", false),
    ("reef.abc efgh.mp4.part", "reef.mp4", false),
    ("reef.abcdefé.mp4.part", "reef.mp4", false),
    ("reef.2.abcdefgh.mp4.part", "reef.2.mp4", false),
    ("reef.abcdefgh.mp4.crdownload", "reef.mp4", false),
    (".part", "reef", false),
    ("..part", "reef", false),
    ("...part", "reef", false),
    (".abcdefgh.part", "reef", false),
  )
  put("/school/week.1/{download}", "half")
  put("/school/week.1/{file}", [0; 4])
  expect lacks(["week.1/{download}"]).join("")
    == "/school/week.1/{if is_awaited { "{file}: zeros 4" } else { "{download}: unfinished -1" }}"
}

test "a .part keeps its piece of eight if anything has that name" with FileInfo = WithHoles {} {
  (download, file) = ("/school/reef.chapter1.mp4.part", "/school/reef.chapter1.mp4")
  put(download, "half")
  put("/school/reef.mp4", [0; 7])
  awaited = each(Awaited.all)
  awaited.put(file)
  expect lacks([download]).join("")
    == if awaited == :nothing {
      "/school/reef.mp4: zeros 7"
    } else if awaited.lacking.is_empty() or awaited == :empty {
      "{download}: unfinished -1"
    } else {
      "{file}: {awaited.lacking}"
    }
}

test "a download never makes a placeholder of a blank text, but joins it in leading to a stub" {
  put("/school/art/notes.txt", "")
  put("/school/art/notes.Ab3dEf9h.txt.part", "half")
  expect lacks(["art"]) == ["/school/art/notes.Ab3dEf9h.txt.part: unfinished -1"]

  put("/school/art/notes.txt.nextcloud", " ")
  put("/school/art/notes.txt.part", "half")
  expect lacks(["art"]) == ["/school/art/notes.txt.nextcloud: sync_stub -1"]
}
