import codec
import file_details
import io
import sha256
import system { FakeDisk }
import unix { FileControl, FileInfo }
import ./laptop {
  Encoding, WithHoles, encoded, given_folders, list_mount, put, put_download, put_hollow, put_link,
  put_mounts, put_pointer, put_shortcut, real_hash,
}

with Fs, Disk, FileInfo, FileControl = FakeDisk.new()

// What the lessons at `paths` lack between them, as the place and role of each such node. The
// disk that holds `remote` is a network's.
pub fn lacks(paths: [Str], remote: Str? = none, ignored: [Text] = []) -> List<Text> {
  var survey = Survey.new(given_folders(ignored)), starts = List<NodeId>()
  if remote is some(path) { list_mount(path, "nfs4") }
  for path in paths { starts.push(survey.explore("/school", path)) }
  survey.graph.reach(starts)
    .filter_map(id => {
      node = survey.graph.nodes[id]
      match node.role {
        :absent(absence, bytes) => "{node.place}: {absence} {bytes else -1}"
        :fault(fault) => "{node.place}: {fault}"
        :local_data(_) | :folder(_) | :stand_in(_, _) => none
      }
    })
    .sorted()
}

test "a link to a folder brings in all that the folder lacks" with FileInfo = WithHoles {} {
  put("/school/art/notes", "real")
  put_link("/school/art/films", "/usb/films")
  put_link("/usb/films/back", "/school/art")
  put_link("/usb/films/old/gone", "nowhere")
  put_hollow("/usb/films/reef", 5000)
  put_hollow("/usb/unwanted", 5000)
  expect lacks(["art"]) == ["/usb/films/old/nowhere: missing", "/usb/films/reef: hollow 5000"]
}

test "a placeholder with several names is one download" with FileInfo = WithHoles {} {
  put_hollow("/school/art/reef", 5000)
  put_link("/school/music/reef", "../art/./reef")
  file_details.make_hard_link("/school/art/reef", "/school/music/same")
  expect lacks(["art", "music", "art/reef"]) == ["/school/art/reef: hollow 5000"]
}

test "each kind of placeholder is charged once for all its hard links"
    with FileInfo = WithHoles {} {
  absence = each(Absence.all)
  var ending = ".mp4", remote: Str? = none
  put("/usb/blob", "")
  match absence {
    :hollow => put_hollow("/usb/blob", 5000)
    :partly_stored => put_hollow("/usb/blob", 5000, blocks: 1)
    :zeros => put("/usb/blob", [0; 100])
    :remote_disk => {
      put("/usb/blob", "real")
      remote = "/usb"
    }
    :empty => {}
    :web_page => {
      put("/usb/blob", "<html>Sign in")
      ending = ".pdf"
    }
    :sync_stub => ending = ".mp4.nextcloud"
    :unfinished => ending = ".mp4.part"
    :online | :no_copy => return  // There's no file to link to.
  }

  // Each lesson has a hard link of its own, or a video that leads to one with no ending.
  for lesson in ["art", "music"] {
    io.make_folders(system.any_path("/school/{lesson}"))
    is_direct = ending != ".mp4" or each(true, false)
    name = if is_direct { "/school/{lesson}/reef{ending}" } else { "/usb/{lesson}" }
    file_details.make_hard_link("/usb/blob", system.any_path(name))
    if not is_direct { put_link("/school/{lesson}/reef.mp4", name) }
  }

  first = lacks(["art"], remote)
  expect first.size == 1 and first[0].contains(": {absence} ")
  expect lacks(["music"], remote).size == 1
  expect lacks(["art", "music"], remote) == first
}

test "an inode on another disk is another file" with FileInfo = WithHoles { inode: 7 } {
  put_hollow("/school/art/reef", 5000)
  put_hollow("/usb/song", 5000)
  put_link("/school/art/song", "/usb/song")
  expect lacks(["art"]) == ["/school/art/reef: hollow 5000"]

  Fs.mount("/usb")
  expect lacks(["art"]) == ["/school/art/reef: hollow 5000", "/usb/song: hollow 5000"]
}

test "what can't be checked isn't taken for real data" {
  put("/school/art/locked", "real")
  put("/elsewhere/notes", "real")
  put_link("/school/art/notes", "/elsewhere/notes")
  put_link("/school/art/top", "/")
  file_details.make_pipe("/school/art/pipe", 0o600)
  Fs.denied = ["/school/art/locked"]
  expect lacks(["art", "music"]) == [
    "/: outside",
    "/elsewhere/notes: outside",
    `/school/art/locked: unreadable("access is denied")`,
    "/school/art/pipe: not_a_file",
    "/school/music: missing",
  ]
}

test "no entry of a large folder is passed over" {
  for n in 0..300 { put("/school/art/{n}.mp4", "") }
  expect lacks(["art"]).size == 300
}

test "a file that goes missing after its folder was listed is a dead end" {
  var folders = given_folders()
  expect inspect.at_path(edit folders, "/school/gone") is :fault(:missing)
}

test "a link may spell a given folder as the user did" {
  put_mounts()
  put("/disk/term/notes", "real")
  put_link("/disk/term/art", "/home/term/notes")
  put_link("/home/term", "/disk/term")
  var folders = Folders.new()
  _ = folders.add("/home/term")
  var survey = Survey.new(folders)
  start = survey.explore("/disk/term", "art")
  expect survey.graph.nodes[survey.graph.end_of(start)].role is :local_data(_)
}

test "a lesson's path is called a link exactly when it goes through one" {
  put("/school/art/reef.mp4.part", "half")
  put("/school/art/empty.mp4", "")
  put("/school/art/empty.mp4.part", "half")
  put_link("/school/art/song.mp3", "song.mp3.part")
  put("/school/art/song.mp3.part", "half")
  put_link("/school/music", "art")
  folder = each("art", "music")
  name = each("reef.mp4", "empty.mp4", "song.mp3", "gone.mp4")
  var survey = Survey.new(given_folders())
  start = survey.explore("/school", "{folder}/{name}")
  is_link = survey.graph.nodes[start].role is :stand_in(:link, _)
  expect is_link == (folder == "music" or name == "song.mp3")
}

test "a file of zeros is a placeholder, but a disc image isn't" {
  zeros = List.filled(32 * 1024, u8(0))
  put("/school/art/reef.mp4", zeros)
  put("/school/art/atlas.iso", concat([zeros, "\u{1}CD001"]))
  expect lacks(["art"]) == ["/school/art/reef.mp4: zeros 32768"]
}

test "zeros are looked for in the first 64 KiB, and the file is charged in full" {
  put("/school/art/late.mp4", concat([List.filled(65_536, u8(0)), "x"]))
  put("/school/art/in time.mp4", concat([List.filled(65_535, u8(0)), "xx"]))
  expect lacks(["art"]) == ["/school/art/late.mp4: zeros 65537"]
}

test "a reserved file is real data only if less than 64 KiB is left to fill" {
  name = each("reef.mp4", "Atlas.PDF", "unit.zip")
  filled = each(1, 65_536, 100_000)
  left = each(0, 65_535, 65_536, 100_000)
  put("/school/art/{name}", concat([List.filled(filled, u8('x')), List.filled(left, u8(0))]))
  lacking: List<Text> = ["/school/art/{name}: zeros {filled + left}"]
  expect lacks(["art"]) == if left < 65_536 { [] } else { lacking }
}

test "padding or silence at the end of a file isn't taken for a gap" {
  name = each("atlas.iso", "song.wav", "blob")
  put("/school/art/{name}", concat(["header", List.filled(100_000, u8(0))]))
  expect lacks(["art"]).is_empty()
}

// The endings of a PDF, video or the like, as README.md gives them.
const media_endings = """
  pdf epub rtf doc docx ppt pptx pps ppsx xls xlsx odt odp ods zip h5p sb3
  mp4 m4v mkv mov avi webm wmv mpg mpeg ogv flv 3gp
  mp3 m4a ogg oga opus wav flac aac wma
  jpg jpeg png gif webp svg bmp tif tiff heic avif
  """

test "every rule about a PDF, video or the like holds for each such ending, and for no other" {
  others = "txt csv ts iso"
  ending = each("{media_endings} {others}".words().map(word => Text(word)))
  name = "reef.{each(ending, ending.upper_ascii())}"
  put("/school/empty/{name}", "")
  put("/usb/blob", "")
  put_link("/school/linked/{name}", "/usb/blob")
  put("/school/page/index.html", "<a href={name}>Watch</a>")
  put("/school/path/{name}", "films/{name}")
  put("/school/unfilled/{name}", concat(["header", List.filled(65_536, u8(0))]))

  var expected: List<Text> = [
    "/school/empty/{name}: empty -1",
    "/school/page/{name}: missing",
    "/school/path/films/{name}: missing",
    "/school/unfilled/{name}: zeros 65542",
    "/usb/blob: empty -1",
  ]
  if ending is "wav" | "bmp" | "tif" | "tiff" {
    expected.retain(line => not line.contains("zeros"))
  }

  if others.words().has(ending) { expected.clear() }
  expect lacks(["empty", "linked", "page", "path", "unfilled"]) == expected
}

test "a web page is real data only under a name that a page may have" {
  name = "reef.{each("{media_endings} html txt".words().map(word => Text(word)))}"
  put("/school/art/{name}", "<html><p>Sign in to get {each("it.\n", "/files/reef.pdf")}")
  may_be_page = name is "reef.doc" | "reef.xls" | "reef.ppt" | "reef.html" | "reef.txt"
  expect lacks(["art"]).join("") == if may_be_page { "" } else { "/school/art/{name}: web_page -1" }
}

// How a file's text starts, and whether that makes it a web page.
table Opening | written: Str            | is_page: Bool {
  doctype     | "<!DOCTYPE html"        | true
  lower_case  | "<!doctype HTML PUBLIC" | true
  tag         | "<html"                 | true
  upper_case  | "<HTML lang=en>"        | true
  blank       | ""                      | false
  cut_short   | "<!doctype htm"         | false
  picture     | "<!DOCTYPE svg>"        | false
  later       | "%PDF-1.4 <html>"       | false
}

test "a web page is known by its start, however it was saved and however much space is before it" {
  opening = each(Opening.all)
  blanks = " \t\r\n".repeat(each(0, 1, 8190, 16_382, 16_383, 40_000)) + each(" ", "\n\n")
  rest = each("", " ".repeat(70_000))
  put("/school/art/a.pdf", encoded("{blanks}{opening.written}{rest}", each(Encoding.all)))
  expect lacks(["art"]).join("")
    == if opening.is_page { "/school/art/a.pdf: web_page -1" } else { "" }
}

test "a web page that's named as a PDF is no copy of anything" {
  page = "<html>Sign in"
  hash = codec.hex(sha256.sha256(page))
  (stand_in, lacking) = each(
    ("https://school.example/atlas", "https://school.example/atlas: online -1"),
    ("/annex/objects/MD5E-s13--abc.pdf", "annex:MD5E-s13--abc.pdf: no_copy 13"),
    ("/annex/objects/SHA256E-s13--{hash}.pdf", "sha256:{hash}: no_copy 13"),
  )
  put("/school/art/atlas", stand_in)
  put_download("/usb/MD5E-s13--abc.pdf", page, "https://school.example/atlas")
  expect lacks(["art"]) == [lacking]
}

test "a web page that's named as a PDF is one download, and a real one may be suggested for it" {
  put("/school/art/atlas.pdf", "<html>Sign in")
  put_link("/school/link", "art/atlas.pdf")
  file_details.make_hard_link("/school/art/atlas.pdf", "/school/same.pdf")
  file_details.make_hard_link("/school/art/atlas.pdf", "/school/same.html")
  expect lacks(["art", "link", "same.pdf"]) == ["/school/art/atlas.pdf: web_page -1"]

  put("/usb/old/atlas.pdf", "<html>Sign in again")
  put("/usb/whole/atlas.pdf", "%PDF")
  var survey = Survey.new(given_folders())
  _ = survey.explore("/school", "art")
  expect survey.lookalikes().values() == ["/usb/whole/atlas.pdf"]

  // Under a page's name, the same file is real data.
  start = survey.explore("/school", "same.html")
  expect survey.graph.nodes[start].role is :local_data(_)
}

test "a stand-in that can't be followed is a dead end" {
  put("/school/art/pointer", "version https://git-lfs.github.com/spec/v1\noid sha256:ab")
  put("/school/art/damaged.url", "nonsense")
  put("/school/art/long.url", "https://school.example/{"a".repeat(70_000)}")
  put("/school/art/long.txt", "https://school.example/{"a".repeat(70_000)}\nand other words")
  unclear = `unreadable("it's a shortcut, but where it leads isn't clear")`
  expect lacks(["art"]) == [
    "/school/art/damaged.url: {unclear}",
    "/school/art/long.url: {unclear}",
    `/school/art/pointer: unreadable("it's a damaged pointer")`,
  ]
}

test "a folder that can't be listed is a dead end, however it's reached" {
  put("/school/art/notes", "real")
  put("/school/art/locked/notes", "real")
  put_link("/school/music/more", "../art/locked")
  file_details.chmod("/school/art/locked", 0o100)
  expect lacks([each("art", "art/locked", "music")])
    == [`/school/art/locked: unreadable("access is denied")`]
}

test "a shortcut is followed if it has up to 64 KiB" {
  put("/school/art/reef.txt", "https://school.example/reef".pad_start(65_536))
  expect lacks(["art"]) == ["https://school.example/reef: online -1"]
}

test "shortcuts to one address are one download" {
  put_shortcut("/school/art/reef.url", "https://school.example/reef#start")
  put("/school/music/reef.txt", "https://School.Example/reef")
  expect lacks(["art", "music"]) == ["https://school.example/reef: online -1"]
}

test "a chain of several kinds is followed to its end" with FileInfo = WithHoles {} {
  put_shortcut("/school/art/reef.url", "file:///usb/link")
  put_link("/usb/link", "films/pointer")
  put("/usb/films/pointer", "./reef.mp4")
  put_hollow("/usb/films/reef.mp4", 5000)
  expect lacks(["art"]) == ["/usb/films/reef.mp4: hollow 5000"]

  io.remove("/usb/films/reef.mp4")
  put("/usb/films/reef.mp4", "real")
  expect lacks(["art"]).is_empty()
}

test "a link that git has written as a file is still followed" {
  put("/school/art/reef.mp4", "films/reef.mp4")
  put("/school/coral.mp4", ".git/annex/objects/a/b/MD5-s4--abc/MD5-s4--abc")
  expect lacks(["art", "coral.mp4"])
    == ["/school/art/films/reef.mp4: missing", "annex:MD5-s4--abc: no_copy 4"]
}

test "an address typed with a capital is a shortcut, and so is a Google map" {
  put("/school/art/watch.txt", "Https://school.example/reef")
  put("/school/art/trip.gmap", `{"doc_id": "abc"}`)
  expect lacks(["art"])
    == ["https://drive.google.com/open?id=abc: online -1", "https://school.example/reef: online -1"]
}

test "shortcuts that lead to each other are a dead end" {
  put_shortcut("/school/art/ping.url", "file:///school/art/link")
  put_link("/school/art/link", "pong.url")
  put_shortcut("/school/art/pong.url", "ping.url")
  expect lacks(["art"]) == ["/school/art/pong.url: loops"]
}

test "a file of text means the same, however an editor saved it" {
  text = each(
    "version https://git-lfs.github.com/spec/v1\noid sha256:{real_hash}\nsize 4\n",
    "version https://git-lfs.github.com/spec/v1\noid sha256:ab",
    "/annex/objects/SHA256E-s4--{real_hash}.mp4\n",
    "/annex/objects/MD5-s4--abc",
    "/annex/objects/",
    "../.git/annex/objects/a/b/MD5-s4--abc/MD5-s4--abc",
    "[InternetShortcut]\nURL=https://school.example/reef\n",
    "[Desktop Entry]\nType=Link\nURL=file:///usb/reef\n",
    "version 2 of my essay\n",
  )
  put("/school/art/reef", text)
  plain = lacks(["art"])
  expect plain.is_empty() == text.contains("essay")

  put("/school/art/reef", encoded(text.replace("\n", each("\n", "\r\n")), each(Encoding.all)))
  expect lacks(["art"]) == plain
}

test "pointers to the same bytes are one download" {
  put_pointer("/school/art/reef.mp4")
  put_link("/school/music/coral.mp4", "../.git/annex/objects/a/b/SHA256E-s4--{real_hash}.mp4")
  expect lacks(["art", "music"]) == ["sha256:{real_hash}: no_copy 4"]
}

test "a pointer ends at a copy with the right bytes, whatever its name" {
  put_pointer("/school/art/reef.mp4")
  put("/usb/reef.mp4", "fake")
  expect lacks(["art"]) == ["sha256:{real_hash}: no_copy 4"]

  put(each("/usb/old/renamed", "/school/.git/lfs/objects/aa/33/{real_hash}"), "real")
  expect lacks(["art"]).is_empty()
}

test "a hollow file or one outside the given folders isn't a copy" with FileInfo = WithHoles {} {
  put_pointer("/school/art/reef.mp4")
  put_hollow("/usb/reef.mp4", 4)
  put("/elsewhere/reef.mp4", "real")
  put_link("/usb/more", "/elsewhere")
  expect lacks(["art"]) == ["sha256:{real_hash}: no_copy 4"]
}

test "a file of zeros isn't hashed, so it isn't a copy even of zeros" {
  zeros = List.filled(100, u8(0))
  hash = codec.hex(sha256.sha256(zeros))
  put("/school/art/reef.mp4", "/annex/objects/SHA256-s100--{hash}")
  put("/usb/reserved", zeros)
  expect lacks(["art"]) == ["sha256:{hash}: no_copy 100"]
}

test "a file that's found to be zeros after it was indexed is passed over quietly" {
  put_pointer("/school/art/1")
  put("/school/art/2", [0; 100])
  put_shortcut("/school/art/3", "https://school.example/reef")
  var survey = Survey.new(given_folders())
  _ = survey.explore("/school", "art")
  expect survey.copies.skipped.is_empty()
}

test "an annex key with no SHA-256 is found by its name and size" {
  put("/school/art/reef.mp4", "/annex/objects/MD5-s4--abc")
  put("/usb/cut/MD5-s4--abc", "re")
  expect lacks(["art"]) == ["annex:MD5-s4--abc: no_copy 4"]

  put("/usb/whole/MD5-s4--abc", "real")
  expect lacks(["art"]).is_empty()
}

test "an annex key with no size is found by its name alone" {
  key = each("URL--reef", "SHA256--{real_hash}")
  put("/school/art/reef.mp4", "/annex/objects/{key}")
  expect lacks(["art"]) == ["annex:{key}: no_copy -1"]

  put("/usb/{key}", "real")
  expect lacks(["art"]).is_empty()
}

test "the half of a download that an annex keeps isn't the copy" {
  put_link("/school/art/reef.mp4", "../.git/annex/objects/a/b/URL--reef/URL--reef")
  put("/school/.git/annex/tmp/URL--reef", "half")
  expect lacks(["art"]) == ["annex:URL--reef: no_copy -1"]
}

test "a file in an annex that's shorter than its key says isn't real data" {
  object = ".git/annex/objects/a/b/SHA256E-s4--{real_hash}.mp4"
  put_link("/school/art/reef.mp4", "../{object}")
  put("/school/{object}", "re")
  expect lacks(["art"]) == ["sha256:{real_hash}: no_copy 4"]
}

test "an annexed file is here only if the annex has accepted it, and it's whole" {
  key = each("SHA256E-s4--{real_hash}.mp4", "MD5E-s4--abc.txt", "URL--reef")
  object = "objects/a/b/{key}/{key}"
  if each(true, false) {
    put_link("/school/art/reef", "../.git/annex/{object}")
  } else {
    put("/school/art/reef", "/annex/objects/{key}")
  }

  place = each(object, "{each("tmp", "othertmp", "bad", "transfer/failed/download/u")}/{key}")
  contents = each("real", "re", "really")
  put("/school/.git/annex/{place}", contents)

  // A hash shows that the bytes are right, wherever they are.
  is_accepted = place == object or key.starts_with("SHA256")
  is_whole = contents == "real" or key == "URL--reef"
  expect lacks(["art"]).is_empty() == (is_accepted and is_whole)
}

test "an empty file in an annex is real data only if its key says that it's empty" {
  size = each(0, 4)
  object = ".git/annex/objects/a/b/MD5E-s{size}--abc.txt"
  put_link("/school/art/notes.txt", "../{object}")
  put("/school/{object}", "")
  expect lacks(["art"]).is_empty() == (size == 0)
}

test "a web shortcut ends at real data that was downloaded from its address" {
  put_shortcut("/school/art/reef.url", "https://school.example/reef.mp4")
  put("/usb/reef.mp4", "only the name is the same")
  put_download("/usb/other.mp4", "real", "https://school.example/other.mp4")
  put_download("/usb/redirect", "https://cache.example/reef.mp4", "https://school.example/reef.mp4")
  expect lacks(["art"]) == ["https://school.example/reef.mp4: online -1"]

  put_download("/usb/saved.mp4", "real", "https://SCHOOL.example/reef.mp4")
  expect lacks(["art"]).is_empty()
}

test "a search goes on past a folder that it can't look at, and says so" {
  put_pointer("/school/art/reef.mp4")
  put("/usb/locked/notes", "mine")
  put("/usb/open/reef.mp4", "real")
  var survey = Survey.new(given_folders())
  Fs.denied = ["/usb/locked"]
  start = survey.explore("/school", "art/reef.mp4")
  expect survey.graph.nodes[survey.graph.end_of(start)].place == "/usb/open/reef.mp4"
  expect survey.copies.skipped.keys() == ["/usb/locked"]
}

test "a search says so if it can't read a file that may be the copy" {
  if each(true, false) {
    put_pointer("/school/art/reef")
  } else {
    put_shortcut("/school/art/reef", "https://school.example/reef")
  }

  put_download("/usb/locked", "real", "https://school.example/reef")
  file_details.chmod("/usb/locked", 0o000)
  var survey = Survey.new(given_folders())
  start = survey.explore("/school", "art/reef")
  expect survey.graph.nodes[survey.graph.end_of(start)].role is :absent(_, _)
  expect survey.copies.skipped.keys() == ["/usb/locked"]
}

test "a stand-in with an annex key's name and size isn't the copy" {
  put("/school/art/reef.mp4", "/annex/objects/MD5-s4--abc")
  put("/usb/MD5-s4--abc", each("./ab", "\0\0\0\0"))
  expect lacks(["art"]) == ["annex:MD5-s4--abc: no_copy 4"]
}

test "a file that says it's the copy is taken for it only if it has data of its own" {
  address = "https://school.example/reef"
  put("/school/art/reef", each(address, "/annex/objects/URL--reef"))
  contents = each("real", "", "\0\0", "./gone", address)
  put_download("/usb/URL--reef", contents, address)
  expect lacks(["art"]).is_empty() == (contents == "real")
}

test "an empty file isn't the download of an address" {
  put_shortcut("/school/art/rainfall.url", "https://school.example/rainfall.csv")
  put_download("/usb/rainfall.csv", "", "https://school.example/rainfall.csv")
  expect lacks(["art"]) == ["https://school.example/rainfall.csv: online -1"]
}

test "a playlist's part is followed as a shortcut to it would be" with FileInfo = WithHoles {} {
  put("/usb/real", "real")
  put("/usb/blob", "")
  put_hollow("/usb/hollow", 5000)
  put("/usb/song.mp3.part", "half")
  put("/usb/Thumbs.db", [0; 4])
  put("/usb/album/1.mp3", "")
  io.make_folders("/usb/stick")
  put_link("/usb/empty.mp3", "blob")
  put_link("/usb/circle", "circle")
  put_pointer("/usb/pointer")
  put_shortcut("/usb/web", "https://school.example/song")
  name = each(
    "real",
    "blob",
    "hollow",
    "song.mp3",
    "Thumbs.db",
    "album",
    "stick",
    "empty.mp3",
    "circle",
    "pointer",
    "web",
    "gone",
    "../elsewhere",
  )
  put("/school/shortcut", "../usb/{name}")
  put("/school/list.m3u", "#EXTM3U\n../usb/{name}\n")
  expect lacks(["list.m3u"]).is_empty() == (name is "real" | "blob" | "pointer")
  expect lacks(["list.m3u"]) == lacks(["shortcut"])
  expect lacks(["list.m3u", "shortcut"]) == lacks(["shortcut"])
}

test "a playlist goes by its own name and folder, however it's reached" {
  put("/usb/album/list.m3u", "#EXTM3U\nsong.mp3\n")
  put("/school/art/song.mp3", "real")
  match each("link", "shortcut", "folder", "pointer") {
    "link" => put_link("/school/art/list", "/usb/album/list.m3u")
    "shortcut" => put_shortcut("/school/art/list", "file:///usb/album/list.m3u")
    "folder" => put_link("/school/art/list", "/usb/album")
    else => {
      hash = codec.hex(sha256.sha256("#EXTM3U\nsong.mp3\n"))
      put("/school/art/list", "/annex/objects/SHA256-s17--{hash}")
    }
  }

  expect lacks(["art"]) == ["/usb/album/song.mp3: missing"]

  put("/usb/notes.txt", "#EXTM3U\nsong.mp3\n")
  put_link("/school/list.m3u", "/usb/notes.txt")
  expect lacks(["list.m3u"]).is_empty()
}

test "a placeholder isn't looked inside" with FileInfo = WithHoles {} {
  // If this were read, its question marks would name a missing file.
  put_hollow("/school/art/list.m3u", 100, blocks: 0)
  expect lacks(["art"]) == ["/school/art/list.m3u: hollow 100"]

  put("/usb/list.m3u", "#EXTM3U\ngone.mp3\n")
  expect lacks(["/usb"], remote: "/usb") == ["/usb/list.m3u: remote_disk 17"]
}

test "all of a playlist counts, and one that can't be read whole is a dead end" {
  put("/school/list.m3u", "#{" ".repeat(70_000)}\ngone.mp3\nhttps://")
  expect lacks(["list.m3u"])
    == ["/school/gone.mp3: missing", `https://: unreadable("it isn't a whole address")`]

  // The file has been cut short since it was found.
  expect inspect.inside(given_folders(), "/school/list.m3u", 80_000) is :fault(:unreadable(_))
}

test "a part with a name that no file can have is a dead end" {
  put("/school/list.m3u", "#EXTM3U\n{each("a\0b", "file:a%00b", "a".repeat(5000))}\n")
  var survey = Survey.new(given_folders())
  start = survey.explore("/school", "list.m3u")
  expect survey.graph.demand([start], 1).is_blocked
}

// Each source's file, what it lacks, and its rank: real data, a download or neither.
table Source | lacking: Str                    | rank: Int {
  real       | ""                              | 0
  copied     | ""                              | 0
  zeros      | "/school/zeros: zeros 4"        | 1
  web        | "https://a.example/: online -1" | 1
  video      | "/school/blob: empty -1"        | 1
  gone       | "/school/gone: missing"         | 2
  circle     | "/school/circle: loops"         | 2
  album      | "/school/album/1.mp3: empty -1" | 2
}

test "a player uses its first real source, or else its first download, or else its first" {
  put("/school/real", "real")
  put_pointer("/school/copied")
  put("/school/zeros", [0; 4])
  put("/school/web", "https://a.example/")
  put("/school/video", "./film.mp4")
  put("/school/film.mp4", "./blob")
  put("/school/blob", "")
  put("/school/circle", "./circle")
  put("/school/album/1.mp3", "")
  sources = [each(Source.all), each(Source.all), each(Source.real, Source.web, Source.gone)]
  tags = sources[1..].map(source => "<source src={source.name}>").join("")
  put("/school/page.html", "<audio src={sources[0].name}>{tags}</audio>")
  expected = sources.first_where(source => source.rank == 0)
    else sources.first_where(source => source.rank == 1)
    else sources[0]
  expect lacks(["page.html"]).join("\n") == expected.lacking
}

test "a source that one player passes over is still a part where it's needed" {
  put("/school/real", "real")
  other = each("<img src=gone>", "<audio src=gone></audio>", "<source src=gone>")
  put("/school/page.html", "<video src=gone><source src=real></video>{other}")
  expect lacks(["page.html"]) == ["/school/gone: missing"]
}

// A file of zeros has a known size, and an empty PDF has an unknown one.
type SmallSize = Int where 0 <= it <= 3
data SmallFile { is_atlas: Bool, size: SmallSize }

fn SmallFile.put(self, folder: Str, byte: u8) -> Text {
  path = "{folder}/{if @is_atlas { "atlas" } else { "w" }}.pdf"
  put(path, List.filled(@size, byte))
  path
}

test "each absent file is matched with a real one of its own name and size, if there is one" (
  absent: [SmallFile; 4],
  others: [SmallFile; 3],
) {
  var files = Map<Text, SmallFile>()
  for at, file in absent { files[file.put("/school/art/{at}", 0)] = file }
  for at, file in others { files[file.put("/usb/{at}", 'x')] = file }

  var survey = Survey.new(given_folders())
  start = survey.explore("/school", "art")
  lookalikes = survey.lookalikes()
  downloads = survey.graph.demand([start], 1).downloads
  expect downloads.size == absent.size
  for download in downloads {
    wanted = files[survey.graph.nodes[download.id].place]
    fitting = others.filter(other => {
      other.is_atlas == wanted.is_atlas
        and other.size > 0
        and (wanted.size is 0 or other.size == wanted.size)
    })

    match lookalikes.get(download.id) {
      some(path) => expect path.starts_with("/usb/") and fitting.has(files[path])
      none => expect fitting.is_empty()
    }
  }
}
