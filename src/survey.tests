import codec
import file_details
import io
import sha256
import system { FakeDisk }
import unix { FileControl, FileInfo }
import ./laptop {
  Encoding, WithHoles, encoded, given_folders, list_mount, put, put_download, put_hollow, put_link,
  put_mounts, put_shortcut, real_hash,
}

with Fs, Disk, FileInfo, FileControl = FakeDisk.new()

// What the lessons at `paths` lack between them, as the place and role of each such node. The
// disk that holds `remote` is a network's.
pub fn lacks(paths: [Str], remote: Str? = none, ignored: [Text] = []) -> List<Text> {
  var survey = Survey.new(given_folders(ignored)), starts = List<NodeId>()
  if remote is some(path) { list_mount(path, "nfs4") }
  for path in paths { starts.push(survey.explore("/school", path)) }
  survey.graph.reach(starts)
    .filter_map(id => {
      node = survey.graph.nodes[id]
      match node.role {
        :absent(absence, bytes) => "{node.place}: {absence} {bytes else -1}"
        :fault(fault) => "{node.place}: {fault}"
        :local_data(_) | :folder(_) | :stand_in(_, _) => none
      }
    })
    .sorted()
}

test "a link to a folder brings in all that the folder lacks" with FileInfo = WithHoles {} {
  put("/school/art/notes", "real")
  put_link("/school/art/films", "/usb/films")
  put_link("/usb/films/back", "/school/art")
  put_link("/usb/films/old/gone", "nowhere")
  put_hollow("/usb/films/reef", 5000)
  put_hollow("/usb/unwanted", 5000)
  expect lacks(["art"]) == ["/usb/films/old/nowhere: missing", "/usb/films/reef: hollow 5000"]
}

test "a placeholder with several names is one download" with FileInfo = WithHoles {} {
  put_hollow("/school/art/reef", 5000)
  put_link("/school/music/reef", "../art/./reef")
  file_details.make_hard_link("/school/art/reef", "/school/music/same")
  expect lacks(["art", "music", "art/reef"]) == ["/school/art/reef: hollow 5000"]
}

test "each kind of placeholder is charged once for all its hard links"
    with FileInfo = WithHoles {} {
  absence = each(Absence.all)
  var ending = ".mp4", remote: Str? = none
  put("/usb/blob", "")
  match absence {
    :hollow => put_hollow("/usb/blob", 5000)
    :partly_stored => put_hollow("/usb/blob", 5000, blocks: 1)
    :zeros => put("/usb/blob", [0; 100])
    :remote_disk => {
      put("/usb/blob", "real")
      remote = "/usb"
    }
    :empty => {}
    :web_page => {
      put("/usb/blob", "<html>Sign in")
      ending = ".pdf"
    }
    :sync_stub => ending = ".mp4.nextcloud"
    :unfinished => ending = ".mp4.part"
    :online | :no_copy => return  // There's no file to link to.
  }

  // Each lesson has a hard link of its own, or a video that leads to one with no ending.
  for lesson in ["art", "music"] {
    io.make_folders(system.any_path("/school/{lesson}"))
    is_direct = ending != ".mp4" or each(true, false)
    name = if is_direct { "/school/{lesson}/reef{ending}" } else { "/usb/{lesson}" }
    file_details.make_hard_link("/usb/blob", system.any_path(name))
    if not is_direct { put_link("/school/{lesson}/reef.mp4", name) }
  }

  first = lacks(["art"], remote)
  expect first.size == 1 and first[0].contains(": {absence} ")
  expect lacks(["music"], remote).size == 1
  expect lacks(["art", "music"], remote) == first
}

test "an inode on another disk is another file" with FileInfo = WithHoles { inode: 7 } {
  put_hollow("/school/art/reef", 5000)
  put_hollow("/usb/song", 5000)
  put_link("/school/art/song", "/usb/song")
  expect lacks(["art"]) == ["/school/art/reef: hollow 5000"]

  Fs.mount("/usb")
  expect lacks(["art"]) == ["/school/art/reef: hollow 5000", "/usb/song: hollow 5000"]
}

test "what can't be checked isn't taken for real data" {
  put("/school/art/locked", "real")
  put("/elsewhere/notes", "real")
  put_link("/school/art/notes", "/elsewhere/notes")
  put_link("/school/art/top", "/")
  file_details.make_pipe("/school/art/pipe", 0o600)
  Fs.denied = ["/school/art/locked"]
  expect lacks(["art", "music"]) == [
    "/: outside",
    "/elsewhere/notes: outside",
    `/school/art/locked: unreadable("access is denied")`,
    "/school/art/pipe: not_a_file",
    "/school/music: missing",
  ]
}

test "no entry of a large folder is passed over" {
  for n in 0..300 { put("/school/art/{n}.mp4", "") }
  expect lacks(["art"]).size == 300
}

test "a file that goes missing after its folder was listed is a dead end" {
  var folders = given_folders()
  expect inspect.at_path(edit folders, "/school/gone") is :fault(:missing)
}

test "a link may spell a given folder as the user did" {
  put_mounts()
  put("/disk/term/notes", "real")
  put_link("/disk/term/art", "/home/term/notes")
  put_link("/home/term", "/disk/term")
  var folders = Folders.new()
  _ = folders.add("/home/term")
  var survey = Survey.new(folders)
  start = survey.explore("/disk/term", "art")
  expect survey.graph.nodes[survey.graph.end_of(start)].role is :local_data(_)
}

test "a lesson's path is called a link exactly when it goes through one" {
  put("/school/art/reef.mp4.part", "half")
  put("/school/art/empty.mp4", "")
  put("/school/art/empty.mp4.part", "half")
  put_link("/school/art/song.mp3", "song.mp3.part")
  put("/school/art/song.mp3.part", "half")
  put_link("/school/music", "art")
  folder = each("art", "music")
  name = each("reef.mp4", "empty.mp4", "song.mp3", "gone.mp4")
  var survey = Survey.new(given_folders())
  start = survey.explore("/school", "{folder}/{name}")
  is_link = survey.graph.nodes[start].role is :stand_in(:link, _)
  expect is_link == (folder == "music" or name == "song.mp3")
}

test "a file of zeros is a placeholder, but a disc image isn't" {
  zeros = List.filled(32 * 1024, u8(0))
  put("/school/art/reef.mp4", zeros)
  put("/school/art/atlas.iso", concat([zeros, "\u{1}CD001"]))
  expect lacks(["art"]) == ["/school/art/reef.mp4: zeros 32768"]
}

test "zeros are looked for in the first 64 KiB, and the file is charged in full" {
  put("/school/art/late.mp4", concat([List.filled(65_536, u8(0)), "x"]))
  put("/school/art/in time.mp4", concat([List.filled(65_535, u8(0)), "xx"]))
  expect lacks(["art"]) == ["/school/art/late.mp4: zeros 65537"]
}

test "a reserved file is real data only if less than 64 KiB is left to fill" {
  name = each("reef.mp4", "Atlas.PDF", "unit.zip")
  filled = each(1, 65_536, 100_000)
  left = each(0, 65_535, 65_536, 100_000)
  put("/school/art/{name}", concat([List.filled(filled, u8('x')), List.filled(left, u8(0))]))
  lacking: List<Text> = ["/school/art/{name}: zeros {filled + left}"]
  expect lacks(["art"]) == if left < 65_536 { [] } else { lacking }
}

test "padding or silence at the end of a file isn't taken for a gap" {
  name = each("atlas.iso", "song.wav", "blob")
  put("/school/art/{name}", concat(["header", List.filled(100_000, u8(0))]))
  expect lacks(["art"]).is_empty()
}

// The endings of a PDF, video or the like, as README.md gives them.
const media_endings = """
  pdf epub rtf doc docx ppt pptx pps ppsx xls xlsx odt odp ods zip h5p sb3
  mp4 m4v mkv mov avi webm wmv mpg mpeg ogv flv 3gp
  mp3 m4a ogg oga opus wav flac aac wma
  jpg jpeg png gif webp svg bmp tif tiff heic avif
  """

test "every rule about a PDF, video or the like holds for each such ending, and for no other" {
  others = "txt csv ts iso"
  ending = each("{media_endings} {others}".words().map(word => Text(word)))
  name = "reef.{each(ending, ending.upper_ascii())}"
  put("/school/empty/{name}", "")
  put("/usb/blob", "")
  put_link("/school/linked/{name}", "/usb/blob")
  put("/school/page/index.html", "<a href={name}>Watch</a>")
  put("/school/path/{name}", "films/{name}")
  put("/school/unfilled/{name}", concat(["header", List.filled(65_536, u8(0))]))

  var expected: List<Text> = [
    "/school/empty/{name}: empty -1",
    "/school/page/{name}: missing",
    "/school/path/films/{name}: missing",
    "/school/unfilled/{name}: zeros 65542",
    "/usb/blob: empty -1",
  ]
  if ending is "wav" | "bmp" | "tif" | "tiff" {
    expected.retain(line => not line.contains("zeros"))
  }

  if others.words().has(ending) { expected.clear() }
  expect lacks(["empty", "linked", "page", "path", "unfilled"]) == expected
}

test "a web page is real data only under a name that a page may have" {
  name = "reef.{each("{media_endings} html txt".words().map(word => Text(word)))}"
  put("/school/art/{name}", "<html><p>Sign in to get {each("it.\n", "/files/reef.pdf")}")
  may_be_page = name is "reef.doc" | "reef.xls" | "reef.ppt" | "reef.html" | "reef.txt"
  expect lacks(["art"]).join("") == if may_be_page { "" } else { "/school/art/{name}: web_page -1" }
}

// How a file's text starts, and whether that makes it a web page.
table Opening | written: Str            | is_page: Bool {
  doctype     | "<!DOCTYPE html"        | true
  lower_case  | "<!doctype HTML PUBLIC" | true
  tag         | "<html"                 | true
  upper_case  | "<HTML lang=en>"        | true
  blank       | ""                      | false
  cut_short   | "<!doctype htm"         | false
  picture     | "<!DOCTYPE svg>"        | false
  later       | "%PDF-1.4 <html>"       | false
}

test "a web page is known by its start, however it was saved and however much space is before it" {
  opening = each(Opening.all)
  blanks = " \t\r\n".repeat(each(0, 1, 8190, 16_382, 16_383, 40_000)) + each(" ", "\n\n")
  rest = each("", " ".repeat(70_000))
  put("/school/art/a.pdf", encoded("{blanks}{opening.written}{rest}", each(Encoding.all)))
  expect lacks(["art"]).join("")
    == if opening.is_page { "/school/art/a.pdf: web_page -1" } else { "" }
}

test "a web page that's named as a PDF is no copy of anything" {
  page = "<html>Sign in"
  hash = codec.hex(sha256.sha256(page))
  (stand_in, lacking) = each(
    ("https://school.example/atlas", "https://school.example/atlas: online -1"),
    ("/annex/objects/MD5E-s13--abc.pdf", "annex:MD5E-s13--abc.pdf: no_copy 13"),
    ("/annex/objects/SHA256E-s13--{hash}.pdf", "sha256:{hash}: no_copy 13"),
  )
  put("/school/art/atlas", stand_in)
  put_download("/usb/MD5E-s13--abc.pdf", page, "https://school.example/atlas")
  expect lacks(["art"]) == [lacking]
}

test "a web page that's named as a PDF is one download, and a real one may be suggested for it" {
  put("/school/art/atlas.pdf", "<html>Sign in")
  put_link("/school/link", "art/atlas.pdf")
  file_details.make_hard_link("/school/art/atlas.pdf", "/school/same.pdf")
  file_details.make_hard_link("/school/art/atlas.pdf", "/school/same.html")
  expect lacks(["art", "link", "same.pdf"]) == ["/school/art/atlas.pdf: web_page -1"]

  put("/usb/old/atlas.pdf", "<html>Sign in again")
  put("/usb/whole/atlas.pdf", "%PDF")
  var survey = Survey.new(given_folders())
  _ = survey.explore("/school", "art")
  expect survey.lookalikes().values() == ["/usb/whole/atlas.pdf"]

  // Under a page's name, the same file is real data.
  start = survey.explore("/school", "same.html")
  expect survey.graph.nodes[start].role is :local_data(_)
}

test "a stand-in that can't be followed is a dead end" {
  put("/school/art/pointer", "version https://git-lfs.github.com/spec/v1\noid sha256:ab")
  put("/school/art/damaged.url", "nonsense")
  put("/school/art/long.url", "https://school.example/{"a".repeat(70_000)}")
  put("/school/art/long.txt", "https://school.example/{"a".repeat(70_000)}\nand other words")
  unclear = `unreadable("it's a shortcut, but where it leads isn't clear")`
  expect lacks(["art"]) == [
    "/school/art/damaged.url: {unclear}",
    "/school/art/long.url: {unclear}",
    `/school/art/pointer: unreadable("it's a damaged pointer")`,
  ]
}

test "a folder that can't be listed is a dead end, however it's reached" {
  put("/school/art/notes", "real")
  put("/school/art/locked/notes", "real")
  put_link("/school/music/more", "../art/locked")
  file_details.chmod("/school/art/locked", 0o100)
  expect lacks([each("art", "art/locked", "music")])
    == [`/school/art/locked: unreadable("access is denied")`]
}

test "a shortcut is followed if it has up to 64 KiB" {
  put("/school/art/reef.txt", "https://school.example/reef".pad_start(65_536))
  expect lacks(["art"]) == ["https://school.example/reef: online -1"]
}

test "shortcuts to one address are one download" {
  put_shortcut("/school/art/reef.url", "https://school.example/reef#start")
  put("/school/music/reef.txt", "https://School.Example/reef")
  expect lacks(["art", "music"]) == ["https://school.example/reef: online -1"]
}

test "a chain of several kinds is followed to its end" with FileInfo = WithHoles {} {
  put_shortcut("/school/art/reef.url", "file:///usb/link")
  put_link("/usb/link", "films/pointer")
  put("/usb/films/pointer", "./reef.mp4")
  put_hollow("/usb/films/reef.mp4", 5000)
  expect lacks(["art"]) == ["/usb/films/reef.mp4: hollow 5000"]

  io.remove("/usb/films/reef.mp4")
  put("/usb/films/reef.mp4", "real")
  expect lacks(["art"]).is_empty()
}

test "a link that git has written as a file is still followed" {
  put("/school/art/reef.mp4", "films/reef.mp4")
  put("/school/coral.mp4", ".git/annex/objects/a/b/MD5-s4--abc/MD5-s4--abc")
  expect lacks(["art", "coral.mp4"])
    == ["/school/art/films/reef.mp4: missing", "annex:MD5-s4--abc: no_copy 4"]
}

test "an address typed with a capital is a shortcut, and so is a Google map" {
  put("/school/art/watch.txt", "Https://school.example/reef")
  put("/school/art/trip.gmap", `{"doc_id": "abc"}`)
  expect lacks(["art"])
    == ["https://drive.google.com/open?id=abc: online -1", "https://school.example/reef: online -1"]
}

test "shortcuts that lead to each other are a dead end" {
  put_shortcut("/school/art/ping.url", "file:///school/art/link")
  put_link("/school/art/link", "pong.url")
  put_shortcut("/school/art/pong.url", "ping.url")
  expect lacks(["art"]) == ["/school/art/pong.url: loops"]
}

test "a file of text means the same, however an editor saved it" {
  text = each(
    "version https://git-lfs.github.com/spec/v1\noid sha256:{real_hash}\nsize 4\n",
    "version https://git-lfs.github.com/spec/v1\noid sha256:ab",
    "/annex/objects/SHA256E-s4--{real_hash}.mp4\n",
    "/annex/objects/MD5-s4--abc",
    "/annex/objects/",
    "../.git/annex/objects/a/b/MD5-s4--abc/MD5-s4--abc",
    "[InternetShortcut]\nURL=https://school.example/reef\n",
    "[Desktop Entry]\nType=Link\nURL=file:///usb/reef\n",
    "version 2 of my essay\n",
  )
  put("/school/art/reef", text)
  plain = lacks(["art"])
  expect plain.is_empty() == text.contains("essay")

  put("/school/art/reef", encoded(text.replace("\n", each("\n", "\r\n")), each(Encoding.all)))
  expect lacks(["art"]) == plain
}
