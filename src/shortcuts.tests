import system { FakeDisk }
import unix { FileControl, FileInfo }
import ./laptop { Encoding, encoded, put, put_shortcut }
import ./survey { lacks }

with Fs, Disk, FileInfo, FileControl = FakeDisk.new()

const reef = Address.web("https://school.example/reef.mp4?a=1&b=2")

pub fn url_file(address: Str) -> Address? {
  read("/a.url", "[InternetShortcut]\r\nURL={address}\r\n")
}

table Sample | name: Str   | contents: Str {
  windows    | "a.url"     | "\u{feff}[DEFAULT]\r\nURL=x\r\n[InternetShortcut]\r\nurl=https://school.example/reef.mp4?a=1&b=2\r\n"
  linux      | "a.desktop" | "#!/usr/bin/env xdg-open\n[Desktop Entry]\nType=Link\nURL = https://school.example/reef.mp4?a=1&b=2"
  kde        | "a.desktop" | "[Desktop Entry]\nType=Link\nURL[$e]=https://school.example/reef.mp4?a=1&b=2"
  browser    | "a.desktop" | "[Desktop Entry]\nType=Application\nExec=chromium \"--app=https://school.example/reef.mp4?a=1&b=2\""
  mac        | "a.webloc"  | "<?xml?><plist><dict><key>URL</key>\n<string>https://school.example/reef.mp4?a=1&amp;b=2</string>"
  google     | "a.gdoc"    | `{"url": "https:\/\/school.example\/reef.mp4?a=1&b=2"}`
  page       | "a.html"    | `<html><META content="0; URL='https://school.example/reef.mp4?a=1&amp;b=2'" HTTP-EQUIV=Refresh>`
  bare       | "reef.mp4"  | "https://school.example/reef.mp4?a=1&b=2\n"
}

test "each kind of shortcut gives its address" {
  sample = each(Sample.all)
  expect read(sample.name, sample.contents) == reef
}

test "a shortcut to a file on the laptop gives its path" {
  expect url_file(
    each("file:///a/b%20c", "FILE://localhost/a/b c", "file:/a/b%20c#page=2", "/a/b c")
  ) == :path("/a/b c")
  expect url_file("file:///a/100%") == :path("/a/100%")
  expect url_file("file://server/a") == :web("file://server/a")
  expect read("a.html", `<meta http-equiv="refresh" content="0;url=../b%20c.html?x">`)
    == :path("../b c.html")
  expect read("reef.mp4", "../films/reef.mp4") == :path("../films/reef.mp4")
  expect read("reef.mp4", "/media/reef.mp4\n") == :path("/media/reef.mp4")
}

test "a file with only an address may have any of the usual schemes" {
  expect read("reef.mp4", "http://school.example/reef") == :web("http://school.example/reef")
  expect read("reef.txt", each("FILE:///media/reef", "file:/media/reef")) == :path("/media/reef")
  expect read("reef.mp4", "file:///media/reef.mp4") == :path("/media/reef.mp4")
}

test "a file with only an address is a shortcut, however it's typed and saved" {
  scheme = each("http", "HTTPS", "Https", "ftp", "smb", "davs")
  text = "{scheme}://school.example/Reef{each("", "\r\n")}"
  expect read(each("watch.txt", "reef.mp4"), encoded(text, each(Encoding.all)))
    == :web("{scheme.lower_ascii()}://school.example/Reef")
}

test "a video with only an address is a shortcut, even if that has a space" {
  expect read("reef.mp4", "https://school.example/the reef")
    == :web("https://school.example/the%20reef")
}

test "a link to a video is followed, wherever it leads and however it's written as a file" {
  start = each("", "./", "../", "/", "/2027/", "the films/", ".hidden/")
  target = "{start}{each("reef.mp4", "The Reef.MOV")}"
  mac_link = "XSym\n{target.size.zero_pad(4)}\n{"0".repeat(32)}\n{target}\n".pad_end(1067)
  expect read("reef.mp4", each(target, mac_link)) == :path(target)
}

test "a link into an annex is followed, whatever its format and depth" {
  target = "{each("", "../")}.git/annex/objects/a/b/MD5-s4--abc/MD5-s4--abc"
  expect read(each("reef.mp4", "notes.txt", "notes"), target) == :path(target)
}

test "a file that only mentions another isn't a link" {
  expect read("notes.txt", each("watch reef.mp4", "reef.mp4", ".git/annex/objects/")) is none
  expect read("unit.zip", "PK\u{3}\u{4}\0\0reef.mp4") is none
}

test "a redirect is read as a browser would read it" {
  tag = each(
    `<meta id="urlRedirect" http-equiv="refresh" content="0; url=https://school.example/Cook's">`,
    `<meta http-equiv="refresh" content="0; https://school.example/Cook's">`,
    `<meta http-equiv="refresh" content="0.5, URL = &quot;https://school.example/Cook's&quot;">`,
    `<meta content=0;url=https://school.example/Cook's http-equiv=refresh>`,
    `<meta http-equiv="refresh" content="0; url=//school.example/Cook's">`,
    `<meta http-equiv="refresh" content="0; url=https://school.example/Cook's">`,
  )
  expect read("a.html", tag) == :web("https://school.example/Cook's")
}

test "a redirect that a browser wouldn't see isn't followed" {
  tag = `<meta http-equiv="refresh" content="0; url=old.html">`
  page = each("<!-- {tag} -->", "<textarea>{tag}</textarea>", "<script>tag = '{tag}'</script>")
  expect read("a.html", "<html>{page}<p>Today's lesson") is none
}

test "a page that redirects is a shortcut only if it has up to 4 KiB" {
  tag = `<meta http-equiv="refresh" content="0;url=b.html">`
  expect read("a.html", tag + "x".repeat(4096 - tag.size)) == :path("b.html")
  expect read("a.html", tag + "x".repeat(4097 - tag.size)) is none
}

test "a damaged shortcut isn't taken for real data" {
  expect read(each("a.url", "a.webloc", "a.gdoc"), each("", "nonsense", "\{}")) is some(:unclear(_))
  expect url_file(each("", "mailto:teacher@school.example", "https://")) is some(:unclear(_))
  expect read("a.url", "https://school.example/cut-sho", is_whole: false) is some(:unclear(_))
  expect read("a.desktop", "[Desktop Entry]\nType=Link") is some(:unclear(_))
}

test "a file with a shortcut's name is never real data" {
  endings = "url website webloc lnk gdoc gsheet gslides gdraw gform gsite gmap gjam gtable gscript glink gvid"
  name = "a.{each(endings.words().list())}"
  expect read(name, "nonsense", is_whole: each(true, false)) is some(:unclear(_))
}

test "a Google document with no address is known by its id" {
  expect read("a.gsheet", `{"doc_id": "abc"}`) == :web("https://drive.google.com/open?id=abc")
}

test "an ordinary file isn't a shortcut" {
  contents = each(
    "",
    "https://school.example is where the videos are",
    "https://school.example\nhttps://library.example",
    "// a comment, with a / in it",
    "[Desktop Entry]\nType=Application\nExec=calculator",
    `<meta http-equiv="refresh" content="30"><a href="x?url=y">`,
    `{"url": "https://school.example"}`,
  )
  expect read("notes.txt", contents) is none
}

test "damage doesn't make the reader panic" (sample: Sample, position: u8, new_byte: u8?) {
  var contents = copy sample.contents.bytes
  at = Int(position) % contents.size
  if new_byte is some(byte) { contents[at] = byte } else { contents.truncate(at) }
  shortcut = read(sample.name, contents)
  if is_named_as_shortcut(sample.name) { expect shortcut is not none }
}

// A .lnk file with an ID list, link info and a name before its relative path.
fn windows_link(flags: u32, path: Str) -> List<u8> {
  var link: List<u8> = [0x4c, 0, 0, 0, 0x01, 0x14, 0x02, 0]
  link.grow_to(20, 0)
  link.put_le32(flags)
  link.grow_to(76, 0)
  link.extend([2, 0, 0, 0, 6, 0, 0, 0, 9, 9, 1, 0, 'n', 0])
  link.put_le16(u16(path.char_count()))
  for char in path.chars { link.put_le16(u16(Int(char))) }
  link
}

test "a Windows link gives its relative path, and is unreadable without one" {
  link = windows_link(0x8f, `..\films\café.mp4`)
  expect read("a.lnk", link) == :path("../films/café.mp4")
  expect read("a.lnk", windows_link(0x87, "")) is some(:unclear(_))
  expect read("a.lnk", link[..each(0..link.size)]) is some(:unclear(_))
}

test "a Windows link may have its path in single bytes" {
  var link = windows_link(0x08, "")
  link.truncate(76)
  link.extend([4, 0, 'a', '\\', 'b', 0xe9])
  expect read("a.lnk", link) == :path("a/bé")
}

test "a Mac's binary shortcut may have a short or a long address" {
  start = concat(["bplist00", [0xd1, 1, 2], "SURL"])
  long = "http://a.au/{"b".repeat(244)}"
  expect read("a.webloc", concat([start, [0x5d], "http://a.au/b", [8]])) == :web("http://a.au/b")
  expect read("a.webloc", concat([start, [0x5f, 0x11, 1, 0], long, [8]])) == :web(long)
}

test "a Mac's binary files are told apart" {
  start = concat(["bplist00", [0xd1, 1, 2], "SURL"])
  expect read("a.webloc", concat([start, [0x5f, 0x10, 24], "https://school.example/a", [8, 11]]))
    == :web("https://school.example/a")
  expect read("a.webloc", concat([start, [0x5f, 0x10, 24], "https://"])) is some(:unclear(_))
  expect read("reef", "book\0\0\0\0mark\0\0\0\0") is some(:unclear(_))
  expect read("._a.webloc", [0, 5, 0x16, 7, 0, 2]) is none
}

test "a shortcut is followed if it has up to 64 KiB" {
  put("/school/art/reef.txt", "https://school.example/reef".pad_start(65_536))
  expect lacks(["art"]) == ["https://school.example/reef: online -1"]
}

test "shortcuts to one address are one download" {
  put_shortcut("/school/art/reef.url", "https://school.example/reef#start")
  put("/school/music/reef.txt", "https://School.Example/reef")
  expect lacks(["art", "music"]) == ["https://school.example/reef: online -1"]
}

test "a link that git has written as a file is still followed" {
  put("/school/art/reef.mp4", "films/reef.mp4")
  put("/school/coral.mp4", ".git/annex/objects/a/b/MD5-s4--abc/MD5-s4--abc")
  expect lacks(["art", "coral.mp4"])
    == ["/school/art/films/reef.mp4: missing", "annex:MD5-s4--abc: no_copy 4"]
}

test "an address typed with a capital is a shortcut, and so is a Google map" {
  put("/school/art/watch.txt", "Https://school.example/reef")
  put("/school/art/trip.gmap", `{"doc_id": "abc"}`)
  expect lacks(["art"])
    == ["https://drive.google.com/open?id=abc: online -1", "https://school.example/reef: online -1"]
}
