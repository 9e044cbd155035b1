import ./laptop { Encoding, encoded }

fn addresses(format: Format, contents: [u8]) -> List<Address> {
  read(format, contents).map(part => part.address)
}

test "a playlist is known by its own ending, in either case" {
  expect format_of(each("/a/b.m3u", "/a/b.M3U8", "/a/b.txt.m3U")) == :playlist
  expect format_of(each("/a/m3u", "/a.m3u/b", "/a/b.m3u.part", "/a/b.pls")) is none
}

test "each line of a playlist is a part, however it was saved" {
  lines = ["one.mp3", "#EXTINF:60,Two", "", " \t", "  two words.mp3\t", "  # no", "one.mp3", "end"]
  text = lines.join(each("\n", "\r\n", "\r"))
  expect addresses(:playlist, encoded(text, each(Encoding.all)))
    == [:path("one.mp3"), :path("two words.mp3"), :path("end")]
}

test "a playlist's path is taken as written, but for its backslashes" {
  line = each("a #1?.mp3", "100%25.mp3", "a&amp;b.mp3", "//host/a.mp3", "data:a.mp3", "mms://a/b")
  expect addresses(:playlist, line) == [:path(line)]
  expect addresses(:playlist, `..\songs\a.mp3`) == [:path("../songs/a.mp3")]
  expect addresses(:playlist, `C:\Music\a.mp3`) == [:path("C:/Music/a.mp3")]
}

test "a playlist's line may be an address" {
  expect addresses(:playlist, "RTSP://School.example/a b#t=5")
    == [:web("rtsp://school.example/a%20b")]
  local = each("file:///usb/a%20b", "FILE://LocalHost/usb/a b?x", "file:/usb/a%20b#t=5")
  expect addresses(:playlist, local) == [:path("/usb/a b")]
  expect addresses(:playlist, "file://server/a") == [:web("file://server/a")]
  unclear = each("https://", "https:///a.mp3", "file:", "file://")
  expect addresses(:playlist, unclear) == [:unclear(unclear)]
}

test "bytes that aren't UTF-8 stand for themselves, and hide nothing after them" {
  name = concat(["/caf", [0xe9]])
  expect addresses(:playlist, concat([each("", "file://"), name, "\nnext"]))
    == [:path(system.decode_file_name(name)), :path("next")]

  // This has half of a surrogate pair.
  expect addresses(:playlist, [0xff, 0xfe, '#', 0, 0, 0xd8, '\n', 0, 'a', 0]) == [:path("a")]
}
