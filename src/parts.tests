import system
import ./laptop { Encoding, encoded }

fn named_in(format: Format, contents: [u8]) -> List<Address> {
  read(format, contents).map(part => part.address)
}

test "each line of a playlist is a part, however it was saved" {
  lines = ["one.mp3", "#EXTINF:60,Two", "", " \t", "  two words.mp3\t", "  # no", "one.mp3", "end"]
  text = lines.join(each("\n", "\r\n", "\r"))
  expect named_in(:playlist, encoded(text, each(Encoding.all)))
    == [:path("one.mp3"), :path("two words.mp3"), :path("end")]
}

test "a playlist's path is taken as written, but for its backslashes" {
  line = each("a #1?.mp3", "100%25.mp3", "a&amp;b.mp3", "//host/a.mp3", "data:a.mp3", "mms://a/b")
  expect named_in(:playlist, line) == [:path(line)]
  expect named_in(:playlist, `..\songs\a.mp3`) == [:path("../songs/a.mp3")]
  expect named_in(:playlist, `C:\Music\a.mp3`) == [:path("C:/Music/a.mp3")]
}

test "a playlist's line may be an address" {
  expect named_in(:playlist, "RTSP://School.example/a b#t=5")
    == [:web("rtsp://school.example/a%20b")]
  local = each("file:///usb/a%20b", "FILE://LocalHost/usb/a b?x", "file:/usb/a%20b#t=5")
  expect named_in(:playlist, local) == [:path("/usb/a b")]
  expect named_in(:playlist, "file://server/a") == [:web("file://server/a")]
  unclear = each("https://", "https:///a.mp3", "file:", "file://")
  expect named_in(:playlist, unclear) == [:unclear(unclear)]
}

test "bytes that aren't UTF-8 stand for themselves, and hide nothing after them" {
  name = concat(["/caf", [0xe9]])
  expect named_in(:playlist, concat([each("", "file://"), name, "\nnext"]))
    == [:path(system.decode_file_name(name)), :path("next")]

  // This has half of a surrogate pair.
  expect named_in(:playlist, [0xff, 0xfe, '#', 0, 0, 0xd8, '\n', 0, 'a', 0]) == [:path("a")]
}

// Each way to name a part, with @ for the value, and whether an online address counts there.
table Naming  | markup: Str                                  | counts_online: Bool {
  image       | `<img alt="a > b" src="@">`                  | true
  video       | `<video src="@"></video>`                    | true
  audio       | `<AUDIO SRC='@'></AUDIO>`                    | true
  source      | `<source src=@>`                             | true
  track       | `<track src="@" />`                          | true
  iframe      | `<iframe src = "@"></iframe>`                | true
  frame       | `<frameset><frame src="@"></frameset>`       | true
  plugin      | `<noscript><embed src="@"></noscript>`       | true
  object      | `<object src="no" data="@"></object>`        | true
  script      | `<script src="@"></script>`                  | false
  style_sheet | `<link href="@" rel="alternate StyleSheet">` | false
  anchor      | `<a href="@">More</a>`                       | false
}

test "each tag names a local part, and only some name an online one" {
  naming = each(Naming.all)
  local = each("/usb/a.pdf", "file:///usb/a.pdf#page=2")
  expect named_in(:page, encoded(naming.markup.replace("@", local), each(Encoding.all)))
    == [:path("/usb/a.pdf")]

  online: List<Address> = [:web("https://school.example/a.pdf")]
  value = each("HTTPS://school.example/a.pdf", "//School.example/a.pdf#page=2")
  expect named_in(:page, naming.markup.replace("@", value))
    == if naming.counts_online { online } else { [] }
}

test "an empty value, or one with another scheme, is no part" {
  value = each("", "?a.pdf", "#a.pdf", "data:a.pdf", "About:blank", "mailto:a.pdf", "x-1://a/b.pdf")
  expect named_in(:page, each(Naming.all).markup.replace("@", value)).is_empty()
}

test "comments, scripts and other tags name nothing" {
  markup = each(
    `<!-- <img src="a.png"> -->`,
    `<script>document.write('<img src="a.png">')</script>`,
    `<textarea><img src="a.png"></textarea>`,
    `&lt;img src="a.png"&gt;`,
    `<link rel="icon" href="a.png"><link href="a.css"><link rel="stylesheets" href="a.css">`,
    `<a href="home.html?a.pdf"><a href="a.pdf/"><a name="a.pdf">`,
    `<img data-src="a.png" srcset="a.png 2x"><base href="a.png"><p src="a.png">`,
  )
  expect named_in(:page, concat([markup, `<img src="after">`])) == [:path("after")]
}

test "only a player's own src and sources are its alternatives" {
  page = """
    <source src=before>
    <video src=a><track src=words><source src=b><img src=still>
      <audio><source src=c></audio>
    <source src=d></VIDEO>
    <source src=after></video>
    <audio src=a /><video src=e>
    """
  expect read(:page, page).map(part => "{part.address} {part.player else -1}") == [
    `path("before") -1`,
    `path("a") 0`,
    `path("words") -1`,
    `path("b") 0`,
    `path("still") -1`,
    `path("c") 1`,
    `path("d") 0`,
    `path("after") -1`,
    `path("a") 2`,
    `path("e") 3`,
  ]
}

fn refresh(content: Str) -> Text {
  `<meta http-equiv=refresh content="@">`.replace("@", content)
}

test "a refresh's address is a part in its place, and is read as any other value is" {
  (value, address) = each(
    (`wiki\Help:a%20b.html?t=1:30`, Address.path("wiki/Help:a b.html")),
    ("//A.example/quiz#top", Address.web("https://a.example/quiz")),
  )
  page = "\n <img src=before>{refresh("5; url={value}")}<img src=after>"
  expect named_in(:page, encoded(page, each(Encoding.all)))
    == [:path("before"), address, :path("after")]
  expect named_in(:page, refresh(each("5", "5; url=#top", "5; url=about:blank"))).is_empty()
}

test "a refresh is a part only if a browser may follow it, with or without scripts" {
  page = "<noscript>{refresh("0;plain")}</noscript>{refresh("0;next")}{refresh("9;never")}"
  expect named_in(:page, page) == [:path("plain"), :path("next")]
}

fn image_at(value: [u8]) -> Address {
  [address] = named_in(:page, concat([`<img src="`, value, `">`])) else panic("it has one part")
  address
}

test "a local value is read as a browser would read it" {
  expect image_at("a&amp;b%20c+d.png?x#y") == :path("a&b c+d.png")
  expect image_at("100% sure%20%23%3F%2520.png") == :path("100% sure #?%20.png")
  expect image_at(" \n pics\\a\r\n\tb.png ") == :path("pics/ab.png")
  expect image_at(each("caf%C3%A9", "caf&eacute;", "café", "file:café")) == :path("café")
  expect image_at(concat(["caf", [0xe9]])) == image_at("caf%E9")

  // None of these has a scheme.
  name = each("at 10:30.png", "10:30.png", "./a:b.png", ":a")
  expect image_at(name) == :path(name)
}

test "an online value is read as a browser would read it" {
  value = each("https://A.example", " //a.example", `\\a.example`, "https:/a.example")
  expect image_at(`@\b?c=\&amp;d&copy=1#top`.replace("@", value))
    == :web(`https://a.example/b?c=\&d&copy=1`)
  expect image_at(each("//", "https://")) == :unclear("https://")
}

test "a link to a PDF goes by its decoded name" {
  expect named_in(:page, `<a href="a%23b%2EPDF?x.html">`) == [:path("a#b.PDF")]
  expect named_in(:page, `<a href="file://server/a.pdf?x">`) == [:web("file://server/a.pdf?x")]
}

test "a local part goes by the last name in its path, as decoded" {
  value = each("a b", "../x/a%20b?c/d#e/f", `x\a b`, "x%2Fa b", "file:///x/a%20b", "a b/", "a b/./")
  expect image_at(value).name() == "a b"
  expect named_in(:playlist, `x\a%20b?#1`)[0].name() == "a%20b?#1"
  expect image_at(each("/", ".", "./", "..", "a/..", "https://")).name() == ""
}

test "an online part goes by its host alone" {
  (written, host) = each(("A.example", "a.example"), ("10.0.0.1", "10.0.0.1"), ("[::1]", "[::1]"))
  site = "{each("", "me@", "me:p@ss@")}{written}{each("", ":", ":8443")}"
  rest = each("", "/b.gif", "?u=me@b.example:1/c", "#/me@b:1", "/https://b.example/")
  expect image_at("{each("//", "ftp://", "file://")}{site}{rest}").name() == host
  expect named_in(:playlist, "https://{site}{rest}")[0].name() == host
}

test "no page or playlist makes the reader panic" (contents: List<u8>, value: Text) {
  for part in read(each(Format.all), contents) { _ = part.address.name() }
  _ = addresses.in_page("{each("", "file:", "file://", "//", "a:")}{value}")?.name()
}
