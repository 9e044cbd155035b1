import system { FakeDisk }
import unix { FileControl, FileInfo }
import ./laptop { put, put_link }
import ./survey { lacks }

with Fs, Disk, FileInfo, FileControl = FakeDisk.new()

// The endings of a PDF, video or the like, as README.md gives them.
pub const readme_endings = """
  pdf epub rtf doc docx ppt pptx pps ppsx xls xlsx odt odp ods zip h5p sb3
  mp4 m4v mkv mov avi webm wmv mpg mpeg ogv flv 3gp
  mp3 m4a ogg oga opus wav flac aac wma
  jpg jpeg png gif webp svg bmp tif tiff heic avif
  """

test "every rule about a PDF, video or the like holds for each such ending, and for no other" {
  others = "txt csv ts iso"
  ending = each("{readme_endings} {others}".words().map(word => Text(word)))
  name = "reef.{each(ending, ending.upper_ascii())}"
  put("/school/empty/{name}", "")
  put("/usb/blob", "")
  put_link("/school/linked/{name}", "/usb/blob")
  put("/school/page/index.html", "<a href={name}>Watch</a>")
  put("/school/path/{name}", "films/{name}")
  put("/school/unfilled/{name}", concat(["header", List.filled(65_536, u8(0))]))

  var expected: List<Text> = [
    "/school/empty/{name}: empty -1",
    "/school/page/{name}: missing",
    "/school/path/films/{name}: missing",
    "/school/unfilled/{name}: zeros 65542",
    "/usb/blob: empty -1",
  ]
  if ending is "wav" | "bmp" | "tif" | "tiff" {
    expected.retain(line => not line.contains("zeros"))
  }

  if others.words().has(ending) { expected.clear() }
  expect lacks(["empty", "linked", "page", "path", "unfilled"]) == expected
}

test "a page or a playlist is known by its own ending, in either case" {
  expect format_of(each("/a/b.html", "/a/b.HTM")) == :page
  expect format_of(each("/a/b.xhtml", "/a/b.html.part")) is none
  expect format_of(each("/a/b.m3u", "/a/b.M3U8", "/a/b.txt.m3U")) == :playlist
  expect format_of(each("/a/m3u", "/a.m3u/b", "/a/b.m3u.part", "/a/b.pls")) is none
}
