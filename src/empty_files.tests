import codec
import file_details
import io
import sha256
import system { FakeDisk }
import unix { FileControl, FileInfo }
import ./laptop { given_folders, put, put_link, put_shortcut }
import ./survey { Survey, lacks }

with Fs, Disk, FileInfo, FileControl = FakeDisk.new()

test "an empty file is a placeholder if its format can't be empty" {
  put("/school/art/my notes.txt", "")
  put("/school/art/Atlas.PDF", "")
  expect lacks(["art"]) == ["/school/art/Atlas.PDF: empty -1"]
}

test "a video that's a link to an empty file with no ending is absent" {
  put("/usb/blob", "")
  put_link("/school/art/reef.mp4", "/usb/blob")
  expect lacks(["art"]) == ["/usb/blob: empty -1"]
}

test "an empty file that's otherwise a dead end is absent as a video" {
  blob = each("/usb/blob", "/usb/blob.url")
  put(blob, "")
  if blob == "/usb/blob" { file_details.chmod("/usb/blob", 0o000) }
  put_link("/school/art/reef.mp4", blob)
  put_link("/school/music/page.txt", blob)
  expect lacks(["art"]) == ["{blob}: empty -1"]
  expect lacks(["music"]) is [line] and line.starts_with("{blob}: unreadable")
}

test "an empty file that's a download by any name is listed once" {
  put("/usb/blob", "")
  put_link("/school/art/reef.mp4", "/usb/blob")
  put_link("/school/music/page.txt", "/usb/blob")
  put("/usb/blob.part", "half")
  expect lacks(["art", "music"]) == ["/usb/blob.part: unfinished -1"]

  io.remove("/usb/blob.part")
  Fs.mount("/usb")
  expect lacks([each("art", "art/reef.mp4"), "music"], remote: "/usb") == ["/usb/blob: empty -1"]
  expect lacks(["music", "art"], remote: "/usb") == ["/usb/blob: remote_disk 0"]
}

test "an empty file is absent from exactly the chains that have a video's name before it" {
  put("/usb/blob", "")
  var paths = List<Text>(), next = "/usb/blob"
  for lesson in 0..3 {
    path = "/school/{lesson}/{each("page.txt", "reef.mp4")}"
    if each(true, false) { put_link(path, next) } else { put_shortcut(path, "file://{next}") }
    paths.push(path)
    next = path
  }

  // The lessons share one chain, so what's found for one mustn't settle it for another.
  var survey = Survey.new(given_folders()), downloads = Set<NodeId>()
  is_named_directly = each(true, false)
  for lesson in each([0, 1, 2], [2, 1, 0], [1, 0, 2], [1, 2, 0]) {
    start = survey.explore("/school", if is_named_directly { paths[lesson] } else { "{lesson}" })
    demand = survey.graph.demand([start], 7)
    has_video = paths[..lesson + 1].any(path => path.ends_with(".mp4"))
    guessed: List<Text> = ["/usb/blob 7"]
    expect not demand.is_blocked
    expect demand.downloads.map(one => "{survey.graph.nodes[one.id].place} {one.bytes}")
      == if has_video { guessed } else { [] }
    downloads.extend(demand.downloads.map(one => one.id))
  }

  expect downloads.size <= 1
}

test "no kind of stand-in for a video or the like can end at an empty file" {
  put("/usb/blob", "")
  path = "/school/art/{each("reef.mp4", "Atlas.PDF", "unit.zip")}"
  hash = codec.hex(sha256.sha256(""))
  if each(true, false) {
    put_link(path, "../.git/annex/objects/a/b/SHA256-s0--{hash}")
  } else {
    put(
      path,
      each(
        "../../usb/blob",
        "[InternetShortcut]\nURL=file:///usb/blob",
        "version https://git-lfs.github.com/spec/v1\noid sha256:{hash}\nsize 0\n",
        "/annex/objects/SHA256-s0--{hash}",
      ),
    )
  }

  expect lacks([each("art", path)]) == ["/usb/blob: empty -1"]
}

test "a folder's name says nothing of the empty files in it" {
  put("/usb/unit/blank", "")
  put_link("/school/art/unit.zip", "/usb/unit")
  put_link("/school/music/blank", "../art/unit.zip/blank")
  expect lacks([each("art", "art/unit.zip", "art/unit.zip/blank", "music")]).is_empty()
}

test "an empty playlist is real data, unless it's reached as a video or the like" {
  put("/school/list.m3u", "")
  put_link("/school/song.mp3", "list.m3u")
  expect lacks(["list.m3u"]).is_empty()
  expect lacks(each(["list.m3u", "song.mp3"], ["song.mp3", "list.m3u"]))
    == ["/school/list.m3u: empty -1"]
}

test "a name before a playlist says nothing of the empty files that it uses" {
  put("/school/blank", "")
  put("/school/list.m3u", "#EXTM3U\nblank\n")
  put_link("/school/song.mp3", "list.m3u")
  expect lacks(["song.mp3"]).is_empty()
}
