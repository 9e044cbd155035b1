// How a survey follows the parts of a playlist.
import codec
import io
import sha256
import system { FakeDisk }
import unix { FileControl, FileInfo }
import ./inspect
import ./laptop { WithHoles, given_folders, put, put_hollow, put_link, put_pointer, put_shortcut }
import ./survey { Survey, lacks }

with Fs, Disk, FileInfo, FileControl = FakeDisk.new()

test "a playlist's part is followed as a shortcut to it would be" with FileInfo = WithHoles {} {
  put("/usb/real", "real")
  put("/usb/blob", "")
  put_hollow("/usb/hollow", 5000)
  put("/usb/song.mp3.part", "half")
  put("/usb/Thumbs.db", [0; 4])
  put("/usb/album/1.mp3", "")
  io.make_folders("/usb/stick")
  put_link("/usb/empty.mp3", "blob")
  put_link("/usb/circle", "circle")
  put_pointer("/usb/pointer")
  put_shortcut("/usb/web", "https://school.example/song")
  name = each(
    "real",
    "blob",
    "hollow",
    "song.mp3",
    "Thumbs.db",
    "album",
    "stick",
    "empty.mp3",
    "circle",
    "pointer",
    "web",
    "gone",
    "../elsewhere",
  )
  put("/school/shortcut", "../usb/{name}")
  put("/school/list.m3u", "#EXTM3U\n../usb/{name}\n")
  expect lacks(["list.m3u"]).is_empty() == (name is "real" | "blob" | "pointer")
  expect lacks(["list.m3u"]) == lacks(["shortcut"])
  expect lacks(["list.m3u", "shortcut"]) == lacks(["shortcut"])
}

test "a playlist goes by its own name and folder, however it's reached" {
  put("/usb/album/list.m3u", "#EXTM3U\nsong.mp3\n")
  put("/school/art/song.mp3", "real")
  match each("link", "shortcut", "folder", "pointer") {
    "link" => put_link("/school/art/list", "/usb/album/list.m3u")
    "shortcut" => put_shortcut("/school/art/list", "file:///usb/album/list.m3u")
    "folder" => put_link("/school/art/list", "/usb/album")
    else => {
      hash = codec.hex(sha256.sha256("#EXTM3U\nsong.mp3\n"))
      put("/school/art/list", "/annex/objects/SHA256-s17--{hash}")
    }
  }

  expect lacks(["art"]) == ["/usb/album/song.mp3: missing"]

  put("/usb/notes.txt", "#EXTM3U\nsong.mp3\n")
  put_link("/school/list.m3u", "/usb/notes.txt")
  expect lacks(["list.m3u"]).is_empty()
}

test "a placeholder isn't looked inside" with FileInfo = WithHoles {} {
  // If this were read, its question marks would name a missing file.
  put_hollow("/school/art/list.m3u", 100, blocks: 0)
  expect lacks(["art"]) == ["/school/art/list.m3u: hollow 100"]

  put("/usb/list.m3u", "#EXTM3U\ngone.mp3\n")
  expect lacks(["/usb"], remote: "/usb") == ["/usb/list.m3u: remote_disk 17"]
}

test "all of a playlist counts, and one that can't be read whole is a dead end" {
  put("/school/list.m3u", "#{" ".repeat(70_000)}\ngone.mp3\nhttps://")
  expect lacks(["list.m3u"])
    == ["/school/gone.mp3: missing", `https://: unreadable("it isn't a whole address")`]

  // The file has been cut short since it was found.
  expect inspect.inside(given_folders(), "/school/list.m3u", 80_000) is :fault(:unreadable(_))
}

test "a part with a name that no file can have is a dead end" {
  put("/school/list.m3u", "#EXTM3U\n{each("a\0b", "file:a%00b", "a".repeat(5000))}\n")
  var survey = Survey.new(given_folders())
  start = survey.explore("/school", "list.m3u")
  expect survey.graph.demand([start], 1).is_blocked
}
