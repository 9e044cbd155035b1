import io
import system { FakeDisk }
import unix { FileControl, FileInfo }
import ./laptop { WithHoles, put, put_hollow, put_link }
import ./survey { lacks }

with Fs, Disk, FileInfo, FileControl = FakeDisk.new()

test "an empty folder is a dead end only if something points to it" {
  put("/school/art/notes", "real")
  io.make_folders("/school/art/my work/drafts")
  expect lacks(["art"]).is_empty()
  expect lacks(["art/my work"]) == ["/school/art/my work: empty_folder"]

  put_link("/school/art/stick", "/usb")
  expect lacks(["art"]) == ["/usb: empty_folder"]
}

test "git's own files are left out" {
  put("/school/art/notes", "real")
  put_link("/school/art/.git/gone", "nowhere")
  expect lacks(["art"]).is_empty()

  name = each(".github", "unit.git", ".hidden")
  put("/school/art/{name}/reef.mp4", "")
  expect lacks(["art"]) == ["/school/art/{name}/reef.mp4: empty -1"]
}

const housekeeping: List<Text> = [
  ".gitkeep", ".keep", ".gitignore", ".gitattributes", ".directory", ".DS_Store", "Thumbs.db",
  "desktop.ini", "._reef.mp4", "._",
]

test "a housekeeping file makes no difference to a lesson" with FileInfo = WithHoles {} {
  name = each(housekeeping)
  path = "/school/art/{each("", "week/")}{each(name, name.upper_ascii(), name.lower_ascii())}"
  put("/usb/notes", "real")
  match each("empty", "stored", "zeros", "hollow", "shortcut", "link", "broken link") {
    "empty" => put(path, "")
    "stored" => put(path, "settings")
    "zeros" => put(path, [0; 4])
    "hollow" => put_hollow(path, 5000)
    "shortcut" => put(path, "https://school.example/reef")
    "link" => put_link(path, "/usb/notes")
    else => put_link(path, "nowhere")
  }

  put_link("/school/music/art", "../art")
  expect lacks(["art"]) == ["/school/art: empty_folder"]
  expect lacks(["music"]) == ["/school/art: empty_folder"]

  put("/school/art/notes", "real")
  expect lacks(["art", "music"]).is_empty()
}

test "a file with a housekeeping name is surveyed if something names it" {
  name = each(housekeeping)
  put("/school/art/notes", "real")
  put("/school/art/{name}", [0; 4])
  put_link("/school/link", "art/{name}")
  put("/school/shortcut", "./art/{name}")
  expect lacks(["art", each("art/{name}", "link", "shortcut")]) == ["/school/art/{name}: zeros 4"]
}

test "a folder with a housekeeping name is part of the lesson, and so is a link to one" {
  name = each(housekeeping)
  put("/school/art/{name}/reef.mp4", "")
  put_link("/school/music/{name}", "../art")
  expect lacks([each("art", "music")]) == ["/school/art/{name}/reef.mp4: empty -1"]
}

test "a name that's only like a housekeeping one is part of the lesson" {
  name = each("keep", ".keeper", "my.gitignore", "Thumbs.db.txt", "_reef", ".a._b", "._a.ICLOUD")
  put("/school/art/{name}", [0; 4])
  expect lacks(["art"]).map(line => line.cut(':').0) == ["/school/art/{name}"]
}

test "what can't be looked at isn't taken for housekeeping, since it may be a folder" {
  put("/school/art/notes", "real")
  put("/school/art/.keep/reef.mp4", "")
  Fs.denied = ["/school/art/.keep"]
  expect lacks(["art"]) == [`/school/art/.keep: unreadable("access is denied")`]
}
