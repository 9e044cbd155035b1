// What `--ignore` leaves out of a survey, and what it spares.
import system { FakeDisk }
import unix { FileControl, FileInfo }
import ./laptop {
  WithHoles, given_folders, put, put_download, put_hollow, put_link, put_pointer, put_shortcut,
}
import ./plan
import ./survey { Survey, lacks }

with Fs, Disk, FileInfo, FileControl = FakeDisk.new()

test "an entry that's left out makes no difference to a lesson" with FileInfo = WithHoles {} {
  path = "/school/art/{each("", "week/")}{each("a.tmp", ".TMP")}"
  put("/usb/films/reef.mp4", "")
  put("/usb/notes", "real")
  match each("stored", "hollow", "shortcut", "folder", "link", "folder link", "broken", "denied") {
    "stored" => put(path, "real")
    "hollow" => put_hollow(path, 5000)
    "shortcut" => put(path, "https://school.example/reef")
    "folder" => put("{path}/reef.mp4", "")
    "link" => put_link(path, "/usb/notes")
    "folder link" => put_link(path, "/usb/films")
    "broken" => put_link(path, "nowhere")
    else => {
      put(path, "real")
      Fs.denied = [path]
    }
  }

  put_link("/school/music/art", "../art")
  expect lacks([each("art", "music")], ignored: ["*.tmp"]) == ["/school/art: empty_folder"]

  put("/school/art/notes", "real")
  expect lacks(["art", "music"], ignored: ["*.tmp"]).is_empty()
}

test "a stand-in that stays is followed to its end, whatever the names on the way" {
  put("/usb/reef.tmp", [0; 4])
  put("/usb/films.tmp/reef.mp4", "")
  put("/usb/films.tmp/old.tmp", [0; 4])
  put_link("/usb/link.tmp", "reef.tmp")
  (target, lacking) = each(
    ("reef.tmp", "/usb/reef.tmp: zeros 4"),
    ("link.tmp", "/usb/reef.tmp: zeros 4"),
    ("gone.tmp", "/usb/gone.tmp: missing"),
    ("films.tmp", "/usb/films.tmp/reef.mp4: empty -1"),
  )
  put("/school/art/notes", "real")
  if each(true, false) {
    put_link("/school/art/reef", "/usb/{target}")
  } else {
    put("/school/art/reef", "/usb/{target}")
  }

  expect lacks(["art"], ignored: ["*.tmp"]) == [lacking]
}

test "a web shortcut and a stub go by their own names" {
  put("/school/art/watch.txt", "https://school.example/reef.mp4")
  put("/school/art/reef.mp4.part", "half")
  online = "https://school.example/reef.mp4: online -1"
  both: List<Text> = ["/school/art/reef.mp4.part: unfinished -1", online]
  expect lacks(["art"], ignored: ["*.mp4", "school.example"]) == both
  expect lacks(["art"], ignored: ["*.part"]) == [online]

  // The empty file stays, so it still needs its download.
  put("/school/art/reef.mp4", "")
  expect lacks(["art"], ignored: ["*.part"]) == both
}

test "a path that the timetable gives is kept for its own row, even if it's missing or a link" {
  put("/school/art/notes", "real")
  put("/school/art/reef.tmp", [0; 4])
  put_link("/school/art/link.tmp", "reef.tmp")
  expect lacks([each("art/reef.tmp", "art/link.tmp")], ignored: ["*"])
    == ["/school/art/reef.tmp: zeros 4"]
  expect lacks(["art/gone.tmp"], ignored: ["*"]) == ["/school/art/gone.tmp: missing"]

  var survey = Survey.new(given_folders(["*.tmp", "art", "school"]))
  _ = survey.explore("/school", "art/reef.tmp")
  start = survey.explore("/school", "art")
  expect survey.graph.demand([start], 1) == plan.Demand { downloads: Set() }
}

test "a copy is found, though its name and its folder's are left out" {
  put_pointer("/school/art/reef.mp4")
  put_shortcut("/school/art/reef.url", "https://school.example/reef")
  put_download("/school/art/old.tmp/reef.tmp", "real", "https://school.example/reef")
  expect lacks(["art"], ignored: ["*.tmp"]).is_empty()
}

test "a part goes by the name that it's given, and not by its folder or where it leads" {
  put("/school/drafts/reef.mp4", "")
  put("/school/drafts/old.tmp", [0; 4])
  put_link("/school/link", "drafts/old.tmp")
  put_link("/school/link.tmp", "drafts/reef.mp4")
  put_link("/school/album", "drafts")
  (part, lacking) = each(
    ("drafts/old.tmp", ""),
    ("drafts/", ""),
    ("link.tmp", ""),
    ("/elsewhere/gone.tmp", ""),
    ("drafts/reef.mp4", "/school/drafts/reef.mp4: empty -1"),
    ("album", "/school/drafts/reef.mp4: empty -1"),
    ("link", "/school/drafts/old.tmp: zeros 4"),
  )
  put("/school/list.m3u", "#EXTM3U\n{part}\n")
  put("/school/page.html", "<embed src='{part}'>")
  expect lacks([each("list.m3u", "page.html")], ignored: ["*.tmp", "drafts"]).join("") == lacking
}

test "a source that's left out isn't chosen, even if it's real data or the only one" {
  put("/school/film.webm", "real")
  put("/school/page.html", "<video src=film.webm><source src=a.mp4><source src=b.ogg></video>")
  expect lacks(["page.html"], ignored: ["*.webm"]) == ["/school/a.mp4: missing"]
  expect lacks(["page.html"], ignored: ["*.webm", "*.mp4"]) == ["/school/b.ogg: missing"]
  expect lacks(["page.html"], ignored: ["*.*"]).is_empty()
}
