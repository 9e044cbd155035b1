import codec
import file_details
import sha256
import system { FakeDisk }
import unix { FileControl, FileInfo }
import ./laptop {
  WithHoles, given_folders, put, put_download, put_hollow, put_link, put_pointer, put_shortcut,
  real_hash,
}
import ./survey { Survey, lacks }

with Fs, Disk, FileInfo, FileControl = FakeDisk.new()

test "pointers to the same bytes are one download" {
  put_pointer("/school/art/reef.mp4")
  put_link("/school/music/coral.mp4", "../.git/annex/objects/a/b/SHA256E-s4--{real_hash}.mp4")
  expect lacks(["art", "music"]) == ["sha256:{real_hash}: no_copy 4"]
}

test "a pointer ends at a copy with the right bytes, whatever its name" {
  put_pointer("/school/art/reef.mp4")
  put("/usb/reef.mp4", "fake")
  expect lacks(["art"]) == ["sha256:{real_hash}: no_copy 4"]

  put(each("/usb/old/renamed", "/school/.git/lfs/objects/aa/33/{real_hash}"), "real")
  expect lacks(["art"]).is_empty()
}

test "a hollow file or one outside the given folders isn't a copy" with FileInfo = WithHoles {} {
  put_pointer("/school/art/reef.mp4")
  put_hollow("/usb/reef.mp4", 4)
  put("/elsewhere/reef.mp4", "real")
  put_link("/usb/more", "/elsewhere")
  expect lacks(["art"]) == ["sha256:{real_hash}: no_copy 4"]
}

test "a file of zeros isn't hashed, so it isn't a copy even of zeros" {
  zeros = List.filled(100, u8(0))
  hash = codec.hex(sha256.sha256(zeros))
  put("/school/art/reef.mp4", "/annex/objects/SHA256-s100--{hash}")
  put("/usb/reserved", zeros)
  expect lacks(["art"]) == ["sha256:{hash}: no_copy 100"]
}

test "a file that's found to be zeros after it was indexed is passed over quietly" {
  put_pointer("/school/art/1")
  put("/school/art/2", [0; 100])
  put_shortcut("/school/art/3", "https://school.example/reef")
  var survey = Survey.new(given_folders())
  _ = survey.explore("/school", "art")
  expect survey.index.skipped.is_empty()
}

test "a web shortcut ends at real data that was downloaded from its address" {
  put_shortcut("/school/art/reef.url", "https://school.example/reef.mp4")
  put("/usb/reef.mp4", "only the name is the same")
  put_download("/usb/other.mp4", "real", "https://school.example/other.mp4")
  put_download("/usb/redirect", "https://cache.example/reef.mp4", "https://school.example/reef.mp4")
  expect lacks(["art"]) == ["https://school.example/reef.mp4: online -1"]

  put_download("/usb/saved.mp4", "real", "https://SCHOOL.example/reef.mp4")
  expect lacks(["art"]).is_empty()
}

test "an empty file isn't the download of an address" {
  put_shortcut("/school/art/rainfall.url", "https://school.example/rainfall.csv")
  put_download("/usb/rainfall.csv", "", "https://school.example/rainfall.csv")
  expect lacks(["art"]) == ["https://school.example/rainfall.csv: online -1"]
}

test "a file that says it's the copy is taken for it only if it has data of its own" {
  address = "https://school.example/reef"
  put("/school/art/reef", each(address, "/annex/objects/URL--reef"))
  contents = each("real", "", "\0\0", "./gone", address)
  put_download("/usb/URL--reef", contents, address)
  expect lacks(["art"]).is_empty() == (contents == "real")
}

test "a search goes on past a folder that it can't look at, and says so" {
  put_pointer("/school/art/reef.mp4")
  put("/usb/locked/notes", "mine")
  put("/usb/open/reef.mp4", "real")
  var survey = Survey.new(given_folders())
  Fs.denied = ["/usb/locked"]
  start = survey.explore("/school", "art/reef.mp4")
  expect survey.graph.nodes[survey.graph.end_of(start)].place == "/usb/open/reef.mp4"
  expect survey.index.skipped.keys() == ["/usb/locked"]
}

test "a search says so if it can't read a file that may be the copy" {
  if each(true, false) {
    put_pointer("/school/art/reef")
  } else {
    put_shortcut("/school/art/reef", "https://school.example/reef")
  }

  put_download("/usb/locked", "real", "https://school.example/reef")
  file_details.chmod("/usb/locked", 0o000)
  var survey = Survey.new(given_folders())
  start = survey.explore("/school", "art/reef")
  expect survey.graph.nodes[survey.graph.end_of(start)].role is :absent(_, _)
  expect survey.index.skipped.keys() == ["/usb/locked"]
}

// A file of zeros has a known size, and an empty PDF has an unknown one.
type SmallSize = Int where 0 <= it <= 3
data SmallFile { is_atlas: Bool, size: SmallSize }

fn SmallFile.put(self, folder: Str, byte: u8) -> Text {
  path = "{folder}/{if @is_atlas { "atlas" } else { "w" }}.pdf"
  put(path, List.filled(@size, byte))
  path
}

test "each absent file is matched with a real one of its own name and size, if there is one" (
  absent: [SmallFile; 4],
  others: [SmallFile; 3],
) {
  var files = Map<Text, SmallFile>()
  for at, file in absent { files[file.put("/school/art/{at}", 0)] = file }
  for at, file in others { files[file.put("/usb/{at}", 'x')] = file }

  var survey = Survey.new(given_folders())
  start = survey.explore("/school", "art")
  lookalikes = survey.lookalikes()
  downloads = survey.graph.demand([start], 1).downloads
  expect downloads.size == absent.size
  for download in downloads {
    wanted = files[survey.graph.nodes[download.id].place]
    fitting = others.filter(other => {
      other.is_atlas == wanted.is_atlas
        and other.size > 0
        and (wanted.size is 0 or other.size == wanted.size)
    })

    match lookalikes.get(download.id) {
      some(path) => expect path.starts_with("/usb/") and fitting.has(files[path])
      none => expect fitting.is_empty()
    }
  }
}
