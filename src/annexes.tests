// The links and pointers of git-annex, and the files that an annex keeps.
import system { FakeDisk }
import unix { FileControl, FileInfo }
import ./laptop { put, put_link, real_hash }
import ./survey { lacks }

with Fs, Disk, FileInfo, FileControl = FakeDisk.new()

test "an annex key with no SHA-256 is found by its name and size" {
  put("/school/art/reef.mp4", "/annex/objects/MD5-s4--abc")
  put("/usb/cut/MD5-s4--abc", "re")
  expect lacks(["art"]) == ["annex:MD5-s4--abc: no_copy 4"]

  put("/usb/whole/MD5-s4--abc", "real")
  expect lacks(["art"]).is_empty()
}

test "an annex key with no size is found by its name alone" {
  key = each("URL--reef", "SHA256--{real_hash}")
  put("/school/art/reef.mp4", "/annex/objects/{key}")
  expect lacks(["art"]) == ["annex:{key}: no_copy -1"]

  put("/usb/{key}", "real")
  expect lacks(["art"]).is_empty()
}

test "the half of a download that an annex keeps isn't the copy" {
  put_link("/school/art/reef.mp4", "../.git/annex/objects/a/b/URL--reef/URL--reef")
  put("/school/.git/annex/tmp/URL--reef", "half")
  expect lacks(["art"]) == ["annex:URL--reef: no_copy -1"]
}

test "a file in an annex that's shorter than its key says isn't real data" {
  object = ".git/annex/objects/a/b/SHA256E-s4--{real_hash}.mp4"
  put_link("/school/art/reef.mp4", "../{object}")
  put("/school/{object}", "re")
  expect lacks(["art"]) == ["sha256:{real_hash}: no_copy 4"]
}

test "an annexed file is here only if the annex has accepted it, and it's whole" {
  key = each("SHA256E-s4--{real_hash}.mp4", "MD5E-s4--abc.txt", "URL--reef")
  object = "objects/a/b/{key}/{key}"
  if each(true, false) {
    put_link("/school/art/reef", "../.git/annex/{object}")
  } else {
    put("/school/art/reef", "/annex/objects/{key}")
  }

  place = each(object, "{each("tmp", "othertmp", "bad", "transfer/failed/download/u")}/{key}")
  contents = each("real", "re", "really")
  put("/school/.git/annex/{place}", contents)

  // A hash shows that the bytes are right, wherever they are.
  is_accepted = place == object or key.starts_with("SHA256")
  is_whole = contents == "real" or key == "URL--reef"
  expect lacks(["art"]).is_empty() == (is_accepted and is_whole)
}

test "an empty file in an annex is real data only if its key says that it's empty" {
  size = each(0, 4)
  object = ".git/annex/objects/a/b/MD5E-s{size}--abc.txt"
  put_link("/school/art/notes.txt", "../{object}")
  put("/school/{object}", "")
  expect lacks(["art"]).is_empty() == (size == 0)
}

test "a stand-in with an annex key's name and size isn't the copy" {
  put("/school/art/reef.mp4", "/annex/objects/MD5-s4--abc")
  put("/usb/MD5-s4--abc", each("./ab", "\0\0\0\0"))
  expect lacks(["art"]) == ["annex:MD5-s4--abc: no_copy 4"]
}
