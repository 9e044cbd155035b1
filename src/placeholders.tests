import file_details
import io
import system { FakeDisk }
import unix { FileControl, FileInfo }
import ./formats { readme_endings }
import ./laptop { WithHoles, put, put_hollow, put_link, put_mounts }
import ./survey { lacks }

with Fs, Disk, FileInfo, FileControl = FakeDisk.new()

// What's suspected of a file on a local disk.
fn suspected(name: Str, size: Size, blocks: Size) -> Absence? {
  put_mounts()
  put("/school/file", "")
  var file = file_details.metadata("/school/file", follow: false) else panic("it was just made")
  file.size = size
  file.blocks = blocks
  var remote = RemoteDisks.new()
  remote.learn(file.device)
  suspicion("/school/{name}", file, remote)
}

test "every byte has to be stored, and no more than that" {
  expect suspected("notes", 0, 0) is none
  expect suspected("notes", 1, 0) == :hollow
  expect suspected("notes", 512, 1) is none
  expect suspected("notes", 513, 1) == :partly_stored
  expect suspected("notes", 513, 8) is none
}

test "a stub or an unfinished download is known by the end of its name" {
  expect suspected(each("a.pdf.nextcloud", "a.pdf.owncloud", ".a.pdf.icloud"), 9, 8) == :sync_stub
  expect suspected(each("a.mp4.part", "a.mp4.crdownload", "A.MP4.PART"), 9, 8) == :unfinished
  expect suspected(each("part", "a.part.mp4", "a.part/notes", "a.parts"), 9, 8) is none
}

test "each format that has a header is a placeholder when it's empty" {
  name = "a.{each(readme_endings.words().map(word => Text(word)))}"
  expect suspected(name, 0, 0) == :empty
  expect suspected(name, 1, 8) is none
}

test "a placeholder with several names is one download" with FileInfo = WithHoles {} {
  put_hollow("/school/art/reef", 5000)
  put_link("/school/music/reef", "../art/./reef")
  file_details.make_hard_link("/school/art/reef", "/school/music/same")
  expect lacks(["art", "music", "art/reef"]) == ["/school/art/reef: hollow 5000"]
}

test "each kind of placeholder is charged once for all its hard links"
    with FileInfo = WithHoles {} {
  absence = each(Absence.all)
  var ending = ".mp4", remote: Str? = none
  put("/usb/blob", "")
  match absence {
    :hollow => put_hollow("/usb/blob", 5000)
    :partly_stored => put_hollow("/usb/blob", 5000, blocks: 1)
    :zeros => put("/usb/blob", [0; 100])
    :remote_disk => {
      put("/usb/blob", "real")
      remote = "/usb"
    }
    :empty => {}
    :web_page => {
      put("/usb/blob", "<html>Sign in")
      ending = ".pdf"
    }
    :sync_stub => ending = ".mp4.nextcloud"
    :unfinished => ending = ".mp4.part"
    :online | :no_copy => return  // There's no file to link to.
  }

  // Each lesson has a hard link of its own, or a video that leads to one with no ending.
  for lesson in ["art", "music"] {
    io.make_folders(system.any_path("/school/{lesson}"))
    is_direct = ending != ".mp4" or each(true, false)
    name = if is_direct { "/school/{lesson}/reef{ending}" } else { "/usb/{lesson}" }
    file_details.make_hard_link("/usb/blob", system.any_path(name))
    if not is_direct { put_link("/school/{lesson}/reef.mp4", name) }
  }

  first = lacks(["art"], remote)
  expect first.size == 1 and first[0].contains(": {absence} ")
  expect lacks(["music"], remote).size == 1
  expect lacks(["art", "music"], remote) == first
}

test "an inode on another disk is another file" with FileInfo = WithHoles { inode: 7 } {
  put_hollow("/school/art/reef", 5000)
  put_hollow("/usb/song", 5000)
  put_link("/school/art/song", "/usb/song")
  expect lacks(["art"]) == ["/school/art/reef: hollow 5000"]

  Fs.mount("/usb")
  expect lacks(["art"]) == ["/school/art/reef: hollow 5000", "/usb/song: hollow 5000"]
}

test "a file of zeros is a placeholder, but a disc image isn't" {
  zeros = List.filled(32 * 1024, u8(0))
  put("/school/art/reef.mp4", zeros)
  put("/school/art/atlas.iso", concat([zeros, "\u{1}CD001"]))
  expect lacks(["art"]) == ["/school/art/reef.mp4: zeros 32768"]
}

test "zeros are looked for in the first 64 KiB, and the file is charged in full" {
  put("/school/art/late.mp4", concat([List.filled(65_536, u8(0)), "x"]))
  put("/school/art/in time.mp4", concat([List.filled(65_535, u8(0)), "xx"]))
  expect lacks(["art"]) == ["/school/art/late.mp4: zeros 65537"]
}

test "a reserved file is real data only if less than 64 KiB is left to fill" {
  name = each("reef.mp4", "Atlas.PDF", "unit.zip")
  filled = each(1, 65_536, 100_000)
  left = each(0, 65_535, 65_536, 100_000)
  put("/school/art/{name}", concat([List.filled(filled, u8('x')), List.filled(left, u8(0))]))
  lacking: List<Text> = ["/school/art/{name}: zeros {filled + left}"]
  expect lacks(["art"]) == if left < 65_536 { [] } else { lacking }
}

test "padding or silence at the end of a file isn't taken for a gap" {
  name = each("atlas.iso", "song.wav", "blob")
  put("/school/art/{name}", concat(["header", List.filled(100_000, u8(0))]))
  expect lacks(["art"]).is_empty()
}
