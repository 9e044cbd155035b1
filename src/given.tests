import system { FakeDisk }
import unix { FileControl, FileInfo }
import ./laptop { WithHoles, given_folders, put, put_hollow, put_link }

with Fs, Disk, FileInfo, FileControl = FakeDisk.new()

test "a file is told from a placeholder by what's stored" with FileInfo = WithHoles {} {
  put("/school/notes", "real")
  put_hollow("/school/video", 100_000)
  put_hollow("/school/tiny", 1)
  put_hollow("/school/half", 100_000, blocks: 195)
  folders = given_folders()
  expect folders.look("/school/notes") is :stored(4, _)
  expect folders.look("/school/video") is :placeholder(:hollow, some(100_000), _)
  expect folders.look("/school/tiny") is :placeholder(:hollow, some(1), _)
  expect folders.look("/school/half") is :placeholder(:partly_stored, some(100_000), _)
}

test "a file that's hollowed out after the first look isn't read" with FileInfo = WithHoles {} {
  put("/school/notes", "real")
  folders = given_folders()
  expect folders.read_start("/school/notes", 2) == "re".bytes

  put_hollow("/school/notes", 4)
  expect folders.read_start("/school/notes", 2) fails io.Error { reason: :changed, .. }
}

// Makes a hollow file, which the next look at a name will still find stored.
fn put_hollow_just_too_late(path: Str) {
  put(path, "real")
  stored = file_details.metadata(system.any_path(path), follow: true) else panic("it was just made")
  put_hollow(path, 4)
  FileInfo.stat.answer_next(:ok(stored))
}

test "a file that's hollowed out as it's opened isn't read" with FileInfo = WithHoles {} {
  folders = given_folders()
  put_hollow_just_too_late("/school/notes")
  expect folders.read_start("/school/notes", 2) fails io.Error { reason: :changed, .. }

  put_hollow_just_too_late("/school/notes")
  expect folders.sha256_of("/school/notes") fails io.Error { reason: :changed, .. }
}

test "a timetable is read only while it's stored" with FileInfo = WithHoles {} {
  put("/home/term.csv", "real")
  expect read_named_file("/home/term.csv", RemoteDisks {}) == "real"

  put_hollow("/home/term.csv", 4)
  expect read_named_file("/home/term.csv", RemoteDisks {}) is none

  put_hollow_just_too_late("/home/term.csv")
  expect read_named_file("/home/term.csv", RemoteDisks {}) is none

  put("/home/old.csv", ['c', 'a', 'f', 0xe9])
  expect read_named_file("/home/old.csv", RemoteDisks {}) fails io.Error { reason: :not_utf8, .. }
}

test "a file on a remote disk is a placeholder, though it looks stored" {
  io.make_folders("/school/drive")
  Fs.mount("/school/drive")
  put("/school/drive/notes", "real")
  put("/school/notes", "real")
  drive = file_details.metadata("/school/drive", follow: false) else panic("it was just made")
  var folders = Folders.new(RemoteDisks { devices: Set.of([drive.device]) })
  _ = folders.add("/school")
  expect folders.look("/school/notes") is :stored(4, _)
  expect folders.look("/school/drive/notes") is :placeholder(:remote_disk, some(4), _)
  expect folders.read_start("/school/drive/notes", 4) fails io.Error { .. }
}

test "a link isn't followed, and nothing outside the given folders is seen" {
  put("/schoolbag/notes", "real")
  put_link("/school/notes", "/schoolbag/notes")
  folders = given_folders()
  expect folders.list("/school") == ["/school/notes"]
  expect folders.look("/school/notes") == :link
  expect folders.link_target("/school/notes") == "/schoolbag/notes"
  expect folders.look("/schoolbag/notes") == :outside
  expect folders.look("/usb") == :folder
  expect folders.look("/usb/notes") == :missing
}

test "a folder that was named through a link is known by both names" {
  put("/disk/term/notes", "real")
  put_link("/home/term", "/disk/term")
  var folders = Folders.new(RemoteDisks {})
  expect folders.add("/home/term/") == "/disk/term"
  expect folders.respell("/home/term/notes") == "/disk/term/notes"
  expect folders.respell("/home/terms") == "/home/terms"
}
