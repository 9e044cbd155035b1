import system { FakeDisk }
import unix { FileControl, FileInfo }
import ./laptop { WithHoles, given_folders, list_mount, put, put_hollow, put_link, put_mounts }

with Fs, Disk, FileInfo, FileControl = FakeDisk.new()

test "a file is told from a placeholder by what's stored" with FileInfo = WithHoles {} {
  put("/school/notes", "real")
  put_hollow("/school/video", 100_000)
  put_hollow("/school/tiny", 1)
  put_hollow("/school/half", 100_000, blocks: 195)
  var folders = given_folders()
  expect folders.look("/school/notes") is :stored(4, _)
  expect folders.look("/school/video") is :placeholder(:hollow, some(100_000), _)
  expect folders.look("/school/tiny") is :placeholder(:hollow, some(1), _)
  expect folders.look("/school/half") is :placeholder(:partly_stored, some(100_000), _)
}

test "a file that's hollowed out after the first look isn't read" with FileInfo = WithHoles {} {
  put("/school/notes", "real")
  var folders = given_folders()
  expect folders.look("/school/notes") is :stored(4, _)
  expect folders.read_start("/school/notes", 2) == "re".bytes

  put_hollow("/school/notes", 4)
  expect folders.read_start("/school/notes", 2) fails io.Error { reason: :changed, .. }
}

test "a file that's known to be zeros isn't opened again, by any name" {
  put("/school/reef", [0; 100])
  file_details.make_hard_link("/school/reef", "/school/same")
  var folders = given_folders()
  :stored(_, file) = folders.look("/school/reef") else panic("it looks stored")
  folders.note_zeros(file)
  path = each("/school/reef", "/school/same")
  expect folders.look(path) == :placeholder(:zeros, 100, file)
  expect folders.read_start(path, 100) fails io.Error { reason: :changed, .. }
}

// Makes a hollow file, which the next look at a name will still find stored.
fn put_hollow_just_too_late(path: Str) {
  put(path, "real")
  stored = file_details.metadata(system.any_path(path), follow: true) else panic("it was just made")
  put_hollow(path, 4)
  FileInfo.stat.answer_next(:ok(stored))
}

test "a file that's hollowed out as it's opened isn't read" with FileInfo = WithHoles {} {
  put("/school/notes", "real")
  var folders = given_folders()
  expect folders.look("/school/notes") is :stored(4, _)

  put_hollow_just_too_late("/school/notes")
  expect folders.read_start("/school/notes", 2) fails io.Error { reason: :changed, .. }

  put_hollow_just_too_late("/school/notes")
  expect folders.sha256_of("/school/notes") fails io.Error { reason: :changed, .. }
}

test "a timetable is read only while it's stored" with FileInfo = WithHoles {} {
  put_mounts()
  put("/home/term.csv", "real")
  expect read_named_file("/home/term.csv") == "real"

  put_hollow("/home/term.csv", 4)
  expect read_named_file("/home/term.csv") is none

  put_hollow_just_too_late("/home/term.csv")
  expect read_named_file("/home/term.csv") is none

  put("/home/old.csv", ['c', 'a', 'f', 0xe9])
  expect read_named_file("/home/old.csv") fails io.Error { reason: :not_utf8, .. }
}

test "a file on a remote disk is a placeholder, though it looks stored" {
  put("/school/notes", "real")
  var folders = given_folders()
  expect folders.look("/school/notes") is :stored(4, _)

  // The disk is mounted only now, as autofs would do.
  put("/school/drive/notes", "real")
  Fs.mount("/school/drive")
  list_mount("/school/drive", "nfs4")
  expect folders.read_start("/school/drive/notes", 4) fails io.Error { .. }
  expect folders.look("/school/notes") is :stored(4, _)
  expect folders.look("/school/drive/notes") is :placeholder(:remote_disk, some(4), _)
  expect folders.read_start("/school/drive/notes", 4) fails io.Error { .. }
}

test "the mounts are read once for each disk, and no file is stored if they can't be" {
  put("/school/notes", "real")
  var folders = given_folders()
  Fs.denied = ["/proc/self/mountinfo"]
  expect folders.look("/school/notes") fails io.Error { reason: :denied, .. }

  Fs.denied = []
  expect folders.look("/school/notes") is :stored(4, _)
  Fs.denied = ["/proc/self/mountinfo"]
  expect folders.look("/school/notes") is :stored(4, _)
}

test "a link isn't followed, and nothing outside the given folders is seen" {
  put("/schoolbag/notes", "real")
  put_link("/school/notes", "/schoolbag/notes")
  var folders = given_folders()
  expect folders.list("/school") == ["/school/notes"]
  expect folders.look("/school/notes") == :link
  expect folders.link_target("/school/notes") == "/schoolbag/notes"
  expect folders.look("/schoolbag/notes") == :outside
  expect folders.look("/usb") == :folder
  expect folders.look("/usb/notes") == :missing
}

test "a folder that was named through a link is known by both names" {
  put("/disk/term/notes", "real")
  put_link("/home/term", "/disk/term")
  var folders = Folders.new()
  expect folders.add("/home/term/") == "/disk/term"
  expect folders.respell("/home/term/notes") == "/disk/term/notes"
  expect folders.respell("/home/terms") == "/home/terms"
}
