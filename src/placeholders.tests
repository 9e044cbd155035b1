import file_details
import system { FakeDisk }
import unix { FileControl, FileInfo }
import ./laptop { put, put_mounts }

with Fs, Disk, FileInfo, FileControl = FakeDisk.new()

// What's suspected of a file on a local disk.
fn suspected(name: Str, size: Size, blocks: Size) -> Absence? {
  put_mounts()
  put("/school/file", "")
  var file = file_details.metadata("/school/file", follow: false) else panic("it was just made")
  file.size = size
  file.blocks = blocks
  var remote = RemoteDisks.new()
  remote.learn(file.device)
  suspicion("/school/{name}", file, remote)
}

test "every byte has to be stored, and no more than that" {
  expect suspected("notes", 0, 0) is none
  expect suspected("notes", 1, 0) == :hollow
  expect suspected("notes", 512, 1) is none
  expect suspected("notes", 513, 1) == :partly_stored
  expect suspected("notes", 513, 8) is none
}

test "a stub or an unfinished download is known by the end of its name" {
  expect suspected(each("a.pdf.nextcloud", "a.pdf.owncloud", ".a.pdf.icloud"), 9, 8) == :sync_stub
  expect suspected(each("a.mp4.part", "a.mp4.crdownload", "A.MP4.PART"), 9, 8) == :unfinished
  expect suspected(each("part", "a.part.mp4", "a.part/notes", "a.parts"), 9, 8) is none
}

test "each format that has a header is a placeholder when it's empty" {
  formats = """
    pdf epub doc docx ppt pptx xls xlsx odt odp ods zip h5p sb3
    mp4 m4v mkv mov avi webm mp3 m4a ogg opus wav flac jpg jpeg png gif webp svg
    """
  name = "a.{each(formats.words().list())}"
  expect suspected(name, 0, 0) == :empty
  expect suspected(name, 1, 8) is none
}
