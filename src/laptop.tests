// Helpers that put files on a test's disk.
import file_details
import io
import system
import unix { FileControl, FileInfo, Metadata }
import ./given { Folders }
import ./patterns { Patterns }

fn with_folders_made(path: Str) -> Path {
  io.make_folders(system.any_path(path.cut_last('/').0))
  system.any_path(path)
}

pub fn put(path: Str, contents: [u8]) { io.save(with_folders_made(path), contents) }

// The ways that an editor may save a text.
pub type Encoding = utf8 | utf8_with_mark | utf16_little | utf16_big

pub fn encoded(ascii: Str, encoding: Encoding) -> List<u8> {
  match encoding {
    :utf8 => copy ascii.bytes
    :utf8_with_mark => concat(["\u{feff}", ascii])
    :utf16_little => concat([[0xff, 0xfe], ascii.bytes.flat_map(byte => [byte, u8(0)])])
    :utf16_big => concat([[0xfe, 0xff], ascii.bytes.flat_map(byte => [u8(0), byte])])
  }
}

// Makes a file of `size` bytes, of which `WithHoles` says that only `blocks` are stored.
pub fn put_hollow(path: Str, size: Size, blocks: u8 = 0) {
  put(path, List.filled(size, u8('?')))
  file_details.chown(system.any_path(path), none, first_hole_group + blocks)
}

const first_hole_group = 1000

// The fake disk counts a hole as stored, so a hollow file's group stands for its count of blocks.
// It also never gives files on two disks the same inode, so `inode` gives them all that one.
pub data WithHoles { inode: Int? = none }

fn WithHoles.adjusted(self, take details: Metadata) -> Metadata {
  if details.kind is :file { details.inode = @inode else details.inode }
  if details.group >= first_hole_group { details.blocks = details.group - first_hole_group }
  details
}

pub WithHoles is FileInfo {
  fn stat(self, at: system.At, follow: Bool) -> FileInfo.stat {
    match FileInfo.stat(at, follow) {
      :ok(details) => :ok(@adjusted(details))
      :failed(reason) => :failed(reason)
    }
  }

  fn stat_of(self, f: system.OpenFile) -> FileInfo.stat_of {
    match FileInfo.stat_of(f) {
      :ok(details) => :ok(@adjusted(details))
      :failed(reason) => :failed(reason)
    }
  }

  forward id_of, open_parent, read_folder, read_names, read_link_in, disk_space, get_attribute
  forward read_attributes, check_access, has_writer_in, real_path_of, take_cause, forget_causes
  forward are_new_files_private
}

pub fn put_link(path: Str, target: Str) {
  file_details.make_symlink(system.any_path(target), with_folders_made(path))
}

pub fn put_shortcut(path: Str, address: Str) { put(path, "[InternetShortcut]\nURL={address}\n") }

// of "real"
pub const real_hash = "aa33996d60e89311b4d1a920dae03c6d7fa3ae1956c52662e273aad4683e577f"

pub fn put_pointer(path: Str) {
  put(path, "version https://git-lfs.github.com/spec/v1\noid sha256:{real_hash}\nsize 4\n")
}

pub fn put_download(path: Str, contents: Str, origin: Str) {
  put(path, contents)
  file = io.open_to_write(system.any_path(path))
  expect FileControl.set_attribute(file.handle, "user.xdg.origin.url", origin) == :done
}

pub const mounts_path = "/proc/self/mountinfo"
pub const one_local_disk = "32 2 254:0 / / rw - ext4 /dev/vda rw\n"

pub fn put_mounts() { put(mounts_path, one_local_disk) }

// Lists the disk that holds `path` as being of the given kind.
pub fn list_mount(path: Str, kind: Str) {
  details = file_details.metadata(system.any_path(path), follow: false) else panic("it exists")
  device = "{details.device >> 8}:{details.device & 0xff}"
  put(mounts_path, "40 32 {device} / /mnt rw - {kind} school rw\n")
}

// Gives the survey /school and /usb, and nothing else.
pub fn given_folders(ignored: [Text] = []) -> Folders {
  put_mounts()
  io.make_folders("/school")
  io.make_folders("/usb")
  var folders = Folders.new(Patterns.new(ignored))
  _ = folders.add("/school")
  _ = folders.add("/usb")
  folders
}
