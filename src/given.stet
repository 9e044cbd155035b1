// The folders that the user gave. Every look at the disk goes through here, and none follows a
// link.
import codec
import file_details
import io
import sha256
import system
import unix { FileInfo, Metadata }
import ./chains { Absence }
import ./mounts { RemoteDisks }
import ./patterns { Patterns }
import ./placeholders
import ./places
import ./plan { ByteCount }

// `path` has no links in it. `spelling` is what the user wrote.
type Root { path: Text, spelling: Text, folder: io.Folder }

pub type Folders {
  roots: List<Root>,
  remote: RemoteDisks,
  // The files that looked stored, but turned out to have zeros in place of data.
  zeros: Set<FileId> = Set(),
  // The names to leave out of the lessons. They're still listed, since a copy may have any name.
  pub readonly ignored: Patterns,
}

// The same for all the hard links to one file.
pub data FileId { device: Int, inode: Int }

fn id_of(details: Metadata) -> FileId { FileId { device: details.device, inode: details.inode } }

pub type Entry =
  | stored(bytes: ByteCount, FileId)
  | placeholder(Absence, bytes: ByteCount?, FileId)
  | folder
  | link
  | special
  | missing
  | outside

// The size of a file that's known to have all its bytes on the laptop, even if that's none.
pub fn Entry.stored_size(self) -> ByteCount? {
  match self {
    :stored(bytes, _) => bytes
    :placeholder(:empty, _, _) => 0
    else => none
  }
}

pub fn Folders.new(take ignored: Patterns = Patterns.new([])) -> Folders {
  Folders { roots: [], remote: RemoteDisks.new(), ignored }
}

// Returns the folder's real path.
pub fn Folders.add(edit self, path: Path) -> Text {
  folder = io.Folder.open_to_read(path)
  real_path = io.real_path(path)
  @roots.push(Root { path: real_path, spelling: path.display(), folder })
  real_path
}

pub fn Folders.paths(self) -> List<Text> { @roots.map(root => root.path) }

// Whether `path` is on the way down to a given folder, and so is known to be a folder itself.
pub fn Folders.is_on_the_way(self, path: Str) -> Bool {
  @roots.any(root => places.below(path, root.path) is not none)
}

// The user may have named a folder by way of a link, which the survey isn't allowed to look at.
// This replaces that spelling at the start of an absolute path.
pub fn Folders.respell(self, path: Str) -> Text {
  for root in @roots {
    if not root.spelling.starts_with("/") { continue }
    if places.below(root.spelling.trim_suffix("/"), path) is some(rest) {
      return "{root.path}/{rest}"
    }
  }

  path
}

fn Folders.root_of(self, path: Str) -> read Root? {
  @roots.first_where(root => places.below(root.path, path) is not none)
}

fn Root.relative(self, path: Str) -> Text {
  places.below(@path, path) else panic("the path is in this folder")
}

// From now on the file is a placeholder, and isn't opened again.
pub fn Folders.note_zeros(edit self, file: FileId) { @zeros.add(file) }

pub fn Folders.is_zeros(self, file: FileId) -> Bool { @zeros.has(file) }

fn Folders.suspicion(self, path: Str, details: Metadata) -> Absence? {
  if placeholders.suspicion(path, details, @remote) is some(absence) { return absence }
  if @is_zeros(id_of(details)) { :zeros } else { none }
}

pub fn Folders.look(edit self, path: Str) -> Entry {
  claim if succeeds and result is :stored(bytes, _) {
    last file_details.metadata_in returned some(details)
      and details.kind is :file
      and details.size == bytes
      and placeholders.is_all_here(details, @remote)
  }

  // Each disk numbers its own inodes, so it takes both numbers to tell two files apart.
  claim if succeeds and result is :stored(_, file) | :placeholder(_, _, file) {
    last file_details.metadata_in returned some(details)
      and file.device == details.device
      and file.inode == details.inode
  }

  root = @root_of(path) else return :outside
  details = file_details.metadata_in(root.folder, root.relative(path)) else return :missing
  match details.kind {
    :folder => :folder
    :link => :link
    :pipe | :socket | :char_device | :block_device | :unknown => :special
    :file => {
      @remote.learn(details.device)
      file = id_of(details)
      absence = @suspicion(path, details) else return :stored(details.size, file)
      :placeholder(absence, placeholders.real_size(absence, details), file)
    }
  }
}

spec fn is_checked_since_opening(file: io.File, remote: RemoteDisks) -> Bool {
  last file_details.metadata_of<io.File>(checked) returned details
    and identical(checked, file)
    and (details.kind is not :file or placeholders.is_all_here(details, remote))
}

// The one way to open a file in the given folders. A sync program can hollow a file out at any
// time, so this looks again just before it opens the file, and once more before it hands it over.
fn Folders.open_stored(self, path: Str) -> io.File {
  claim never uses files except [io.Folder.open, file_details.metadata_in, file_details.metadata_of]
  claim before io.Folder.open(folder, name) {
    last file_details.metadata_in(folder, name) returned some(details)
      and placeholders.is_all_here(details, @remote)
      and placeholders.suspicion(path, details, @remote) is none
      and not @zeros.has(id_of(details))
  }

  claim if succeeds { is_checked_since_opening(result, @remote) }

  root = @root_of(path) else panic("only what `look` found is opened")
  relative = root.relative(path)
  before =
    file_details.metadata_in(root.folder, relative) else fail root.folder.error(relative, :missing)
  if @suspicion(path, before) is not none { fail root.folder.error(relative, :changed) }

  file = root.folder.open(relative)
  if @suspicion(path, file_details.metadata_of(file)) is not none { fail file.error(:changed) }

  file
}

// How much of a file's start or end is read to judge it. It's enough to get past the 32 KiB of
// zeros that a disc image starts with.
pub const sample_size = 64 * 1024

// The start of a file that `look` found to be stored.
pub fn Folders.read_start(self, path: Str, bytes: Size) -> List<u8> { @read_at(path, 0, bytes) }

pub fn Folders.read_at(self, path: Str, at: Size, bytes: Size) -> List<u8> {
  file = @open_stored(path)
  file.read_exact(at, bytes) else fail file.error(:changed)
}

// The end of a file that `look` found to be stored.
pub fn Folders.read_end(self, path: Str, bytes: Size) -> List<u8> {
  file = @open_stored(path)
  at = Size.of(file.size() - bytes) else fail file.error(:changed)
  file.read_exact(at, bytes) else fail file.error(:changed)
}

// In hexadecimal.
pub fn Folders.sha256_of(self, path: Str) -> Text {
  var hash = sha256.Sha256.new()
  @open_stored(path).read_with(chunk => hash.add(chunk))
  codec.hex(hash.digest())
}

// The address that a file was downloaded from, as `curl --xattr` and some browsers record it.
pub fn Folders.origin_of(self, path: Str) -> Text? {
  file = @open_stored(path)
  match FileInfo.get_attribute(file.handle, "user.xdg.origin.url") {
    :ok(address) => address.utf8_lossy()
    :failed(:missing | :unsupported) => none
    :failed(reason) => fail file.error(reason)
  }
}

// The paths of a folder's entries, sorted.
pub fn Folders.list(self, path: Str) -> List<Text> {
  root = @root_of(path) else panic("only what `look` found is listed")
  root.folder.list_names(root.relative(path)).map(name => places.join(path, name))
}

pub fn Folders.link_target(self, path: Str) -> Text {
  root = @root_of(path) else panic("only what `look` found is followed")
  system.decode_file_name(file_details.link_target_in(root.folder, root.relative(path)))
}

// Reads a file that the command line names, or returns none if it may be a placeholder. It may
// be a pipe, which has no stored data to check.
pub fn read_named_file(path: Path) -> Text? {
  claim never uses files except [
    io.open,
    io.File.read_all,
    file_details.metadata,
    file_details.metadata_of,
    RemoteDisks.learn,
  ]
  claim before io.open(opened) {
    last file_details.metadata(opened, true) returned some(details)
      and any RemoteDisks.learn(remote, _) returned _ {
        details.kind is not :file or placeholders.is_all_here(details, remote)
      }
  }

  claim before io.File.read_all(file, _) {
    any RemoteDisks.learn(remote, _) returned _ { is_checked_since_opening(file, remote) }
  }

  before = file_details.metadata(path, follow: true) else fail io.error(path, :missing)
  var remote = RemoteDisks.new()
  remote.learn(before.device)
  if is_suspect(path, before, remote) { return none }
  file = io.open(path)
  if is_suspect(path, file_details.metadata_of(file), remote) { return none }
  file.read_all().into_text() else fail file.error(:not_utf8)
}

fn is_suspect(path: Path, details: Metadata, remote: RemoteDisks) -> Bool {
  details.kind is :file and placeholders.suspicion(path.display(), details, remote) is not none
}
