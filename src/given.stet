// The folders that the user gave. Every look at the disk goes through here, and none follows a
// link.
import file_details
import io
import system
import ./chains { Absence }
import ./placeholders
import ./places
import ./plan { ByteCount }

// `path` has no links in it. `spelling` is what the user wrote.
type Root { path: Text, spelling: Text, folder: io.Folder }

pub type Folders { roots: List<Root> }

// The same for all the hard links to one file.
pub data FileId { device: Int, inode: Int }

pub type Entry =
  | stored(bytes: ByteCount)
  | placeholder(Absence, bytes: ByteCount?, FileId)
  | folder
  | link
  | special
  | missing
  | outside

pub fn Folders.new() -> Folders { Folders { roots: [] } }

// Returns the folder's real path.
pub fn Folders.add(edit self, path: Path) -> Text {
  folder = io.Folder.open_to_read(path)
  real_path = io.real_path(path)
  @roots.push(Root { path: real_path, spelling: path.display(), folder })
  real_path
}

// Whether `path` is on the way down to a given folder, and so is known to be a folder itself.
pub fn Folders.is_on_the_way(self, path: Str) -> Bool {
  @roots.any(root => places.below(path, root.path) is not none)
}

// The user may have named a folder by way of a link, which the survey isn't allowed to look at.
// This replaces that spelling at the start of an absolute path.
pub fn Folders.respell(self, path: Str) -> Text {
  for root in @roots {
    if not root.spelling.starts_with("/") { continue }
    if places.below(root.spelling.trim_suffix("/"), path) is some(rest) {
      return "{root.path}/{rest}"
    }
  }

  path
}

fn Folders.root_of(self, path: Str) -> read Root? {
  @roots.first_where(root => places.below(root.path, path) is not none)
}

fn Root.relative(self, path: Str) -> Text {
  places.below(@path, path) else panic("the path is in this folder")
}

pub fn Folders.look(self, path: Str) -> Entry {
  root = @root_of(path) else return :outside
  details = file_details.metadata_in(root.folder, root.relative(path)) else return :missing
  match details.kind {
    :folder => :folder
    :link => :link
    :pipe | :socket | :char_device | :block_device | :unknown => :special
    :file => if placeholders.suspicion(path, details) is some(absence) {
      file = FileId { device: details.device, inode: details.inode }
      :placeholder(absence, placeholders.real_size(absence, details), file)
    } else {
      :stored(details.size)
    }
  }
}

// The paths of a folder's entries, sorted.
pub fn Folders.list(self, path: Str) -> List<Text> {
  root = @root_of(path) else panic("only what `look` found is listed")
  root.folder.list_names(root.relative(path)).map(name => places.join(path, name))
}

pub fn Folders.link_target(self, path: Str) -> Text {
  root = @root_of(path) else panic("only what `look` found is followed")
  system.decode_file_name(file_details.link_target_in(root.folder, root.relative(path)))
}

// Reads a file that the command line names, or returns none if it may be a placeholder.
pub fn read_named_file(path: Path) -> Text? {
  details = file_details.metadata(path, follow: true) else fail io.error(path, :missing)
  if details.kind is :file and placeholders.suspicion(path.display(), details) is not none {
    return none
  }

  io.read_text(path)
}
