// Searches the given folders for the real thing that a pointer or a web shortcut stands for.
import ./addresses
import ./given { FileId, Folders }
import ./inspect
import ./places
import ./plan { ByteCount }
import ./pointers { Content }

data StoredFile { path: Text, bytes: ByteCount, id: FileId }

// Whether it could be a copy of something with this size. A download that failed at its start
// leaves an empty file, so that isn't a copy of something whose size is unknown.
fn StoredFile.could_have(self, bytes: ByteCount?) -> Bool {
  if bytes is none { @bytes > 0 } else { bytes == @bytes }
}

// An index of the stored files and unfinished downloads, which is filled in only as far as the
// searches need.
pub type Copies {
  by_name: Map<Text, List<StoredFile>> = Map(),
  unhashed_by_size: Map<ByteCount, List<Text>> = Map(),
  by_content: Map<Content, Text> = Map(),
  by_origin: Map<Text, List<Text>> = Map(),
  unfinished: Map<FileId, List<Text>> = Map(),
  // Thousands of stand-ins may share a name, such as index.html, so each search is made once.
  found_by_name: Map<(Text, ByteCount?), Text?> = Map(),
  has_listed: Bool = false,
  has_read_origins: Bool = false,
  // Paths that couldn't be searched, so a copy there would be missed.
  pub readonly skipped: Set<Text> = Set(),
}

pub fn Copies.new() -> Copies { Copies {} }

fn Copies.list_files(edit self, edit folders: Folders) {
  if @has_listed { return }
  @has_listed = true

  var paths = Set.of(folders.paths()), done = 0
  while done < paths.size {
    path = Text(paths.key_at(done))
    done += 1
    {
      match folders.look(path) {
        :folder => paths.extend(folders.list(path))
        :stored(bytes, id) => {
          @by_name.get_or_insert(places.name(path), []).push(StoredFile { path, bytes, id })
          @unhashed_by_size.get_or_insert(bytes, []).push(path)
        }
        :placeholder(:unfinished, _, id) => @unfinished.get_or_insert(id, []).push(path)
        :placeholder(_, _, _) | :link | :special | :missing | :outside => {}
      }
    } catch _ {
      @skipped.add(path)
    }
  }
}

// The path of a file that holds `content`.
pub fn Copies.with_content(edit self, edit folders: Folders, content: Content) -> Text? {
  match content.name {
    :sha256(_) => @with_hash(edit folders, content)
    :annex_key(key) => @named(edit folders, key, content.bytes)
  }
}

// Only files of the right size are hashed, and each at most once.
fn Copies.with_hash(edit self, edit folders: Folders, content: Content) -> Text? {
  // Only a file's start or end shows that it's filled with zeros, and then the rest mustn't be
  // read.
  claim before Folders.sha256_of(_, path) {
    last inspect.at_path(_, path, _) returned finding and finding is not :placeholder(_, _, _)
  }

  @list_files(edit folders)
  bytes = try content.bytes
  while not @by_content.has(content) {
    edit candidates = try @unhashed_by_size.get(bytes)
    path = try candidates.pop()
    if inspect.at_path(edit folders, path) is :placeholder(_, _, _) { continue }
    hex = folders.sha256_of(path) catch _ {
      @skipped.add(path)
      continue
    }

    @by_content[Content { name: :sha256(hex), bytes }] = path
  }

  @by_content[content]
}

// The path of real data with this name, and with this size if that's known.
pub fn Copies.named(edit self, edit folders: Folders, name: Str, bytes: ByteCount?) -> Text? {
  @list_files(edit folders)
  search = (Text(name), bytes)
  if @found_by_name.get(search) is some(known) { return known }

  files = try @by_name.get(name)
  found: Text? = files.first_where(file => {
    file.could_have(bytes)
      and not pointers.is_annex_leftover(file.path)
      and is_real(edit folders, file.path)
  })?.path

  @found_by_name[search] = found
  found
}

// The path of a file that says that it was downloaded from `address`.
pub fn Copies.downloaded_from(edit self, edit folders: Folders, address: Str) -> Text? {
  @list_files(edit folders)
  @read_origins(folders)
  paths = try @by_origin.get(address)
  paths.first_where(path => is_real(edit folders, path))
}

fn Copies.read_origins(edit self, folders: Folders) {
  if @has_read_origins { return }
  @has_read_origins = true

  for _, files in @by_name {
    for file in files {
      if not file.could_have(none) or folders.is_zeros(file.id) { continue }
      origin = folders.origin_of(file.path) catch _ {
        @skipped.add(file.path)
        continue
      }

      address = addresses.web_address(origin else continue) else continue
      @by_origin.get_or_insert(address, []).push(file.path)
    }
  }
}

// A hard link to an unfinished download that's beside the placeholder that it would become.
pub fn Copies.beside_its_file(edit self, edit folders: Folders, download: FileId) -> Text? {
  @list_files(edit folders)
  edit paths = try @unfinished.get(download)
  while paths.last() is some(path) {
    if is_beside_its_file(edit folders, path) { return path }
    _ = paths.pop()
  }

  none
}

// The chain has to end at the file, or it might come back to the download by another of its names.
fn is_beside_its_file(edit folders: Folders, download: Str) -> Bool {
  file = inspect.awaited_by(edit folders, download) else return false
  inspect.at_path(edit folders, file) is :placeholder(absence, _, _) and absence != :unfinished
}

fn is_real(edit folders: Folders, path: Str) -> Bool {
  inspect.at_path(edit folders, path) is :local_data(_)
}
