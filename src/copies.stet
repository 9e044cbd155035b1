// Searches the given folders for the real thing that a pointer or a web shortcut stands for.
import ./addresses
import ./given { Folders }
import ./index { Index }
import ./inspect
import ./plan { ByteCount }
import ./pointers { Content }

// What the searches have found so far.
pub type Copies {
  by_content: Map<Content, Text> = Map(),
  by_origin: Map<Text, List<Text>> = Map(),
  // Thousands of stand-ins may share a name, such as index.html, so each search is made once.
  found_by_name: Map<(Text, ByteCount?), Text?> = Map(),
  has_read_origins: Bool = false,
}

pub fn Copies.new() -> Copies { Copies {} }

// The path of a file that holds `content`.
pub fn Copies.with_content(
  edit self,
  edit folders: Folders,
  edit index: Index,
  content: Content,
) -> Text? {
  match content.name {
    :sha256(_) => @with_hash(edit folders, edit index, content)
    :annex_key(key) => @named(edit folders, edit index, key, content.bytes)
  }
}

// Only files of the right size are hashed, and each at most once.
fn Copies.with_hash(
  edit self,
  edit folders: Folders,
  edit index: Index,
  content: Content,
) -> Text? {
  // Only a file's start or end shows that it's filled with zeros, and then the rest mustn't be
  // read.
  claim before Folders.sha256_of(_, path) {
    last inspect.at_path(_, path, _) returned finding and finding is not :placeholder(_, _, _)
  }

  index.fill(edit folders)
  bytes = try content.bytes
  while not @by_content.has(content) {
    edit candidates = try index.unhashed_by_size.get(bytes)
    path = try candidates.pop()
    if inspect.at_path(edit folders, path) is :placeholder(_, _, _) { continue }
    hex = folders.sha256_of(path) catch _ {
      index.skipped.add(path)
      continue
    }

    @by_content[Content { name: :sha256(hex), bytes }] = path
  }

  @by_content[content]
}

// The path of real data with this name, and with this size if that's known.
pub fn Copies.named(
  edit self,
  edit folders: Folders,
  edit index: Index,
  name: Str,
  bytes: ByteCount?,
) -> Text? {
  index.fill(edit folders)
  search = (Text(name), bytes)
  if @found_by_name.get(search) is some(known) { return known }

  files = try index.by_name.get(name)
  found: Text? = files.first_where(file => {
    file.could_have(bytes)
      and not pointers.is_annex_leftover(file.path)
      and is_real(edit folders, file.path)
  })?.path

  @found_by_name[search] = found
  found
}

// The path of a file that says that it was downloaded from `address`.
pub fn Copies.downloaded_from(
  edit self,
  edit folders: Folders,
  edit index: Index,
  address: Str,
) -> Text? {
  index.fill(edit folders)
  @read_origins(folders, edit index)
  paths = try @by_origin.get(address)
  paths.first_where(path => is_real(edit folders, path))
}

fn Copies.read_origins(edit self, folders: Folders, edit index: Index) {
  if @has_read_origins { return }
  @has_read_origins = true

  for _, files in index.by_name {
    for file in files {
      if not file.could_have(none) or folders.is_zeros(file.id) { continue }
      origin = folders.origin_of(file.path) catch _ {
        index.skipped.add(file.path)
        continue
      }

      address = addresses.web_address(origin else continue) else continue
      @by_origin.get_or_insert(address, []).push(file.path)
    }
  }
}

fn is_real(edit folders: Folders, path: Str) -> Bool {
  inspect.at_path(edit folders, path) is :local_data(_)
}
