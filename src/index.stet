// Lists the files in all the given folders, for the searches that can't tell where to look.
import ./given { FileId, Folders }
import ./places
import ./plan { ByteCount }

pub data StoredFile { path: Text, bytes: ByteCount, id: FileId }

// Whether it could be a copy of something with this size. A download that failed at its start
// leaves an empty file, so that isn't a copy of something whose size is unknown.
pub fn StoredFile.could_have(self, bytes: ByteCount?) -> Bool {
  if bytes is none { @bytes > 0 } else { bytes == @bytes }
}

// It's empty until a search calls `fill`, so a survey that needs no search doesn't pay for it.
pub type Index {
  pub readonly by_name: Map<Text, List<StoredFile>> = Map(),
  // The stored files that copies.stet hasn't hashed yet.
  pub unhashed_by_size: Map<ByteCount, List<Text>> = Map(),
  // The names of each unfinished download that stubs.stet hasn't ruled out yet.
  pub download_names: Map<FileId, List<Text>> = Map(),
  // Paths that couldn't be searched, so a copy there would be missed.
  pub skipped: Set<Text> = Set(),
  is_filled: Bool = false,
}

pub fn Index.new() -> Index { Index {} }

pub fn Index.fill(edit self, edit folders: Folders) {
  if @is_filled { return }
  @is_filled = true

  var paths = Set.of(folders.paths()), done = 0
  while done < paths.size {
    path = Text(paths.key_at(done))
    done += 1
    {
      match folders.look(path) {
        :folder => paths.extend(folders.list(path))
        :stored(bytes, id) => {
          @by_name.get_or_insert(places.name(path), []).push(StoredFile { path, bytes, id })
          @unhashed_by_size.get_or_insert(bytes, []).push(path)
        }
        :placeholder(:unfinished, _, id) => @download_names.get_or_insert(id, []).push(path)
        :placeholder(_, _, _) | :link | :special | :missing | :outside => {}
      }
    } catch _ {
      @skipped.add(path)
    }
  }
}
