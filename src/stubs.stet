// Joins a file to its stub or unfinished download, so that a film is charged once. One of them is
// what's fetched, and the others stand in for it:
//
// - A missing or empty file leads to the stub or download beside it (`stub_of`).
// - A download leads to its file, if that's a placeholder or is empty with another stub. The file
//   comes first, since it may give the size (`awaited_by`).
// - A download with no such file leads to a hard link to it that has one (`name_beside_its_file`).
//
// The rule runs both ways, so this module and `inspect` use each other: what an empty file is
// depends on its stub, and where a download leads depends on what its file is.
import ./findings { Finding, Lead }
import ./given { FileId, Folders }
import ./index { Index }
import ./inspect
import ./links
import ./stub_names

// The path of the stub or unfinished download that stands for a missing or empty file.
pub fn stub_of(edit folders: Folders, file: Str) -> Text? {
  // A folder or a link may have a stub's name too, and what it holds isn't the file.
  claim if result is some(stub) { last Folders.look(_, stub) returned :placeholder(_, _, _) }

  for stub in stub_names.stubs_for(file) {
    :found(path) = links.resolve(edit folders, "/", stub) else continue
    entry = folders.look(path) catch _ { continue }
    if entry is :placeholder(_, _, _) { return path }
  }

  none
}

// The stand-in that an unfinished download is, or none if it's itself the thing to fetch.
pub fn toward_its_file(
  edit folders: Folders,
  edit index: Index,
  download: Str,
  id: FileId,
) -> Finding? {
  if awaited_by(edit folders, download) is some(file) {
    return :stand_in(:unfinished, Lead { target: :path(file) })
  }

  other = try name_beside_its_file(edit folders, edit index, id)
  :stand_in(:hard_link, Lead { target: :path(other) })
}

// The file beside an unfinished download that it would become, if that's a placeholder too.
fn awaited_by(edit folders: Folders, download: Str) -> Text? {
  // A download isn't passed over for real data, or for a link or a shortcut that may lead to some.
  claim if result is some(file) {
    last inspect.at_path(_, file, _) returned :placeholder(_, _, _) | :stand_in(:empty, _)
  }

  for file in stub_names.finished_paths(download) {
    entry = folders.look(file) catch _ { return none }
    if entry is :missing { continue }
    if entry is not (:stored(_, _) | :placeholder(_, _, _)) { return none }

    // It takes a read to find zeros or a web page. An empty file may lead here instead.
    return match inspect.at_path(edit folders, file) {
      :placeholder(_, _, _) => file
      :stand_in(:empty, stub) if stub.target != :path(download) => file
      else => none
    }
  }

  none
}

// A hard link to an unfinished download that's beside the placeholder that it would become.
fn name_beside_its_file(edit folders: Folders, edit index: Index, download: FileId) -> Text? {
  index.fill(edit folders)
  edit names = try index.download_names.get(download)
  while names.last() is some(name) {
    if is_beside_its_file(edit folders, name) { return name }

    // Each of the download's names makes this search, and mustn't try all the others again.
    _ = names.pop()
  }

  none
}

// The chain has to end at the file, or it might come back to the download by another of its names.
fn is_beside_its_file(edit folders: Folders, download: Str) -> Bool {
  file = awaited_by(edit folders, download) else return false
  inspect.at_path(edit folders, file) is :placeholder(absence, _, _) and absence != :unfinished
}
