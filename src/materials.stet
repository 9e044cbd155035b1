// Decides which of a folder's entries are part of a lesson.
import ./given { Folders }
import ./links
import ./places

pub fn materials_in(edit folders: Folders, folder: Str) -> List<Text> {
  // Nothing that matches a pattern is brought in.
  claim if succeeds {
    every entry in result { not (old folders).ignored.matches(places.name(entry)) }
  }

  // And nothing else is lost, but for git's files and housekeeping.
  claim if succeeds {
    last Folders.list(_, folder) returned listed and every entry in listed {
      result.has(entry)
        or (old folders).ignored.matches(places.name(entry))
        or places.name(entry) == ".git"
        or is_housekeeping_name(places.name(entry))
    }
  }

  folders.list(folder).filter(entry => is_material(edit folders, entry))
}

// Whether a folder's entry is part of a lesson. Git's own files aren't, nor are housekeeping files
// or the names that the user leaves out.
fn is_material(edit folders: Folders, path: Str) -> Bool {
  name = places.name(path)
  if name == ".git" or folders.ignored.matches(name) { return false }
  not is_housekeeping_name(name) or may_be_folder(edit folders, path)
}

const housekeeping_names: List<Text> = [
  ".gitkeep", ".keep", ".gitignore", ".gitattributes", ".directory", ".DS_Store", "Thumbs.db",
  "desktop.ini",
]

fn is_housekeeping_name(name: Str) -> Bool {
  // ._reef.mp4.icloud is the stub of _reef.mp4.
  if name.starts_with("._") { return places.extension(name) != "icloud" }
  housekeeping_names.any(known => name.equals_no_case_ascii(known))
}

// Whether `path` is a folder, leads to one, or can't be checked.
fn may_be_folder(edit folders: Folders, path: Str) -> Bool {
  match links.resolve(edit folders, places.parent(path), places.name(path)) {
    :found(end) => (folders.look(end) is :folder) catch _ { true }
    :dead_end(_, fault) => fault is :unreadable(_)
  }
}

// Whether `top` is a folder with no materials but other folders, however deep.
pub fn is_empty_folder(edit folders: Folders, top: Str) -> Bool {
  var pending: List<Text> = [top]
  while pending.pop() is some(path) {
    if path != top and not is_material(edit folders, path) { continue }
    if folders.look(path) is not :folder { return false }
    pending.append(folders.list(path))
  }

  true
}
