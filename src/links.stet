// Follows a path through symbolic links as Linux would, but only within the given folders.
import ./chains { Fault }
import ./given { Folders }
import ./places

const max_links = 40  // Linux gives up after this many, so no program could open the file.

// A path that's `found` has no links in it.
pub type Destination = found(path: Text) | dead_end(path: Text, Fault)

// Where `target` leads from the folder `base`, whose own path has no links in it.
pub fn resolve(edit folders: Folders, base: Str, target: Str) -> Destination {
  resolve_with(edit folders, base, target, _ => {})
}

// It calls `on_link` with each link that stands for the destination, and not for a folder on the
// way.
pub fn resolve_with(
  edit folders: Folders,
  base: Str,
  target: Str,
  on_link: fn(Str),
) -> Destination {
  var walk = Walk { current: base, pending: [] }, links_followed = 0
  walk.turn_toward(folders, target)
  while walk.pending.pop() is some(name) {
    if name == "" or name == "." { continue }
    if name == ".." {
      walk.current = Text(places.parent(walk.current))
      continue
    }

    path = places.join(walk.current, name)
    if folders.is_on_the_way(path) {
      walk.current = path
      continue
    }

    entry = folders.look(path) catch e { return walk.dead_end(path, :unreadable("{e.reason}")) }
    match entry {
      :folder => walk.current = path
      :missing => return walk.dead_end(path, :missing)
      :outside => {
        // It may be the link by which the user named a given folder.
        wanted = walk.whole_path(path)
        if folders.respell(wanted) == wanted { return :dead_end(wanted, :outside) }
        links_followed += 1
        if links_followed > max_links { return :dead_end(path, :loops) }
        walk.pending.clear()
        walk.turn_toward(folders, wanted)
      }
      :stored(_, _) | :placeholder(_, _, _) | :special => {
        return if walk.pending.is_empty() { :found(path) } else { walk.dead_end(path, :missing) }
      }
      :link => {
        links_followed += 1
        if links_followed > max_links { return :dead_end(path, :loops) }
        next = folders.link_target(path) catch e {
          return walk.dead_end(path, :unreadable("{e.reason}"))
        }

        if walk.pending.is_empty() { on_link(path) }
        walk.turn_toward(folders, next)
      }
    }
  }

  :found(walk.current)
}

// `current` is a folder, and `pending` has the names still to take from there, last first.
type Walk { current: Text, pending: List<Text> }

fn Walk.turn_toward(edit self, folders: Folders, target: Str) {
  if target.starts_with("/") { @current = "/" }
  spelled = folders.respell(target)
  for name in reverse spelled.split('/').list() { @pending.push(name) }
}

// The dead end names the whole path that was wanted, and not only the part that was reached.
fn Walk.dead_end(self, reached: Str, take fault: Fault) -> Destination {
  :dead_end(@whole_path(reached), fault)
}

fn Walk.whole_path(self, reached: Str) -> Text {
  var path = Text(reached)

  // A page's value may have millions of names, so this doesn't copy the path for each.
  for name in reverse @pending {
    if path != "/" { path.push('/') }
    path.add(name)
  }

  path
}
