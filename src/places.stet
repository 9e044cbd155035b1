// Absolute paths as text, with no `.` or `..` in them and no slash at the end.

pub fn join(folder: Str, name: Str) -> Text {
  if folder == "/" { "/{name}" } else { "{folder}/{name}" }
}

pub fn parent(path: Str) -> Str {
  (folder, _) = path.cut_last('/')
  if folder.is_empty() { "/" } else { folder }
}

pub fn name(path: Str) -> Str { path.cut_last('/').1 else path }

// In lower case, and empty if there's none.
pub fn extension(path: Str) -> Text { (name(path).cut_last('.').1 else "").lower_ascii() }

// Where `written` would lead from `folder` if there were no links on the way.
pub fn as_written(folder: Str, written: Str) -> Text {
  var path = Text(if written.starts_with("/") { "/" } else { folder })
  for step in written.split('/') {
    match step {
      "" | "." => {}
      ".." => path = Text(parent(path))
      else => path = join(path, step)
    }
  }

  path
}

// The part of `path` that's below `folder`, which is empty for the folder itself.
pub fn below(folder: Str, path: Str) -> Str? {
  rest = try path.strip_prefix(folder)
  if rest.is_empty() or folder == "/" { rest } else { rest.strip_prefix("/") }
}

expect join("/", "a") == "/a" and join("/a", "b") == "/a/b"
expect parent("/a/b") == "/a" and parent("/a") == "/" and parent("/") == "/"
expect name("/a/b.txt") == "b.txt"
expect extension("/a/b.tar.GZ") == "gz" and extension("/a.b/c") == ""
expect as_written("/a/b", "../c/./d/") == "/a/c/d" and as_written("/a", "/b") == "/b"
expect below("/a", "/a/b/c") == "b/c" and below("/a", "/a") == "" and below("/", "/a") == "a"
expect below("/a", "/ab") is none
