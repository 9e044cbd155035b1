import io
import system { FakeDisk }
import unix { FileControl, FileInfo }
import ./laptop { given_folders, put, put_link }

with Fs, Disk, FileInfo, FileControl = FakeDisk.new()

fn from_school(path: Str) -> Destination {
  var folders = given_folders()
  resolve(edit folders, "/school", path)
}

test "links are followed from one given folder to another" {
  put("/usb/films/reef", "real")
  put_link("/school/films", "../usb/films")
  put_link("/school/art/reef", "/school/films/reef")
  expect from_school("art/reef") == :found("/usb/films/reef")
}

test "two dots after a link go up from where it leads" {
  put("/usb/films/reef", "real")
  put("/school/notes", "a decoy")
  put_link("/school/films", "/usb/films")
  expect from_school("films/../notes") == :dead_end("/usb/notes", :missing)
}

test "each kind of dead end is told apart" {
  put("/elsewhere/notes", "real")
  put("/school/notes", "real")
  put("/school/locked/notes", "real")
  put_link("/school/ping", "pong")
  put_link("/school/pong", "ping")
  var folders = given_folders()
  Fs.denied = ["/school/locked/notes"]
  expect resolve(edit folders, "/school", "gone/notes") == :dead_end("/school/gone/notes", :missing)
  expect resolve(edit folders, "/school", "notes/page") == :dead_end("/school/notes/page", :missing)
  expect resolve(edit folders, "/school", "../elsewhere/notes")
    == :dead_end("/elsewhere/notes", :outside)
  expect resolve(edit folders, "/school", "ping") is :dead_end(_, :loops)
  expect resolve(edit folders, "/school", "locked/notes") is :dead_end(_, :unreadable(_))
}

test "a chain may have as many links as Linux allows" {
  put("/school/0", "real")
  for n in 1..=41 { put_link("/school/{n}", "{n - 1}") }
  expect from_school("40") == :found("/school/0")
  expect from_school("41") is :dead_end(_, :loops)
}

table Name | text: Str {
  file     | "file"
  folder   | "folder"
  first    | "first"
  second   | "second"
  up       | ".."
  school   | "school"
  usb      | "usb"
}

type Route = List<Name> where 1 <= it.size <= 4

fn spell(route: Route) -> Text { route.map(name => name.text).join("/") }

test "a path leads where the system says that it does" (first: Route, second: Route, route: Route) {
  put("/school/file", "real")
  put("/school/folder/file", "real")
  put("/usb/file", "real")
  put_link("/school/first", spell(first))
  put_link("/school/folder/second", spell(second))
  for path in [spell(route), "first", "folder/second", "first/{spell(route)}"] {
    expected: Text? = io.real_path(system.any_path("/school/{path}")) catch _ { none }
    match from_school(path) {
      :found(found) => expect expected == found
      :dead_end(_, _) => expect expected is none
    }
  }
}

test "a folder that was given through a link is reached by any path that the system accepts" {
  put("/media/usb/notes", "real")
  put("/school/art/file", "real")
  put_link("/home/stick", "../media/usb")
  put_link("/school/films", "/media/usb")
  var folders = given_folders()
  _ = folders.add("/home/stick")
  way = each("", "/.", "..", "./..", "art/../..", "films/../..")
  path =
    "{way}/home/stick{each("", "/notes", "/../usb/notes", "/../../school/art/file", "s/notes")}"
  whole = if path.starts_with("/") { path } else { "/school/{path}" }
  expected: Text? = io.real_path(system.any_path(whole)) catch _ { none }
  match resolve(edit folders, "/school", path) {
    :found(found) => expect expected == found
    :dead_end(_, _) => expect expected is none
  }
}
