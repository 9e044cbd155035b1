import file_details
import io
import system { FakeDisk }
import unix { FileControl, FileInfo }
import ./laptop {
  WithHoles, given_folders, list_mount, put, put_hollow, put_link, put_mounts, put_shortcut,
}

with Fs, Disk, FileInfo, FileControl = FakeDisk.new()

// What the lessons at `paths` lack between them, as the place and role of each such node. The
// disk that holds `remote` is a network's.
pub fn lacks(paths: [Str], remote: Str? = none, ignored: [Text] = []) -> List<Text> {
  var survey = Survey.new(given_folders(ignored)), starts = List<NodeId>()
  if remote is some(path) { list_mount(path, "nfs4") }
  for path in paths { starts.push(survey.explore("/school", path)) }
  survey.graph.reach(starts)
    .filter_map(id => {
      node = survey.graph.nodes[id]
      match node.role {
        :absent(absence, bytes) => "{node.place}: {absence} {bytes else -1}"
        :fault(fault) => "{node.place}: {fault}"
        :local_data(_) | :folder(_) | :stand_in(_, _) => none
      }
    })
    .sorted()
}

test "a link to a folder brings in all that the folder lacks" with FileInfo = WithHoles {} {
  put("/school/art/notes", "real")
  put_link("/school/art/films", "/usb/films")
  put_link("/usb/films/back", "/school/art")
  put_link("/usb/films/old/gone", "nowhere")
  put_hollow("/usb/films/reef", 5000)
  put_hollow("/usb/unwanted", 5000)
  expect lacks(["art"]) == ["/usb/films/old/nowhere: missing", "/usb/films/reef: hollow 5000"]
}

test "what can't be checked isn't taken for real data" {
  put("/school/art/locked", "real")
  put("/elsewhere/notes", "real")
  put_link("/school/art/notes", "/elsewhere/notes")
  put_link("/school/art/top", "/")
  file_details.make_pipe("/school/art/pipe", 0o600)
  Fs.denied = ["/school/art/locked"]
  expect lacks(["art", "music"]) == [
    "/: outside",
    "/elsewhere/notes: outside",
    `/school/art/locked: unreadable("access is denied")`,
    "/school/art/pipe: not_a_file",
    "/school/music: missing",
  ]
}

test "no entry of a large folder is passed over" {
  for n in 0..300 { put("/school/art/{n}.mp4", "") }
  expect lacks(["art"]).size == 300
}

test "a file that goes missing after its folder was listed is a dead end" {
  var folders = given_folders()
  expect inspect.at_path(edit folders, "/school/gone") is :fault(:missing)
}

test "a link may spell a given folder as the user did" {
  put_mounts()
  put("/disk/term/notes", "real")
  put_link("/disk/term/art", "/home/term/notes")
  put_link("/home/term", "/disk/term")
  var folders = Folders.new()
  _ = folders.add("/home/term")
  var survey = Survey.new(folders)
  start = survey.explore("/disk/term", "art")
  expect survey.graph.nodes[survey.graph.end_of(start)].role is :local_data(_)
}

test "a lesson's path is called a link exactly when it goes through one" {
  put("/school/art/reef.mp4.part", "half")
  put("/school/art/empty.mp4", "")
  put("/school/art/empty.mp4.part", "half")
  put_link("/school/art/song.mp3", "song.mp3.part")
  put("/school/art/song.mp3.part", "half")
  put_link("/school/music", "art")
  folder = each("art", "music")
  name = each("reef.mp4", "empty.mp4", "song.mp3", "gone.mp4")
  var survey = Survey.new(given_folders())
  start = survey.explore("/school", "{folder}/{name}")
  is_link = survey.graph.nodes[start].role is :stand_in(:link, _)
  expect is_link == (folder == "music" or name == "song.mp3")
}

test "a stand-in that can't be followed is a dead end" {
  put("/school/art/pointer", "version https://git-lfs.github.com/spec/v1\noid sha256:ab")
  put("/school/art/damaged.url", "nonsense")
  put("/school/art/long.url", "https://school.example/{"a".repeat(70_000)}")
  put("/school/art/long.txt", "https://school.example/{"a".repeat(70_000)}\nand other words")
  unclear = `unreadable("it's a shortcut, but where it leads isn't clear")`
  expect lacks(["art"]) == [
    "/school/art/damaged.url: {unclear}",
    "/school/art/long.url: {unclear}",
    `/school/art/pointer: unreadable("it's a damaged pointer")`,
  ]
}

test "a folder that can't be listed is a dead end, however it's reached" {
  put("/school/art/notes", "real")
  put("/school/art/locked/notes", "real")
  put_link("/school/music/more", "../art/locked")
  file_details.chmod("/school/art/locked", 0o100)
  expect lacks([each("art", "art/locked", "music")])
    == [`/school/art/locked: unreadable("access is denied")`]
}

test "a chain of several kinds is followed to its end" with FileInfo = WithHoles {} {
  put_shortcut("/school/art/reef.url", "file:///usb/link")
  put_link("/usb/link", "films/pointer")
  put("/usb/films/pointer", "./reef.mp4")
  put_hollow("/usb/films/reef.mp4", 5000)
  expect lacks(["art"]) == ["/usb/films/reef.mp4: hollow 5000"]

  io.remove("/usb/films/reef.mp4")
  put("/usb/films/reef.mp4", "real")
  expect lacks(["art"]).is_empty()
}

test "shortcuts that lead to each other are a dead end" {
  put_shortcut("/school/art/ping.url", "file:///school/art/link")
  put_link("/school/art/link", "pong.url")
  put_shortcut("/school/art/pong.url", "ping.url")
  expect lacks(["art"]) == ["/school/art/pong.url: loops"]
}
