// Reads the names of the files that a playlist uses.
import system
import ./binary_shortcuts as binary
import ./places
import ./shortcuts

pub type Format = playlist

pub fn format_of(path: Str) -> Format? {
  match places.extension(path) {
    "m3u" | "m3u8" => :playlist
    else => none
  }
}

pub type Address =
  | web(Text)      // in the form that `shortcuts.web_address` gives
  | path(Text)     // from the folder of the file that names it, unless it's absolute
  | unclear(Text)  // an address that lacks a host or a path

pub data Part { address: Address }

// Each part once, in the order that they're first named.
pub fn read(format: Format, contents: [u8]) -> Set<Part> {
  text = binary.utf16_text(contents) else system.decode_file_name(contents)
  match format {
    :playlist => of_playlist(text.trim_prefix("\u{feff}"))
  }
}

fn of_playlist(text: Str) -> Set<Part> {
  var parts = Set<Part>()

  // Some players on a Mac end a line with CR alone.
  for line in text.replace("\r", "\n").split('\n') {
    entry = line.trim()
    if entry.is_empty() or entry.starts_with("#") { continue }
    parts.add(Part { address: entry_address(entry) })
  }

  parts
}

fn entry_address(entry: Str) -> Address {
  if shortcuts.is_online(entry) { return web_address(entry) }
  if entry.bytes.starts_with_no_case_ascii("file:") {
    return file_address(entry) else :unclear(entry)
  }

  :path(entry.replace(`\`, "/"))
}

fn web_address(written: Str) -> Address {
  :web(shortcuts.web_address(written) else return :unclear(written))
}

const host_ends = ascii_set("/?#")
const path_ends = ascii_set("?#")

// As in a shortcut, a file on another computer is a download.
fn file_address(written: Str) -> Address? {
  rest = written["file:".size..]
  located = rest.strip_prefix("//") else return local_address(rest)
  host = located.cut_in(host_ends).0
  is_local = host.is_empty() or host.equals_no_case_ascii("localhost")
  if is_local { local_address(located[host.size..]) } else { web_address(written) }
}

// Returns none if it has no path.
fn local_address(written: Str) -> Address? {
  path = written.cut_in(path_ends).0
  if path.is_empty() { return none }
  :path(system.decode_file_name(system.raw_name_bytes(path).percent_decode_lenient()))
}
