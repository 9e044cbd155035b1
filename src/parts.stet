// Reads the names of the files that a page or a playlist uses.
import html
import system
import ./encodings
import ./formats
import ./places
import ./shortcuts

pub type Format = page | playlist

pub fn format_of(path: Str) -> Format? {
  match places.extension(path) {
    "html" | "htm" => :page
    "m3u" | "m3u8" => :playlist
    else => none
  }
}

pub type Address =
  | web(Text)      // in the form that `shortcuts.web_address` gives
  | path(Text)     // from the folder of the file that names it, unless it's absolute
  | unclear(Text)  // an address that lacks a host or a path

// What `--ignore` goes by. It's empty if the address has no host or last name.
pub fn Address.name(self) -> Str {
  match self {
    :web(online) => host_of(online)
    :path(path) => last_name(path)
    :unclear(_) => ""
  }
}

// Without a user or a port. An IPv6 address has colons of its own, inside its brackets.
fn host_of(address: Str) -> Str {
  site = (address.cut_text("://").1 else panic("a web address has a scheme")).cut('/').0
  host = site.cut_last('@').1 else site
  if host.ends_with("]") { host } else { host.cut_last(':').0 }
}

// `.` and `..` aren't names, or a pattern for hidden files would match them.
fn last_name(path: Str) -> Str {
  var last: Str = ""
  for step in path.split('/') {
    match step {
      "" | "." => {}
      ".." => last = ""
      else => last = step
    }
  }

  last
}

// Parts with the same `player` are the alternatives of one video or audio.
pub data Part { address: Address, player: Size? = none }

// Each part once, in the order that they're first named.
pub fn read(format: Format, contents: [u8]) -> Set<Part> {
  encodings.with_text(contents, text => match format {
    :page => of_page(text)
    :playlist => of_playlist(text)
  })
}

fn of_page(text: Str) -> Set<Part> {
  var parts = Set<Part>(), open_players = List<Size>(), player_count: Size = 0
  refreshes = shortcuts.refreshes(text)
  for token in html.tokenizer(text) {
    if token is :end(name) and is_player(name) { _ = open_players.pop() }
    :start(tag) = token else continue
    if is_player(tag.name) {
      open_players.push(player_count)
      player_count += 1
    }

    address = address_in(tag, refreshes) else continue
    is_alternative = is_player(tag.name) or tag.name == "source"
    parts.add(Part { address, player: if is_alternative { open_players.last() } else { none } })
  }

  parts
}

fn is_player(tag_name: Str) -> Bool { tag_name is "video" | "audio" }

fn address_in(tag: html.Tag, refreshes: [shortcuts.Refresh]) -> Address? {
  match tag.name {
    "img" | "video" | "audio" | "source" | "track" | "iframe" | "frame" | "embed" => {
      value_address(try tag.get("src"))
    }
    "object" => value_address(try tag.get("data"))
    "meta" => value_address(try refreshes.first_where(refresh => refresh.tag == tag)?.address)
    "script" => unless_online(try tag.get("src"))
    "link" if is_style_sheet(tag) => unless_online(try tag.get("href"))
    "a" => {
      address = try unless_online(try tag.get("href"))
      (:path(name) | :web(name) | :unclear(name)) = address
      path = if address is :path(_) { name } else { name.cut_in(path_ends).0 }
      if formats.is_like_pdf_or_video(path) { address } else { none }
    }
    else => none
  }
}

fn is_style_sheet(link: html.Tag) -> Bool {
  (link.get("rel") else "").words().any(word => word.equals_no_case_ascii("stylesheet"))
}

// Pages are full of trackers and further reading, which a lesson can do without.
fn unless_online(value: Str) -> Address? {
  if shortcuts.is_online(as_in_browser(value)) { none } else { value_address(value) }
}

// Returns none if an attribute's value names nothing that could be on the laptop or be fetched.
fn value_address(value: Str) -> Address? {
  written = as_in_browser(value)
  scheme = scheme_of(written) else return local_address(written)
  if scheme.equals_no_case_ascii("file") { return file_address(written) }
  if shortcuts.is_online(written) { web_address(written) } else { none }
}

const spaces_and_controls = ascii_set_where(char => char <= ' ')
const tabs_and_breaks = ascii_set("\t\r\n")

// Mends the slips that a browser forgives, and gives an online address its usual start.
fn as_in_browser(value: Str) -> Text {
  joined = value.trim_chars(spaces_and_controls).split_in(tabs_and_breaks).join("")
  path = joined.cut_in(path_ends).0
  written = "{path.replace(`\`, "/")}{joined[path.size..]}"
  whole = if written.starts_with("//") { "https:{written}" } else { written }
  scheme = scheme_of(whole) else return whole
  online = "{scheme}://{whole[scheme.size + 1..].trim_start_chars("/")}"
  if shortcuts.is_online(online) { online } else { whole }
}

const scheme_chars =
  ascii_set_where(char => char is 'a'..='z' | 'A'..='Z' | '0'..='9' | '+' | '-' | '.')

fn scheme_of(written: Str) -> Str? {
  size = written.skip(0, scheme_chars)
  if written.get(size) == ':' and written[0].is_letter() { written[..size] } else { none }
}

fn of_playlist(text: Str) -> Set<Part> {
  var parts = Set<Part>()

  // Some players on a Mac end a line with CR alone.
  for line in text.replace("\r", "\n").split('\n') {
    entry = line.trim()
    if entry.is_empty() or entry.starts_with("#") { continue }
    parts.add(Part { address: entry_address(entry) })
  }

  parts
}

fn entry_address(entry: Str) -> Address {
  if shortcuts.is_online(entry) { return web_address(entry) }
  if entry.bytes.starts_with_no_case_ascii("file:") {
    return file_address(entry) else :unclear(entry)
  }

  :path(entry.replace(`\`, "/"))
}

fn web_address(written: Str) -> Address {
  :web(shortcuts.web_address(written) else return :unclear(written))
}

const host_ends = ascii_set("/?#")
const path_ends = ascii_set("?#")

// As in a shortcut, a file on another computer is a download.
fn file_address(written: Str) -> Address? {
  rest = written["file:".size..]
  located = rest.strip_prefix("//") else return local_address(rest)
  host = located.cut_in(host_ends).0
  is_local = host.is_empty() or host.equals_no_case_ascii("localhost")
  if is_local { local_address(located[host.size..]) } else { web_address(written) }
}

// Returns none if it has no path.
fn local_address(written: Str) -> Address? {
  path = written.cut_in(path_ends).0
  if path.is_empty() { return none }
  :path(system.decode_file_name(system.raw_name_bytes(path).percent_decode_lenient()))
}
