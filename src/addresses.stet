// Reads the address in a shortcut, a redirect page, a page's attribute or a playlist's line.
//
// Those four don't spell an address in one way, so each has its own `in_` function. A difference is
// meant unless its comment calls it a known limit, and README.md lists those. addresses.tests sets
// the four side by side.
import system

pub type Address =
  | web(Text)      // in the form that `web_address` gives
  | path(Text)     // from the folder of the file that names it, unless it's absolute
  | unclear(Text)  // what's written, if it doesn't say where to in a way that's understood

// A plain path is Linux's own, so its `\` and `%` are part of a name. A shortcut has nothing but
// its address, so one that isn't understood, such as mailto:, is unclear and can't be passed over.
pub fn in_shortcut(written: Str) -> Address {
  if written.is_empty() { return :unclear(written) }
  if written.starts_with("/") or not written.has(':') { return :path(written) }
  whole_address(written, :strict)
}

// Where a page that's only a shortcut leads. As in a browser, `//host` means https, and a path has
// escapes. It's a known limit that the rest is read as a shortcut's, and not as a page's. So a `:`
// anywhere makes a relative path unclear, and `\` isn't `/`.
pub fn in_redirect(written: Str) -> Address {
  if written.starts_with("//") { return in_shortcut("https:{written}") }
  if written.has(':') { return in_shortcut(written) }
  local_address(written, :strict) else :unclear(written)
}

// An attribute's value is read as a browser would, so `\` is `/`, and a `:` counts only after a
// scheme. Returns none if it names nothing that could be on the laptop or be fetched, as with
// data:.
pub fn in_page(value: Str) -> Address? {
  written = as_in_browser(value)
  if scheme_of(written) is none { return local_address(written, :lenient) }
  if has_file_scheme(written) { return file_address(written, :lenient) }
  if is_online(written) { download_at(written) } else { none }
}

// A line without a known scheme is a path, since a song's name may have a `:` or a `%`. Playlists
// are often made on Windows, so `\` is `/`.
pub fn in_playlist(line: Str) -> Address {
  if is_online(line) or has_file_scheme(line) { return whole_address(line, :lenient) }
  :path(line.replace(`\`, "/"))
}

// How a local address is read. Pages and playlists are lenient, as a browser is. It's a known limit
// that shortcuts and redirect pages are strict.
type Reading = strict | lenient

fn whole_address(written: Str, reading: Reading) -> Address {
  if not has_file_scheme(written) { return download_at(written) }
  file_address(written, reading) else :unclear(written)
}

pub fn has_file_scheme(written: Str) -> Bool { written.bytes.starts_with_no_case_ascii("file:") }

const host_ends = ascii_set("/?#")
const path_ends = ascii_set("?#")

// A file on another computer is a download. Returns none if it's local and has no path.
fn file_address(written: Str, reading: Reading) -> Address? {
  rest = written["file:".size..]
  located = rest.strip_prefix("//")
  host = (located else "").cut_in(host_ends).0
  path = (located else rest)[host.size..]
  is_local = match reading {
    :strict => host is "" | "localhost" and path.starts_with("/")
    :lenient => host.is_empty() or host.equals_no_case_ascii("localhost")
  }

  if is_local { local_address(path, reading) } else { download_at(written) }
}

// Drops the query and the fragment, and decodes the escapes. Returns none if there's no path.
fn local_address(written: Str, reading: Reading) -> Address? {
  path = written.cut_in(path_ends).0
  if path.is_empty() { return none }
  decoded = match reading {
    // One bare % leaves every escape as it is, and a byte that isn't UTF-8 matches no file's name.
    :strict => path.bytes.percent_decode() else copy path.bytes
    // A bare % stands for itself, and so does a byte that isn't UTF-8.
    :lenient => system.raw_name_bytes(path).percent_decode_lenient()
  }

  :path(system.decode_file_name(decoded))
}

fn download_at(written: Str) -> Address { :web(web_address(written) else return :unclear(written)) }

// One spelling for the addresses that fetch the same thing. A fragment only names a part of it,
// unless it's a web app's route.
pub fn web_address(written: Str) -> Text? {
  (scheme, some(rest)) = written.cut_text("://") else return none
  host_size = rest.find_in(host_ends) else rest.size
  if host_size == 0 { return none }

  (path, fragment) = rest[host_size..].cut('#')
  route = if fragment is some(part) and part.contains("/") { "#{part}" } else { "" }
  user_size = (rest[..host_size].find_last('@') else -1) + 1
  site = "{scheme.lower_ascii()}://{rest[..user_size]}{rest[user_size..host_size].lower_ascii()}"
  "{site}/{path.trim_prefix("/")}{route}".replace(" ", "%20")
}

pub fn is_online(text: Str) -> Bool {
  (scheme, some(_)) = text.cut_text("://") else return false
  scheme.lower_ascii() is "http" | "https" | "ftp" | "ftps" | "sftp" | "smb" | "dav" | "davs"
    | "rtsp" | "rtmp"
}

pub fn is_online_in_page(value: Str) -> Bool { is_online(as_in_browser(value)) }

const spaces_and_controls = ascii_set_where(char => char <= ' ')
const tabs_and_breaks = ascii_set("\t\r\n")

// Mends the slips that a browser forgives, and gives an online address its usual start.
fn as_in_browser(value: Str) -> Text {
  joined = value.trim_chars(spaces_and_controls).split_in(tabs_and_breaks).join("")
  path = joined.cut_in(path_ends).0
  written = "{path.replace(`\`, "/")}{joined[path.size..]}"
  whole = if written.starts_with("//") { "https:{written}" } else { written }
  scheme = scheme_of(whole) else return whole
  online = "{scheme}://{whole[scheme.size + 1..].trim_start_chars("/")}"
  if is_online(online) { online } else { whole }
}

const scheme_chars =
  ascii_set_where(char => char is 'a'..='z' | 'A'..='Z' | '0'..='9' | '+' | '-' | '.')

fn scheme_of(written: Str) -> Str? {
  size = written.skip(0, scheme_chars)
  if written.get(size) == ':' and written[0].is_letter() { written[..size] } else { none }
}

// The address up to any query or fragment, so that it ends as the file's name does.
pub fn Address.without_query(self) -> Str {
  match self {
    :path(path) => path
    :web(written) | :unclear(written) => written.cut_in(path_ends).0
  }
}

// What `--ignore` goes by. It's empty if the address has no host or last name.
pub fn Address.name(self) -> Str {
  match self {
    :web(online) => host_of(online)
    :path(path) => last_name(path)
    :unclear(_) => ""
  }
}

// Without a user or a port. An IPv6 address has colons of its own, inside its brackets.
fn host_of(address: Str) -> Str {
  site = (address.cut_text("://").1 else panic("a web address has a scheme")).cut('/').0
  host = site.cut_last('@').1 else site
  if host.ends_with("]") { host } else { host.cut_last(':').0 }
}

// `.` and `..` aren't names, or a pattern for hidden files would match them.
fn last_name(path: Str) -> Str {
  var last: Str = ""
  for step in path.split('/') {
    match step {
      "" | "." => {}
      ".." => last = ""
      else => last = step
    }
  }

  last
}
