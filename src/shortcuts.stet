// Recognizes the small files that only say where something else is.
import html
import json
import ./addresses { Address }
import ./binary_shortcuts as binary
import ./encodings
import ./formats
import ./launchers
import ./places
import ./pointers
import ./refreshes
import ./sign_in_pages

// For a file that's a shortcut, but has no address that can be found.
const unclear = Address.unclear("")

// Returns where a shortcut leads, or none for an ordinary file. Most kinds are known by their
// contents, whatever their name.
pub fn read(path: Str, contents: [u8], is_whole: Bool = true) -> Address? {
  if binary.is_mac_sidecar(contents) { return none }
  if binary.is_mac_alias(contents) { return unclear }
  if binary.mac_web_location(contents) is some(address) { return addresses.in_shortcut(address) }
  if binary.is_windows_link(contents) {
    return :path(binary.windows_link_path(contents) else return unclear)
  }

  if not is_whole {
    return if is_named_as_shortcut(path) { unclear } else { none }
  }

  encodings.with_text(contents, text => read_text(path, text))
}

fn read_text(path: Str, text: Str) -> Address? {
  found = internet_shortcut(text)
    else desktop_entry(text)
    else web_location(text)
    else redirect_page(path, text)
    else mac_link(text)
    else bare_address(path, text)
  if found is some(shortcut) { return shortcut }
  if is_google_document(path) { return google_document(text) else unclear }
  if is_named_as_shortcut(path) { unclear } else { none }
}

fn is_named_as_shortcut(path: Str) -> Bool {
  is_google_document(path) or places.extension(path) is "url" | "website" | "webloc" | "lnk"
}

fn is_google_document(path: Str) -> Bool {
  places.extension(path) is "gdoc" | "gsheet" | "gslides" | "gdraw" | "gform" | "gsite" | "gmap"
    | "gjam" | "gtable" | "gscript" | "glink" | "gvid"
}

// Windows' .url file.
fn internet_shortcut(text: Str) -> Address? {
  if not text.starts_with("[") { return none }
  addresses.in_shortcut(try ini_value(text, "[InternetShortcut]", "URL"))
}

// Linux's .desktop file, if it's a link, or starts a program with an address or a file.
fn desktop_entry(text: Str) -> Address? {
  if not (text.starts_with("[") or text.starts_with("#")) { return none }
  section = "[Desktop Entry]"
  if ini_value(text, section, "Type") == "Link" {
    address =
      ini_value(text, section, "URL") else ini_value(text, section, "URL[$e]") else return unclear
    return addresses.in_shortcut(address)
  }

  addresses.in_shortcut(try launchers.opened_by(try ini_value(text, section, "Exec")))
}

fn ini_value(text: Str, section: Str, key: Str) -> Text? {
  var is_in_section = false
  for line in text.lines() {
    if line.starts_with("[") { is_in_section = line.trim().equals_no_case_ascii(section) }
    (name, some(value)) = line.cut('=') else continue
    if is_in_section and name.trim().equals_no_case_ascii(key) { return value.trim() }
  }

  none
}

// A Mac's .webloc file, in its XML form.
fn web_location(text: Str) -> Address? {
  if not (text.starts_with("<") and text.contains("<plist")) { return none }
  after_key = try text.cut_text("<key>URL</key>").1
  value = try after_key.trim_start().strip_prefix("<string>")
  addresses.in_shortcut(html.unescape_attribute(value.cut('<').0))
}

fn google_document(text: Str) -> Address? {
  document = json.parse(text) catch _ { return none }
  if document.at("url").as_text() is some(address) { return addresses.in_shortcut(address) }
  id = try document.at("doc_id").as_text()
  addresses.in_shortcut("https://drive.google.com/open?id={id}")
}

fn redirect_page(path: Str, text: Str) -> Address? {
  refresh = try refreshes.first_in(text)

  // The pupil gets to see such a page, so it's part of the lesson and no mere stand-in.
  if refresh.shows_page and formats.format_of(path) is some(:page) { return none }
  addresses.in_redirect(refresh.address)
}

// What a Mac writes for a link on a disk that has none: "XSym", a size, a checksum and the target.
fn mac_link(text: Str) -> Address? {
  if not text.starts_with("XSym\n") { return none }
  :path(text.lines().get(3) else return unclear)
}

// A file that holds one address or path and nothing else, as a link does when git or a zip has put
// it on a disk that has no links.
fn bare_address(path: Str, text: Str) -> Address? {
  if text.has('\n') { return none }

  // A sign-in page may have one line that ends with a name such as reef.pdf. That would pass for a
  // path below, and be a dead end instead of something to fetch.
  if sign_in_pages.starts_as_page(text) { return none }

  // A line of text may be somebody's note, but not in a file that's named as a video or the like.
  is_like_pdf_or_video = formats.is_like_pdf_or_video(path)
  if text.lower_ascii().starts_with("file:/") { return addresses.in_shortcut(text) }
  if addresses.is_online(text) and (is_like_pdf_or_video or not text.has(' ')) {
    return addresses.in_shortcut(text)
  }

  is_path = (text.starts_with("/") and (text.get(1) else 0).is_letter() and text.count("/") > 1)
    or text.starts_with("../")
    or text.starts_with("./")
    or (text.starts_with(".git/") and pointers.annex_content(text) is not none)
    or (is_like_pdf_or_video
      and formats.is_like_pdf_or_video(text)
      and text.bytes.all(byte => byte >= ' '))
  if is_path { :path(text) } else { none }
}
