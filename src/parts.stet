// Reads the names of the files that a page or a playlist uses.
import html
import ./addresses { Address }
import ./encodings
import ./formats { Format }
import ./refreshes

// Parts with the same `player` are the alternatives of one video or audio.
pub data Part { address: Address, player: Size? = none }

// Each part once, in the order that they're first named.
pub fn read(format: Format, contents: [u8]) -> Set<Part> {
  encodings.with_text(contents, text => match format {
    :page => of_page(text)
    :playlist => of_playlist(text)
  })
}

fn of_page(text: Str) -> Set<Part> {
  var parts = Set<Part>(), open_players = List<Size>(), player_count: Size = 0
  var finder = refreshes.Finder.new(text)
  for token in html.tokenizer(text) {
    if finder.refresh_at(token) is some(refresh) {
      parts.add(Part { address: addresses.in_page(refresh.address) else continue })
      continue
    }

    if token is :end(name) and is_player(name) { _ = open_players.pop() }
    :start(tag) = token else continue
    if is_player(tag.name) {
      open_players.push(player_count)
      player_count += 1
    }

    address = address_in(tag) else continue
    is_alternative = is_player(tag.name) or tag.name == "source"
    parts.add(Part { address, player: if is_alternative { open_players.last() } else { none } })
  }

  parts
}

fn is_player(tag_name: Str) -> Bool { tag_name is "video" | "audio" }

fn address_in(tag: html.Tag) -> Address? {
  match tag.name {
    "img" | "video" | "audio" | "source" | "track" | "iframe" | "frame" | "embed" => {
      addresses.in_page(try tag.get("src"))
    }
    "object" => addresses.in_page(try tag.get("data"))
    "script" => unless_online(try tag.get("src"))
    "link" if is_style_sheet(tag) => unless_online(try tag.get("href"))
    "a" => {
      address = try unless_online(try tag.get("href"))
      if formats.is_like_pdf_or_video(address.without_query()) { address } else { none }
    }
    else => none
  }
}

fn is_style_sheet(link: html.Tag) -> Bool {
  (link.get("rel") else "").words().any(word => word.equals_no_case_ascii("stylesheet"))
}

// Pages are full of trackers and further reading, which a lesson can do without.
fn unless_online(value: Str) -> Address? {
  if addresses.is_online_in_page(value) { none } else { addresses.in_page(value) }
}

fn of_playlist(text: Str) -> Set<Part> {
  var parts = Set<Part>()

  // Some players on a Mac end a line with CR alone.
  for line in text.replace("\r", "\n").split('\n') {
    entry = line.trim()
    if entry.is_empty() or entry.starts_with("#") { continue }
    parts.add(Part { address: addresses.in_playlist(entry) })
  }

  parts
}
