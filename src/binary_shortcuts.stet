// Reads the shortcuts of Windows and macOS that aren't text.
import ./encodings

const windows_link_start: [u8] = [0x4c, 0, 0, 0, 0x01, 0x14, 0x02, 0]

// The size of a .lnk file's header, and the bits of its flags, from [MS-SHLLINK].
const header_size = 76
const has_id_list = 0x01
const has_link_info = 0x02
const has_name = 0x04
const has_relative_path = 0x08
const is_unicode = 0x80

pub fn is_windows_link(contents: [u8]) -> Bool { contents.starts_with(windows_link_start) }

// The target's path from the link's own folder. Its other paths have drive letters, which mean
// nothing here.
pub fn windows_link_path(contents: [u8]) -> Text? {
  flags: Int = try contents.le32(20)
  if (flags & has_relative_path) == 0 { return none }
  char_size = if (flags & is_unicode) != 0 { 2 } else { 1 }

  var at = header_size
  if (flags & has_id_list) != 0 { at += 2 + Int(try contents.le16(at)) }
  if (flags & has_link_info) != 0 { at += Int(try contents.le32(at)) }
  if (flags & has_name) != 0 { at += 2 + char_size * Int(try contents.le16(at)) }

  count = Int(try contents.le16(at))
  written = try contents.slice(at + 2, at + 2 + char_size * count)
  path = if char_size == 1 {
    Text.from_latin1(written)
  } else {
    encodings.from_utf16_little(written)
  }

  if path.is_empty() { none } else { path.replace(`\`, "/") }
}

// The address in a .webloc file. It's a binary property list whose objects start after 8 bytes:
// a dictionary with one entry, the key "URL", and an ASCII string.
pub fn mac_web_location(contents: [u8]) -> Str? {
  objects = try contents.strip_prefix("bplist00")
  value = try objects.strip_prefix([0xd1, 1, 2, 0x53, 'U', 'R', 'L'])
  (start, size) = match value {
    [0x5f, 0x10, ..] => (3, Int(try value.get(2)))
    [0x5f, 0x11, ..] => (4, Int(try value.be16(2)))
    [0x50..=0x5e, ..] => (1, Int(value[0]) - 0x50)
    else => return none
  }

  address = try value.slice(start, start + size)
  address.utf8()
}

// Only the Mac that made an alias can follow it.
pub fn is_mac_alias(contents: [u8]) -> Bool { contents.starts_with("book\0\0\0\0mark") }

// A Mac leaves ._NAME beside each file on a memory stick, to hold its attributes.
pub fn is_mac_sidecar(contents: [u8]) -> Bool { contents.be32(0) == 0x0005_1607 }
