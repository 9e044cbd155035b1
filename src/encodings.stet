// Undoes the ways that an editor may save a text: in UTF-8, with or without a byte-order mark, or
// in UTF-16 with one. Each function lends its result to `read`, to spare a copy of a large file.
import system

const mark = "\u{feff}"

// Gives `read` the contents in UTF-8, without the byte-order mark. It's cheap for a file that's
// not text, so it suits a reader that only tests how a file starts.
pub fn with_bytes<R: Owned>(contents: [u8], read: fn([u8]) -> R) -> R {
  if utf16_text(contents) is some(text) { return read(text) }
  read(contents.strip_prefix(mark) else contents)
}

// Gives `read` the text, without a byte-order mark or the white space around it. A byte that isn't
// UTF-8 stands for the same byte in a file's name.
pub fn with_text<R: Owned>(contents: [u8], read: fn(Str) -> R) -> R {
  decoded = utf16_text(contents) else system.decode_file_name(contents)
  read(decoded.trim_prefix(mark).trim())
}

// The text of a file that Windows has saved as "Unicode", which starts with a byte-order mark.
fn utf16_text(contents: [u8]) -> Text? {
  if contents.strip_prefix([0xff, 0xfe]) is some(rest) { return from_utf16_little(rest) }
  rest = try contents.strip_prefix([0xfe, 0xff])
  Text.from_utf16(rest.chunks(2).filter_map(pair => pair.be16(0)))
}

pub fn from_utf16_little(bytes: [u8]) -> Text {
  Text.from_utf16(bytes.chunks(2).filter_map(pair => pair.le16(0)))
}
