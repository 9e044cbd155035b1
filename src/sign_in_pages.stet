// Recognizes a web page by how it starts. A server may send its sign-in page in place of the PDF or
// video that was asked for, and it's then saved under that name.
import ./encodings
import ./given { Folders, sample_size }
import ./plan { ByteCount }

const doctype = "<!doctype html"

// `text` has no byte-order mark or white space at its start.
pub fn starts_as_page(text: [u8]) -> Bool {
  text.starts_with_no_case_ascii(doctype) or text.starts_with_no_case_ascii("<html")
}

// It reads on from `start` only while there's too much white space to tell.
pub fn is_web_page(folders: Folders, path: Str, bytes: ByteCount, start: [u8]) -> Bool {
  var opening = opening_of(start), at = 0
  while opening.size < doctype.size and at + sample_size < bytes {
    // The samples overlap by the size of a doctype in UTF-16.
    at += sample_size - 2 * doctype.size
    sample = folders.read_at(path, at, min(bytes - at, sample_size))

    // The file's first four bytes have any byte-order mark, and otherwise only white space.
    opening = opening_of(concat([start.first_items(4), sample]))
  }

  starts_as_page(opening)
}

// As much text as a doctype has, after any byte-order mark and white space.
fn opening_of(sample: [u8]) -> List<u8> {
  encodings.with_bytes(sample, text => copy text.trim_start().first_items(doctype.size))
}
