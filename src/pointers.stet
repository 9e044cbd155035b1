// Recognizes the pointers of Git LFS and git-annex, which name a file by what's in it.
import ./encodings
import ./places
import ./plan { ByteCount }

pub type Name =
  | sha256(hex: Text)
  | annex_key(Text)  // a key of another kind, which is also the name of its file in the annex

pub data Content { name: Name, bytes: ByteCount? }

pub fn Content.place(self) -> Text {
  match @name {
    :sha256(hex) => "sha256:{hex}"
    :annex_key(key) => "annex:{key}"
  }
}

pub type Pointer = valid(Content) | damaged

// Returns none for an ordinary file. An editor may have saved a pointer with a byte-order mark.
pub fn read(contents: [u8]) -> Pointer? {
  encodings.with_bytes(contents, unmarked => read_unmarked(unmarked))
}

fn read_unmarked(contents: [u8]) -> Pointer? {
  content = if contents.starts_with("version https://git-lfs.github.com/spec/") {
    lfs_content(contents.utf8_lossy())
  } else if contents.starts_with("/annex/objects/") {
    annex_content(contents.utf8_lossy().lines()[0])
  } else {
    return none
  }

  :valid(content else return :damaged)
}

fn lfs_content(text: Str) -> Content? {
  lines = text.lines()
  hex = try lines.filter_map(line => line.strip_prefix("oid sha256:")).first()
  size = try lines.filter_map(line => line.strip_prefix("size ")).first()
  Content { name: try sha256_name(hex), bytes: try parse_size(size) }
}

// What a path in an annex stands for. Its last name is a key, such as SHA256E-s1024--HASH.mp4.
pub fn annex_content(path: Str) -> Content? {
  if not path.contains("/annex/objects/") { return none }
  key = places.name(path)
  (head, some(tail)) = key.cut_text("--") else return none
  fields = head.split('-').list()
  var bytes: ByteCount? = none
  for field in fields[1..] {
    if field.strip_prefix("s") is some(digits) { bytes = try parse_size(digits) }
  }

  if fields[0] is "SHA256" | "SHA256E" and bytes is not none {
    return Content { name: try sha256_name(tail.cut('.').0), bytes }
  }

  Content { name: :annex_key(key), bytes }
}

// An annex also names unfinished downloads, corrupt files and records of transfers by their keys.
pub fn is_annex_leftover(path: Str) -> Bool {
  ["tmp", "othertmp", "bad", "transfer"].any(folder => path.contains("/annex/{folder}/"))
}

fn sha256_name(hex: Str) -> Name? {
  is_hash = hex.size == 64 and hex.bytes.all(digit => digit.to_digit(16) is not none)
  if is_hash { :sha256(hex.lower_ascii()) } else { none }
}

fn parse_size(digits: Str) -> ByteCount? { ByteCount.of(try digits.parse_digits(10)) }
