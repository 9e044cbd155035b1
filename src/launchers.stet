// Reads the command that a .desktop launcher runs.
import ./addresses

// The web address that a command opens, or else the first file that it's given. Returns none if it
// has neither. A launcher has to write % as %%.
pub fn opened_by(written: Str) -> Text? {
  command = written.replace("%%", "%")
  if online_address_in(command) is some(address) { return address }

  arguments = arguments_of(command)
  arguments.first_where(word => word.starts_with("/") or addresses.has_file_scheme(word))
}

const quotes = ascii_set(`"'`)
const spaces = ascii_set(" \t\r\u{c}")

// The first one, even if it's within a quoted command. A quote just before it keeps its spaces.
fn online_address_in(command: Str) -> Str? {
  var rest = command
  while not rest.is_empty() {
    word = rest.cut_in(spaces).0
    address = word.trim_start_chars(quotes).trim_prefix("--app=").trim_start_chars(quotes)
    if addresses.is_online(address) {
      start = word.size - address.size
      quote = word[..start].bytes.last_where(byte => quotes.has(byte))
        else return address.trim_end_chars(quotes)
      return up_to_closing(rest[start..], quote)
    }

    rest = rest[word.size..].trim_start_chars(spaces)
  }

  none
}

const word_ends = ascii_set(" \t\r\u{c}\"';&|)")

// A quote closes only at the end of a word, since an address may have an apostrophe.
fn up_to_closing(text: Str, quote: u8) -> Str {
  for at, byte in text.bytes {
    if byte == quote and (at + 1 == text.size or word_ends.has(text[at + 1])) { return text[..at] }
  }

  text
}

// The words after a command's program. Double quotes keep a word's spaces. A shell's rules won't
// do, since they refuse a name with an apostrophe.
fn arguments_of(command: Str) -> List<Text> {
  var words: List<Text> = [""], is_quoted = false
  for char in command.chars {
    if char == '"' {
      is_quoted = not is_quoted
    } else if char is ' ' | '\t' and not is_quoted {
      words.push("")
    } else {
      words[words.size - 1].push_char(char)
    }
  }

  words[1..].filter(word => not word.is_empty())
}
