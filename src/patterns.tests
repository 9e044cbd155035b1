import system

fn fits(pattern: Str, name: Str) -> Bool { Patterns.new([pattern]).matches(name) }

test "a star matches any run of characters, even none" {
  expect fits("*.tmp", each("a.tmp", ".tmp", "a.tmp.tmp", "two\nlines.tmp", "café.tmp"))
  expect fits("r*f*.mp3", each("rf.mp3", "reef.mp3.mp3"))
  expect fits(each("*", "**"), each("", "*", ".hidden"))
}

test "a pattern has to match the whole of a name" {
  expect not fits(each("reef", "mp4", "*.mp", "eef*", "reef.mp4.*"), "reef.mp4")
  expect not fits("ab*ba", "aba")
}

test "every other character stands for itself" {
  pattern = each("ree?", "[r]eef", `\reef`, `reef\`, `re\?`, "r.ef", "\{reef,x}", "!x", " reef")
  expect fits(pattern, pattern) and not fits(pattern, "reef")
  expect fits(`a\*`, `a\b`) and not fits(`a\*`, "a*")
}

test "only A to Z match in either case" {
  expect fits(each("*.tmp", "*.TMP", "*.tMp"), each("a.tmp", "A.TMP"))
  expect fits("CAFé", "café") and not fits("CAFÉ", "café")
  expect not fits("k", "\u{212a}") and not fits("[", "\{")
}

test "a byte that isn't UTF-8 matches itself, and no part of a character" {
  stray = system.decode_file_name([0xa9])
  expect fits("*{stray}", "caf{stray}") and not fits("*{stray}", "café")
}

// README.md's rule for a pattern, a character at a time.
fn model_fits(pattern: [Char], name: [Char]) -> Bool {
  first = pattern.first() else return name.is_empty()
  if first == '*' {
    return model_fits(pattern[1..], name)
      or (not name.is_empty() and model_fits(pattern, name[1..]))
  }

  name.first() is some(char)
    and char.lower_ascii() == first.lower_ascii()
    and model_fits(pattern[1..], name[1..])
}

table Symbol | text: Str {
  star       | "*"
  small      | "a"
  capital    | "A"
  accented   | "é"
  query      | "?"
  backslash  | `\`
  nothing    | ""
}

fn spelled(symbols: [Symbol]) -> Text { symbols.map(symbol => symbol.text).join("") }

test "a name matches if a plain model says that some pattern fits it" (given: [[Symbol; 4]; 2]) {
  texts = given.map(symbols => spelled(symbols))
  forward = Patterns.new(texts)
  backward = Patterns.new(texts.reversed())

  // This tries every name of up to three characters.
  for a in Symbol.all {
    for b in Symbol.all {
      for c in Symbol.all {
        name = spelled([a, b, c])
        expected = texts.any(text => model_fits(text.char_list(), name.char_list()))
        expect forward.matches(name) == expected and backward.matches(name) == expected
      }
    }
  }
}

test "many stars don't make a long name slow" {
  expect not fits("{"*a".repeat(50)}*b*", "a".repeat(100_000))
}
