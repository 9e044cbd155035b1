// The patterns that `--ignore` gives, for the names to leave out of the lessons.
import glob

// `wildcards` has each pattern in the form that `glob` takes.
pub type Patterns { pub readonly given: List<Text>, wildcards: List<Text> }

pub fn Patterns.new(take given: List<Text>) -> Patterns {
  Patterns { wildcards: given.map(pattern => as_wildcard(pattern)), given }
}

// In a pattern only `*` is special, but to `glob` so are `?` and `\`.
fn as_wildcard(pattern: Str) -> Text { pattern.lower_ascii().replace(`\`, `\\`).replace("?", `\?`) }

// Whether some pattern matches the whole of `name`, with A to Z in either case.
pub fn Patterns.matches(self, name: Str) -> Bool {
  if @wildcards.is_empty() { return false }
  lower = name.lower_ascii()
  @wildcards.any(wildcard => glob.matches_wildcard(wildcard, lower))
}
