// The patterns that `--ignore` gives, for the names to leave out of the lessons.
import glob

// No name is empty or has a slash, so such a pattern is a mistake.
pub fn is_valid(pattern: Str) -> Bool { not pattern.is_empty() and not pattern.has('/') }

// `wildcards` has each pattern in the form that `glob` takes.
pub type Patterns { wildcards: List<Text> }

pub fn Patterns.new(given: [Text]) -> Patterns {
  Patterns { wildcards: given.map(pattern => as_wildcard(pattern)) }
}

// In a pattern only `*` is special, but to `glob` so are `?` and `\`.
fn as_wildcard(pattern: Str) -> Text { pattern.lower_ascii().replace(`\`, `\\`).replace("?", `\?`) }

// Whether some pattern matches the whole of `name`, with A to Z in either case.
pub fn Patterns.matches(self, name: Str) -> Bool {
  if @wildcards.is_empty() { return false }
  lower = name.lower_ascii()
  @wildcards.any(wildcard => glob.matches_wildcard(wildcard, lower))
}

pub proof fn no_patterns_leave_out_nothing(name: Str) { claim not Patterns.new([]).matches(name) }

// Neither the order of the patterns nor a repeat changes what's left out.
pub proof fn order_makes_no_difference(given: [Text], turned: [Text], name: Str) {
  require every pattern in given { turned.has(pattern) }
  require every pattern in turned { given.has(pattern) }
  claim Patterns.new(given).matches(name) == Patterns.new(turned).matches(name)
}
