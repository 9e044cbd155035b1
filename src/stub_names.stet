// How the stubs of sync programs and the unfinished downloads of browsers are named. stubs.stet
// joins them to their files.
import ./chains { Absence }
import ./places

// The stub of NAME is the prefix, NAME, a dot and the ending. A file that has several stubs leads
// to the first in this order.
table Ending | prefix: Str | absence: Absence {
  nextcloud  | ""          | :sync_stub
  owncloud   | ""          | :sync_stub
  icloud     | "."         | :sync_stub
  part       | ""          | :unfinished
  crdownload | ""          | :unfinished
}

fn ending_of(path: Str) -> Ending? { Ending.from_name(places.extension(path)) }

fn without_ending(stub: Str) -> Str { stub.cut_last('.').0 }

// Returns none unless `path` is named as a stub or an unfinished download.
pub fn absence_of(path: Str) -> Absence? { ending_of(path)?.absence }

// The paths where a stub or an unfinished download of `file` would be.
pub fn stubs_for(file: Str) -> List<Text> {
  (folder, some(name)) = file.cut_last('/') else panic("the path is absolute")
  Ending.all.map(ending => "{folder}/{ending.prefix}{name}.{ending.name}")
}

const random_chars = ascii_set_where(char => char is 'a'..='z' | 'A'..='Z' | '0'..='9' | '-' | '_')

// The paths that an unfinished download may have once it's finished, with the likelier first.
pub fn finished_paths(download: Str) -> List<Text> {
  var paths: List<Text> = [without_ending(download)]

  // Firefox saves reef.mp4 as reef.Ab3dEf9h.mp4.part, with a random piece.
  (stem, some(rest)) = places.name(download).cut('.') else return paths
  is_random = rest.skip(0, random_chars) == 8 and rest.get(8) == '.'
  if is_random and ending_of(download) == :part {
    paths.push(places.join(places.parent(download), "{stem}{without_ending(rest[8..])}"))
  }

  paths
}

// The name of a file that the report may suggest as a copy of what `stub` stands for. No verdict
// rests on it, and it's rougher than `finished_paths`: it keeps Firefox's random piece, and drops a
// leading dot whether or not that's iCloud's.
pub fn name_to_suggest(stub: Str) -> Str { without_ending(places.name(stub)).trim_prefix(".") }
