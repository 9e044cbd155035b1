// Decides whether a file may be a placeholder, without opening it.
import unix { Metadata }
import ./chains { Absence }
import ./formats
import ./mounts { RemoteDisks }
import ./places
import ./plan { ByteCount }

// The disk holds as many bytes for the file as it says that it has, and the disk is in the laptop.
pub spec fn is_all_here(file: Metadata, remote: RemoteDisks) -> Bool {
  file.blocks * 512 >= file.size and not remote.has(file.device)
}

// Why the file's data may not be on the laptop, or none if there's no sign of that.
pub fn suspicion(path: Str, file: Metadata, remote: RemoteDisks) -> Absence? {
  claim if result is none { is_all_here(file, remote) }

  extension = places.extension(path)
  if extension is "nextcloud" | "owncloud" | "icloud" { return :sync_stub }
  if extension is "part" | "crdownload" { return :unfinished }
  if file.size == 0 and formats.is_like_pdf_or_video(path) { return :empty }
  if file.size > 0 and file.blocks == 0 { return :hollow }
  if has_gaps(file) { return :partly_stored }
  if remote.has(file.device) { return :remote_disk }
  none
}

fn has_gaps(file: Metadata) -> Bool { file.blocks < file.size.ceil_div(512) }

// The size of the real file, if the placeholder's own size tells it.
pub fn real_size(absence: Absence, file: Metadata) -> ByteCount? {
  match absence {
    :hollow | :partly_stored | :zeros | :remote_disk => file.size
    // A download that has gaps was given its length at the start.
    :unfinished if has_gaps(file) => file.size
    :empty | :web_page | :sync_stub | :unfinished | :online | :no_copy => none
  }
}

// The paths where a placeholder would be, if it stood for the missing file at `path`.
pub fn stubs_for(path: Str) -> List<Text> {
  hidden = places.join(places.parent(path), ".{places.name(path)}.icloud")
  ["{path}.nextcloud", "{path}.owncloud", hidden, "{path}.part", "{path}.crdownload"]
}

const random_chars = ascii_set_where(char => char is 'a'..='z' | 'A'..='Z' | '0'..='9' | '-' | '_')

// The paths that an unfinished download may have once it's finished, with the likelier first.
pub fn finished_paths(download: Str) -> List<Text> {
  var paths: List<Text> = [download.cut_last('.').0]

  // Firefox saves reef.mp4 as reef.Ab3dEf9h.mp4.part, with a random piece.
  (stem, some(rest)) = places.name(download).cut('.') else return paths
  is_random = rest.skip(0, random_chars) == 8 and rest.get(8) == '.'
  if is_random and places.extension(download) == "part" {
    paths.push(places.join(places.parent(download), "{stem}{rest[8..].cut_last('.').0}"))
  }

  paths
}
