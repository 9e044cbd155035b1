// Decides whether a file may be a placeholder, without opening it.
import unix { Metadata }
import ./chains { Absence }
import ./formats
import ./mounts { RemoteDisks }
import ./plan { ByteCount }
import ./stub_names

// The disk holds as many bytes for the file as it says that it has, and the disk is in the laptop.
pub spec fn is_all_here(file: Metadata, remote: RemoteDisks) -> Bool {
  file.blocks * 512 >= file.size and not remote.has(file.device)
}

// Why the file's data may not be on the laptop, or none if there's no sign of that.
pub fn suspicion(path: Str, file: Metadata, remote: RemoteDisks) -> Absence? {
  claim if result is none { is_all_here(file, remote) }

  if stub_names.absence_of(path) is some(absence) { return absence }
  if file.size == 0 and formats.is_like_pdf_or_video(path) { return :empty }
  if file.size > 0 and file.blocks == 0 { return :hollow }
  if has_gaps(file) { return :partly_stored }
  if remote.has(file.device) { return :remote_disk }
  none
}

fn has_gaps(file: Metadata) -> Bool { file.blocks < file.size.ceil_div(512) }

// The size of the real file, if the placeholder's own size tells it.
pub fn real_size(absence: Absence, file: Metadata) -> ByteCount? {
  match absence {
    :hollow | :partly_stored | :zeros | :remote_disk => file.size
    // A download that has gaps was given its length at the start.
    :unfinished if has_gaps(file) => file.size
    :empty | :web_page | :sync_stub | :unfinished | :online | :no_copy => none
  }
}
