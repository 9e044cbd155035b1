// Finds out what one thing is, and where it leads if it's a stand-in.
import ./empty_files
import ./findings { Finding, Lead }
import ./formats
import ./given { FileId, Folders, sample_size }
import ./materials { materials_in }
import ./parts
import ./places
import ./plan { ByteCount }
import ./pointers
import ./shortcuts
import ./sign_in_pages { is_web_page }
import ./stubs
import ./written_paths { follow, follow_address }

pub fn at_path(edit folders: Folders, path: Str, needs_data: Bool = false) -> Finding {
  // Real data is a stored file that could be read, and that neither reader took for a stand-in.
  claim if result is :local_data(_) {
    Folders.look(_, path) returned :stored(_, _)
      and any Folders.read_start(_, opened, _) returned start {
        opened == path
          and pointers.read(start) returned none
          and shortcuts.read(path, start, _) returned none
      }
  }

  // Nor is it a web page under a name that no page may have.
  claim if result is :local_data(_) and formats.is_never_a_page(path) {
    last is_web_page(_, path, _, _) returned false
  }

  // An empty file that's reached as a PDF, video or the like isn't real data, and isn't opened.
  claim if needs_data and result is :local_data(_) {
    last Folders.look(_, path) returned :stored(bytes, _) and bytes > 0
  }

  claim before Folders.open_stored(_, _) {
    if needs_data {
      last Folders.look(_, path) returned :stored(bytes, _) and bytes > 0
    }
  }

  // A file that has bytes of its own isn't passed over for a stub.
  claim if result is :stand_in(:empty, _) {
    any Folders.look(_, looked) returned entry {
      looked == path and entry is :stored(0, _) | :placeholder(:empty, _, _)
    }
  }

  // What a folder brings in has been through `materials_in`.
  claim if result is :folder(entries) {
    last materials_in(_, path) returned found and found == entries
  }

  // It's for `inside` to tell a page or a playlist from other real data.
  claim result is not :document(_)

  examine(edit folders, path, needs_data) catch e { :fault(:unreadable("{e.reason}")) }
}

fn examine(edit folders: Folders, path: Str, needs_data: Bool) -> Finding {
  entry = folders.look(path)
  if entry.stored_size() is some(size) {
    // A file in an annex is named by its key, which says how long it should be.
    if pointers.annex_content(path) is some(content) and (content.bytes else size) != size {
      return :stand_in(:wrong_size, Lead { target: :content(content) })
    }

    // A browser leaves an empty file beside its unfinished download, and they're one fetch.
    if size == 0 and stubs.stub_of(edit folders, path) is some(stub) {
      return :stand_in(:empty, Lead { target: :path(stub) })
    }
  }

  if empty_files.wrongly_empty(entry, needs_data) is some(file) {
    return :placeholder(:empty, none, file)
  }

  match entry {
    :stored(bytes, file) => examine_contents(edit folders, path, bytes, file)
    :placeholder(absence, bytes, file) => :placeholder(absence, bytes, file)
    :folder => :folder(materials_in(edit folders, path))
    :link => :stand_in(:link, follow(edit folders, places.parent(path), places.name(path)))
    :special => :fault(:not_a_file)
    :missing => :fault(:missing)
    :outside => :fault(:outside)
  }
}

fn examine_contents(edit folders: Folders, path: Str, bytes: ByteCount, file: FileId) -> Finding {
  start = folders.read_start(path, min(bytes, sample_size))

  // Space that's reserved for a download looks stored, and so does a plain copy of a hollow file.
  if is_zeros(start) or has_unfilled_end(folders, path, bytes) {
    folders.note_zeros(file)
    return :placeholder(:zeros, bytes, file)
  }

  if pointers.read(start) is some(pointer) {
    :valid(content) = pointer else return :fault(:unreadable("it's a damaged pointer"))
    return :stand_in(:pointer, Lead { target: :content(content) })
  }

  shortcut = shortcuts.read(path, start, is_whole: bytes <= sample_size) else {
    is_wrong = formats.is_never_a_page(path) and is_web_page(folders, path, bytes, start)
    return if is_wrong { :placeholder(:web_page, none, file) } else { :local_data(bytes) }
  }

  if shortcut is :unclear(_) {
    return :fault(:unreadable("it's a shortcut, but where it leads isn't clear"))
  }

  :stand_in(:shortcut, follow_address(edit folders, path, shortcut))
}

fn is_zeros(sample: [u8]) -> Bool { not sample.is_empty() and sample.all(byte => byte == 0) }

fn has_unfilled_end(folders: Folders, path: Str, bytes: ByteCount) -> Bool {
  bytes > sample_size
    and formats.ends_with_data(path)
    and is_zeros(folders.read_end(path, sample_size))
}

const max_document_size = 100_000_000

// Goes on from a file that `at_path` has found to be real data, to the parts that it names. The
// search for copies has no need of those.
pub fn inside(folders: Folders, path: Str, bytes: ByteCount) -> Finding {
  // A page or a playlist is real data only if it's empty, or its parts come from all of its bytes.
  claim if result is :local_data(_) { bytes == 0 or formats.format_of(path) is none }
  claim if result is :document(found) {
    last Folders.read_start(_, path, bytes) returned contents
      and contents.size == bytes
      and formats.format_of(path) is some(kind)
      and last parts.read(kind, contents) returned named
      and identical(found, named)
  }

  claim before Folders.read_at(_, _, _, size) { size <= 100_000_000 }

  format = formats.format_of(path) else return :local_data(bytes)

  // It has to stay `local_data(0)`, which is how empty_files.stet knows that it has two verdicts.
  if bytes == 0 { return :local_data(0) }
  if bytes > max_document_size { return :fault(:unreadable("it's over 100 MB")) }
  contents = folders.read_start(path, bytes) catch e { return :fault(:unreadable("{e.reason}")) }
  :document(parts.read(format, contents))
}
