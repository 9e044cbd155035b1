// Follows a path or an address that the timetable, a stand-in, a page or a playlist has written.
import ./addresses { Address }
import ./findings { Lead, Target }
import ./formats
import ./given { Folders }
import ./links
import ./materials { is_empty_folder }
import ./places
import ./pointers
import ./stubs

// What the shortcut, page or playlist at `file` means by an address.
pub fn follow_address(edit folders: Folders, file: Str, address: Address) -> Lead {
  match address {
    :web(online) => Lead { target: :web(online) }
    :path(written) => follow(edit folders, places.parent(file), written)
    :unclear(written) => Lead {
      target: :dead_end(written, :unreadable("it isn't a whole address")),
    }
  }
}

// What the path `written` names, starting from the folder `base`.
pub fn follow(edit folders: Folders, base: Str, written: Str) -> Lead {
  var needs_data = false
  destination = links.resolve_with(edit folders, base, written, link => {
    if formats.is_like_pdf_or_video(link) { needs_data = true }
  })

  Lead { target: target_at(edit folders, destination), needs_data }
}

fn target_at(edit folders: Folders, destination: links.Destination) -> Target {
  match destination {
    :dead_end(path, :missing) => in_place_of(edit folders, path) else :dead_end(path, :missing)
    :dead_end(path, fault) => :dead_end(path, fault)
    :found(path) => {
      // This is how a memory stick looks when it's been unplugged.
      is_empty = is_empty_folder(edit folders, path) catch e {
        return :dead_end(path, :unreadable("{e.reason}"))
      }

      if is_empty { :dead_end(path, :empty_folder) } else { :path(path) }
    }
  }
}

// What a missing file stands for in an annex, or else the stub that stands for it.
fn in_place_of(edit folders: Folders, missing: Str) -> Target? {
  if pointers.annex_content(missing) is some(content) { return :content(content) }
  :path(try stubs.stub_of(edit folders, missing))
}
