// Draws small laptops, and compares what each lesson lacks with what a plain model says.
import system { FakeDisk }
import unix { FileControl, FileInfo }
import ./chains { NodeId }
import ./laptop { WithHoles, given_folders, put, put_hollow, put_link, put_shortcut }
import ./refreshes { RefreshTag }
import ./survey { Survey }

with Fs, Disk, FileInfo, FileControl = FakeDisk.new()

type Slot = Int where 0 <= it < 6

type Thing =
  | nothing
  | real
  | empty
  | hollow
  | web(Slot)
  | link(Slot)
  | shortcut(Slot)
  | page(Slot, Slot)
  | playlist(Slot, Slot)
  | player(Slot, Slot)                              // a page with one video, which has two sources
  | refresh(RefreshTag, next: Slot, picture: Slot)  // a short page with a refresh and a picture

// There are three lessons, with two slots each. The second of each is named as a video, unless it's
// a page or a playlist.
fn is_video(slot: Int) -> Bool { slot % 2 == 1 }

fn slot_path(things: [Thing], slot: Int) -> Text {
  ending = match things[slot] {
    :page(_, _) | :player(_, _) | :refresh(_, _, _) => ".html"
    :playlist(_, _) => ".m3u"
    else => if is_video(slot) { ".mp4" } else { "" }
  }

  "/school/{slot / 2}/{slot}{ending}"
}

type End = here(slot: Int) | broken | fetch(place: Text)

// What the chain from `slot` ends at.
fn model_end(things: [Thing], slot: Int) -> End {
  var at = slot, has_video = false
  for _ in 0..things.size {
    if slot_path(things, at).ends_with(".mp4") { has_video = true }
    match things[at] {
      :nothing => return :broken
      :real | :page(_, _) | :playlist(_, _) | :player(_, _) => return :here(at)
      :empty => return if has_video { :fetch(slot_path(things, at)) } else { :here(at) }
      :hollow => return :fetch(slot_path(things, at))
      :web(page) => return :fetch("https://school.example/{page}")
      :link(next) | :shortcut(next) => at = next
      :refresh(refresh, next, _) => if refresh.is_page_seen { return :here(at) } else { at = next }
    }
  }

  :broken
}

fn remaining(slots: [Int], ignored: [Slot]) -> List<Int> {
  slots.filter(slot => not ignored.any(other => other == slot))
}

// The ends of the chains from `slots`, and from all the parts that they lead to.
fn model_ends(things: [Thing], slots: [Int], ignored: [Slot]) -> List<End> {
  var reached = Set.of(slots)
  for _ in 0..things.size {
    for slot in reached.keys() {
      :here(at) = model_end(things, slot) else continue
      match things[at] {
        :page(first, second) | :playlist(first, second) | :refresh(_, first, second) => {
          reached.extend(remaining([first, second], ignored))
        }
        :player(first, second) => {
          sources = remaining([first, second], ignored)
          if sources.is_empty() { continue }
          reached.add(
            sources.first_where(source => model_end(things, source) is :here(_))
              else sources.first_where(source => model_end(things, source) is :fetch(_))
              else sources[0]
          )
        }
        else => {}
      }
    }
  }

  reached.map(slot => model_end(things, slot))
}

test "each lesson lacks what a plain model says" (things: [Thing; 6], clutter: [Slot; 2])
    with FileInfo = WithHoles {} {
  for slot, thing in things {
    path = slot_path(things, slot)
    match thing {
      :nothing => {}
      :real => put(path, "real")
      :empty => put(path, "")
      :hollow => put_hollow(path, 600)
      :web(page) => put_shortcut(path, "https://school.example/{page}")
      :link(next) => put_link(path, slot_path(things, next))
      :shortcut(next) => put_shortcut(path, "file://{slot_path(things, next)}")
      :page(a, b) => put(path, "<img src={slot_path(things, a)}><embed src={slot_path(things, b)}>")
      :playlist(a, b) => put(path, "{slot_path(things, a)}\n{slot_path(things, b)}")
      :player(a, b) => {
        put(path, "<video src={slot_path(things, a)}><source src={slot_path(things, b)}>")
      }
      :refresh(refresh, a, b) => {
        tag = refresh.markup.replace("@", slot_path(things, a))
        put(path, "{tag}<img src={slot_path(things, b)}>")
      }
    }
  }

  // The patterns for slots 0 to 2 match the lessons' folders too, which the timetable gives.
  ignored = clutter[..each(0..=2)]
  var survey = Survey.new(given_folders(ignored.map(slot => "{slot}*"))), ids = Map<Text, NodeId>()
  for lesson in 0..3 {
    slots = [2 * lesson, 2 * lesson + 1].filter(slot => things[slot] is not :nothing)
    ends = model_ends(things, remaining(slots, ignored), ignored)
    start = survey.explore("/school", "{lesson}")
    demand = survey.graph.demand([start], 1)
    expect demand.is_blocked == (ends.is_empty() or ends.has(:broken))
    expect Set.of(demand.downloads.map(download => survey.graph.nodes[download.id].place))
      == Set.of(ends.filter_map(end => if end is :fetch(place) { Text(place) } else { none }))

    // Every lesson that needs a thing has the same download for it.
    for download in demand.downloads {
      expect ids.get_or_insert(survey.graph.nodes[download.id].place, download.id) == download.id
    }
  }
}
