// What an inspection finds one thing to be, and where that leads.
import ./chains { Absence, Fault, StandIn }
import ./formats
import ./given { FileId }
import ./parts { Part }
import ./plan { ByteCount }
import ./pointers { Content }

// What a stand-in or the timetable names. Equal Targets are the same thing.
pub type Target = path(Text) | web(address: Text) | content(Content) | dead_end(Text, Fault)

pub fn Target.place(self) -> Text {
  match self {
    :path(place) | :web(place) | :dead_end(place, _) => place
    :content(content) => content.place()
  }
}

// Where a stand-in or the timetable leads. It `needs_data` if it's reached by way of a name like a
// PDF's or a video's, since an empty file is no such thing.
pub data Lead { target: Target, needs_data: Bool = false }

// Where the chain goes on to, once the stand-in that this leads to has named `next`.
pub fn Lead.on_to(self, take next: Lead) -> Lead {
  is_like_pdf_or_video = formats.is_like_pdf_or_video(@target.place())
  Lead { ..next, needs_data: @needs_data or is_like_pdf_or_video or next.needs_data }
}

pub type Finding =
  | local_data(bytes: ByteCount)
  | document(Set<Part>)  // real data that's a page or a playlist
  | folder(entries: List<Text>)
  | stand_in(StandIn, Lead)
  | placeholder(Absence, bytes: ByteCount?, FileId)
  | absent(Absence, bytes: ByteCount?)
  | fault(Fault)

// An empty file is unreadable if it can't be opened, or is named as a shortcut.
pub fn Finding.may_be_empty_file(self) -> Bool {
  self is :local_data(0) | :placeholder(:empty, _, _) | :fault(:unreadable(_))
}
