// What an inspection finds one thing to be, and where that leads.
import ./chains { Absence, Fault, StandIn }
import ./given { FileId }
import ./parts { Part }
import ./plan { ByteCount }
import ./pointers { Content }

// What a stand-in or the timetable names. Equal Targets are the same thing.
pub type Target = path(Text) | web(address: Text) | content(Content) | dead_end(Text, Fault)

pub fn Target.place(self) -> Text {
  match self {
    :path(place) | :web(place) | :dead_end(place, _) => place
    :content(content) => content.place()
  }
}

// Where a stand-in or the timetable leads. It `needs_data` if it's reached by way of a name like a
// PDF's or a video's, which changes the verdict on an empty file (see empty_files.stet).
pub data Lead { target: Target, needs_data: Bool = false }

pub type Finding =
  | local_data(bytes: ByteCount)
  | document(Set<Part>)  // real data that's a page or a playlist
  | folder(entries: List<Text>)
  | stand_in(StandIn, Lead)
  | placeholder(Absence, bytes: ByteCount?, FileId)
  | absent(Absence, bytes: ByteCount?)
  | fault(Fault)
