// What the survey found, as a graph, and what each lesson in it lacks.
import ./plan { ByteCount, Demand, Download }

// A node's position in its Graph.
pub type NodeId = Size

// `place` is a path or a web address.
pub data Node { place: Text, role: Role }

pub type Role =
  | local_data
  | folder(entries: List<NodeId>)
  | stand_in(StandIn, next: NodeId)
  | absent(Absence, bytes: ByteCount?)
  | fault(Fault)

pub table StandIn | label: Str {
  link            | "link"
  hard_link       | "hard link"
  shortcut        | "shortcut"
  pointer         | "pointer"
  local_copy      | "has a copy"
}

// Why data isn't on the laptop, where fetching it would help.
pub table Absence | label: Str {
  hollow          | "hollow, with no stored data"
  partly_stored   | "only partly stored"
  zeros           | "filled with zeros"
  remote_disk     | "on a network or cloud disk"
  empty           | "empty, which no such file should be"
  sync_stub       | "a sync program's stub"
  unfinished      | "an unfinished download"
  online          | "only online"
  no_copy         | "not in the given folders"
}

// A dead end that no download would mend.
pub type Fault = missing | outside | loops | empty_folder | not_a_file | unreadable(reason: Text)

// A stand-in always leads to an earlier node, so every chain has an end. Folders may form cycles,
// as when a link leads to the folder above it.
pub type Graph { pub readonly nodes: List<Node> = [] }
  claim every id in 0..@nodes.size { fits(@nodes[id].role, id, @nodes.size) }

fn fits(role: Role, id: Int, node_count: Int) -> Bool {
  match role {
    :stand_in(_, next) => next < id
    :folder(entries) => entries.all(entry => entry < node_count)
    :local_data | :absent(_, _) | :fault(_) => true
  }
}

pub fn Graph.new() -> Graph { Graph {} }

pub fn Graph.add(edit self, take place: Text, take role: Role) -> NodeId {
  require fits(role, @nodes.size, @nodes.size)

  @nodes.push(Node { place, role })
  @nodes.size - 1
}

// Replaces what a node is, as when a folder's entries become known.
pub fn Graph.set_role(edit self, id: NodeId, take role: Role) {
  require id < @nodes.size and fits(role, id, @nodes.size)

  @nodes[id].role = role
}

// The first node from `start` on that isn't a stand-in.
pub fn Graph.end_of(self, start: NodeId) -> NodeId {
  var id = start
  while @nodes[id].role is :stand_in(_, next) { id = next }
  id
}

// Every node that `starts` lead to, themselves included, with the nearest first.
pub fn Graph.reach(self, starts: [NodeId]) -> Set<NodeId> {
  var reached = Set.of(starts), done = 0
  while done < reached.size {
    match @nodes[reached.key_at(done)].role {
      :stand_in(_, next) => reached.add(next)
      :folder(entries) => reached.extend(entries)
      :local_data | :absent(_, _) | :fault(_) => {}
    }

    done += 1
  }

  reached
}

// What a lesson whose materials are `starts` lacks. `guess` is charged for an unknown size.
pub fn Graph.demand(self, starts: [NodeId], guess: ByteCount) -> Demand {
  var demand = Demand { downloads: Set() }, has_data = false
  for id in @reach(starts) {
    match @nodes[id].role {
      :local_data => has_data = true
      :absent(_, bytes) => demand.downloads.add(Download { id, bytes: bytes else guess })
      :fault(_) => demand.is_blocked = true
      :folder(_) | :stand_in(_, _) => {}
    }
  }

  // Folders and links alone don't make a lesson.
  if not has_data and demand.downloads.is_empty() { demand.is_blocked = true }
  demand
}

pub fn Graph.is_size_guessed(self, download: Download) -> Bool {
  @nodes[download.id].role is :absent(_, none)
}
