// What the survey found, as a graph, and what each lesson in it lacks.
import ./plan { ByteCount, Demand, Download }

// A node's position in its Graph.
pub type NodeId = Size

// `place` is a path or a web address.
pub data Node { place: Text, role: Role }

// Real data has parts if it's a page or a playlist. Each is a stand-in that `uses` what it names.
pub type Role =
  | local_data(parts: List<NodeId>)
  | folder(entries: List<NodeId>)
  | stand_in(StandIn, next: NodeId)
  | absent(Absence, bytes: ByteCount?)
  | fault(Fault)

pub table StandIn | label: Str {
  link            | "link"
  hard_link       | "hard link"
  shortcut        | "shortcut"
  pointer         | "pointer"
  local_copy      | "has a copy"
  empty           | "empty"
  unfinished      | "unfinished"
  missing         | "missing"
  wrong_size      | "wrong size"
  uses            | "uses"
}

// Why data isn't on the laptop, where fetching it would help.
pub table Absence | label: Str {
  hollow          | "hollow, with no stored data"
  partly_stored   | "only partly stored"
  zeros           | "starts or ends with nothing but zeros"
  remote_disk     | "on a network or cloud disk"
  empty           | "empty, which no such file should be"
  web_page        | "a web page, which no such file should be"
  sync_stub       | "a sync program's stub"
  unfinished      | "an unfinished download"
  online          | "only online"
  no_copy         | "not in the given folders"
}

// A dead end that no download would mend.
pub type Fault = missing | outside | loops | empty_folder | not_a_file | unreadable(reason: Text)

// A stand-in always leads to an earlier node, so every chain has an end. Folders and pages may form
// cycles, as when a link leads to the folder above it, or two pages use each other.
pub type Graph { pub readonly nodes: List<Node> = [] }
  claim every id in 0..@nodes.size { fits(@nodes[id].role, id, @nodes.size) }

fn fits(role: Role, id: Int, node_count: Int) -> Bool {
  match role {
    :stand_in(_, next) => next < id
    :folder(inner) | :local_data(inner) => inner.all(each => each < node_count)
    :absent(_, _) | :fault(_) => true
  }
}

pub fn Graph.new() -> Graph { Graph {} }

// allow(slow-guard): it only goes through the entries that are being stored.
pub fn Graph.add(edit self, take place: Text, take role: Role) -> NodeId {
  require fits(role, @nodes.size, @nodes.size)

  @nodes.push(Node { place, role })
  @nodes.size - 1
}

// Gives a folder its entries, once they're known.
// allow(slow-guard): it only goes through the entries that are being stored.
pub fn Graph.set_entries(edit self, id: NodeId, take entries: List<NodeId>) {
  require id < @nodes.size and @nodes[id].role is :folder(_)
  require every entry in entries { entry < @nodes.size }
  claim @nodes[id].role is :folder(_)

  @nodes[id].role = :folder(entries)
}

// Gives a page or a playlist its parts, once they're known.
// allow(slow-guard): it only goes through the parts that are being stored.
pub fn Graph.set_parts(edit self, id: NodeId, take parts: List<NodeId>) {
  require id < @nodes.size and @nodes[id].role is :local_data(_)
  require every part in parts { part < @nodes.size }

  @nodes[id].role = :local_data(parts)
}

spec fn Graph.chain_end(self, id: Int) -> Int {
  decreases max(id, 0)

  if 0 <= id < @nodes.size and @nodes[id].role is :stand_in(_, next) and next < id {
    @chain_end(next)
  } else {
    id
  }
}

// The first node from `start` on that isn't a stand-in.
pub fn Graph.end_of(self, start: NodeId) -> NodeId {
  require start < @nodes.size
  claim terminates
  claim result < @nodes.size and @nodes[result].role is not :stand_in(_, _)
  claim result == @chain_end(start)

  var id = start
  while @nodes[id].role is :stand_in(_, next) { id = next }
  id
}

pub spec fn leads_to(node: Node, next: Int) -> Bool {
  (node.role is :stand_in(_, target) and target == next)
    or (node.role is :folder(entries) and any entry in entries { entry == next })
    or (node.role is :local_data(parts) and any part in parts { part == next })
}

// The item of `ids` at `at` is one of `starts`, or an earlier item leads to it.
pub spec fn Graph.is_led_to(self, starts: [NodeId], ids: [NodeId], at: Int) -> Bool {
  0 <= at < ids.size
    and (starts.has(ids[at]) or any earlier in 0..at {
      ids[earlier] < @nodes.size and leads_to(@nodes[ids[earlier]], ids[at])
    })
}

// Every node that `starts` lead to, themselves included, with the nearest first.
pub fn Graph.reach(self, starts: [NodeId]) -> Set<NodeId> {
  require every start in starts { start < @nodes.size }
  claim every start in starts { result.has(start) }
  claim every id in result { id < @nodes.size }
  claim every id in result {
    every next: NodeId {
      if leads_to(@nodes[id], next) { result.has(next) }
    }
  }

  // It has nothing that they don't lead to.
  claim every at in 0..result.size { @is_led_to(starts, result.keys(), at) }

  var reached = Set.of(starts), done = 0
  while done < reached.size {
    invariant 0 <= done <= reached.size
    invariant every start in starts { reached.has(start) }
    invariant every id in reached { id < @nodes.size }
    invariant every at in 0..reached.size { @is_led_to(starts, reached.keys(), at) }
    invariant every at in 0..done {
      every next: NodeId {
        if leads_to(@nodes[reached.key_at(at)], next) { reached.has(next) }
      }
    }

    match @nodes[reached.key_at(done)].role {
      :stand_in(_, next) => reached.add(next)
      :folder(entries) => reached.extend(entries)
      :local_data(parts) => reached.extend(parts)
      :absent(_, _) | :fault(_) => {}
    }

    done += 1
  }

  reached
}

// A way from one of `starts` through any number of folders, stand-ins, pages and playlists.
pub spec fn Graph.is_trail(self, starts: [NodeId], trail: [NodeId]) -> Bool {
  trail.size > 0
    and starts.has(trail[0])
    and (every id in trail { id < @nodes.size })
    and every at in 1..trail.size { leads_to(@nodes[trail[at - 1]], trail[at]) }
}

// Nothing that a lesson leads to is overlooked, however long the way to it is.
pub proof fn reach_has_every_trail(graph: Graph, starts: [NodeId], trail: [NodeId]) {
  require every start in starts { start < graph.nodes.size }
  require graph.is_trail(starts, trail)
  claim if graph.reach(starts) returns reached { reached.has(trail[trail.size - 1]) }

  if trail.size > 1 {
    reach_has_every_trail(graph, starts, trail[..trail.size - 1])
  }
}

// Some of `ids` is real data, and none is absent or a dead end.
pub spec fn Graph.is_usable_offline(self, ids: Set<NodeId>) -> Bool {
  (every id in ids { id < @nodes.size })
    and (any id in ids { @nodes[id].role is :local_data(_) })
    and not (any id in ids { @nodes[id].role is :absent(_, _) | :fault(_) })
}

// The pupil isn't let down by a lesson that's called usable: each part of a page or a playlist in
// it, however deep, ends at real data or at a folder, whose entries are in the lesson too.
pub proof fn usable_lesson_has_every_part(
  graph: Graph,
  starts: [NodeId],
  trail: [NodeId],
  part: NodeId,
) {
  require every start in starts { start < graph.nodes.size }
  require graph.is_trail(starts, trail)
  require graph.nodes[trail[trail.size - 1]].role is :local_data(parts) and parts.has(part)
  claim if graph.reach(starts) returns reached and graph.is_usable_offline(reached) {
    reached.has(graph.chain_end(part))
      and graph.nodes[graph.chain_end(part)].role is :local_data(_) | :folder(_)
  }

  reach_has_every_trail(graph, starts, trail)
  reach_has_chain_end(graph, starts, part)
}

proof fn reach_has_chain_end(graph: Graph, starts: [NodeId], id: NodeId) {
  require every start in starts { start < graph.nodes.size }
  require id < graph.nodes.size
  claim 0 <= graph.chain_end(id) <= id
    and graph.nodes[graph.chain_end(id)].role is not :stand_in(_, _)
  claim if graph.reach(starts) returns reached and reached.has(id) {
    reached.has(graph.chain_end(id))
  }

  decreases id

  if graph.nodes[id].role is :stand_in(_, next) { reach_has_chain_end(graph, starts, next) }
}

// What a lesson whose materials are `starts` lacks. `guess` is charged for an unknown size.
pub fn Graph.demand(self, starts: [NodeId], guess: ByteCount) -> Demand {
  require every start in starts { start < @nodes.size }

  // Every absent file is asked for, at its size, and nothing else is.
  claim every id in @reach(starts) {
    if @nodes[id].role is :absent(_, bytes) {
      result.downloads.has(Download { id, bytes: bytes else guess })
    }
  }

  claim every download in result.downloads {
    @reach(starts).has(download.id)
      and @nodes[download.id].role is :absent(_, bytes)
      and download.bytes == (bytes else guess)
  }

  claim result.is_blocked
    == ((any id in @reach(starts) { @nodes[id].role is :fault(_) })
      or not (any id in @reach(starts) { @nodes[id].role is :local_data(_) | :absent(_, _) }))

  // A lesson that lacks nothing has some real data, and all its chains end at data or a folder.
  claim (not result.is_blocked and result.downloads.is_empty())
    == @is_usable_offline(@reach(starts))

  var demand = Demand { downloads: Set() }, has_data = false
  for id in @reach(starts) {
    match @nodes[id].role {
      :local_data(_) => has_data = true
      :absent(_, bytes) => demand.downloads.add(Download { id, bytes: bytes else guess })
      :fault(_) => demand.is_blocked = true
      :folder(_) | :stand_in(_, _) => {}
    }
  }

  // Folders and links alone don't make a lesson.
  if not has_data and demand.downloads.is_empty() { demand.is_blocked = true }
  demand
}

pub fn Graph.is_size_guessed(self, download: Download) -> Bool {
  @nodes[download.id].role is :absent(_, none)
}

// Whether `starts` lead to nothing but folders and stand-ins for them.
pub fn Graph.has_only_folders(self, starts: [NodeId]) -> Bool {
  @reach(starts).all(id => @nodes[id].role is :folder(_) | :stand_in(_, _))
}
