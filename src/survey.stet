// Builds the graph of all that the lessons lead to. Each thing is inspected once, and has one node,
// except in a chain that ends at an empty file.
import ./chains { Absence, Fault, Graph, NodeId, Role, StandIn }
import ./copies { Copies }
import ./given { FileId, Folders }
import ./inspect { Finding, Lead, Target }
import ./placeholders { has_header }
import ./places
import ./plan { ByteCount }

pub type Survey {
  folders: Folders,
  pub readonly graph: Graph = Graph.new(),
  pub readonly copies: Copies = Copies.new(),
  nodes: Map<Target, NodeId> = Map(),
  placeholders: Map<FileId, NodeId> = Map(),
  // The nodes whose chains end at an empty file that isn't a placeholder by its own name.
  empty_ends: Map<NodeId, FileId> = Map(),
  // Those of them that have been reached as a PDF, video or the like, each with its twin, whose
  // chain ends at that file as a placeholder.
  twins: Map<NodeId, NodeId> = Map(),
  // Folders whose entries haven't been traced yet.
  unopened: List<(NodeId, List<Text>)> = [],
}

pub fn Survey.new(take folders: Folders) -> Survey { Survey { folders } }

// Surveys all that the path `written` leads to from the folder `base`, and returns its node.
pub fn Survey.explore(edit self, base: Str, written: Str) -> NodeId {
  lead = inspect.follow(edit @folders, base, written)
  start = @trace(lead)
  while @unopened.pop() is some((folder, paths)) {
    var entries = List<NodeId>()
    for path in paths { entries.push(@trace(Lead { target: :path(path) })) }
    @graph.set_role(folder, :folder(entries))
  }

  // If the path itself goes through a link, or has only a stub, that's the lesson's first stand-in.
  named = places.as_written(base, written)
  if named == places.as_written(base, lead.target.place()) { return start }

  // A look follows no link, so it fails if there's one on the way.
  is_missing = (@folders.look(named) is :missing) catch _ { false }
  @graph.add(named, :stand_in(if is_missing { :missing } else { :link }, start))
}

// One stand-in of a chain.
data Step { kind: StandIn, needs_data: Bool }

// Follows a chain of stand-ins to its end, and then adds them from the last to the first.
fn Survey.trace(edit self, start: Lead) -> NodeId {
  var steps = Map<Target, Step>()
  var id = @follow_to_end(start, edit steps)
  for step in reverse steps.entry_list() {
    next = if step.value.needs_data { @needing_data(id) } else { id }
    id = @graph.add(step.key.place(), :stand_in(step.value.kind, next))
    @nodes[step.key] = id
    if @empty_ends.get(next) is some(file) { @empty_ends[id] = file }
  }

  if start.needs_data { @needing_data(id) } else { id }
}

// The chain from `start` as a PDF, video or the like, which is absent if it's empty. Other lessons
// may reach the same chain by no such name, so it's copied and not changed.
fn Survey.needing_data(edit self, start: NodeId) -> NodeId {
  file = @empty_ends.get(start) else return start
  var passed = List<(NodeId, StandIn)>(), id = start
  while not @twins.has(id) and @graph.nodes[id].role is :stand_in(kind, next) {
    passed.push((id, kind))
    id = next
  }

  var twin =
    @twins.get(id) else @add_placeholder(@graph.nodes[id].place, :absent(:empty, none), file)
  @twins[id] = twin
  for (original, kind) in reverse passed {
    twin = @graph.add(@graph.nodes[original].place, :stand_in(kind, twin))
    @twins[original] = twin
  }

  twin
}

fn Survey.follow_to_end(edit self, start: Lead, edit passed: Map<Target, Step>) -> NodeId {
  var target = start.target, needs_data = start.needs_data
  loop {
    if @nodes.get(target) is some(known) { return known }
    if passed.has(target) { return @graph.add(target.place(), :fault(:loops)) }

    place = target.place()
    id = match @examine(target) {
      :stand_in(kind, lead) => {
        step = Step { kind, needs_data: lead.needs_data or has_header(place) }
        needs_data = needs_data or step.needs_data
        passed[target] = step
        target = lead.target
        continue
      }
      :local_data(bytes, file) => @add_data(place, bytes, file)
      :absent(absence, bytes) => @graph.add(place, :absent(absence, bytes))
      :fault(fault) => @add_fault(target, fault)
      :folder(entries) => @add_folder(place, entries)
      // It's a download by any name, and can only be listed once, so it has no twin.
      :placeholder(:remote_disk, some(0), file) if needs_data => {
        @add_placeholder(place, :absent(:empty, none), file)
      }
      :placeholder(absence, bytes, file) => @add_placeholder(place, :absent(absence, bytes), file)
    }

    @nodes[target] = id
    return id
  }
}

fn Survey.examine(edit self, target: Target) -> Finding {
  match target {
    :path(path) => inspect.at_path(edit @folders, path)
    :web(address) => {
      path = @copies.downloaded_from(edit @folders, address) else return :absent(:online, none)
      :stand_in(:local_copy, Lead { target: :path(path) })
    }
    :content(content) => {
      path =
        @copies.with_content(edit @folders, content) else return :absent(:no_copy, content.bytes)
      :stand_in(:local_copy, Lead { target: :path(path) })
    }
    :dead_end(_, fault) => :fault(fault)
  }
}

fn Survey.add_data(edit self, place: Str, bytes: ByteCount, file: FileId) -> NodeId {
  id = @graph.add(place, :local_data)
  if bytes == 0 { @empty_ends[id] = file }
  id
}

// An empty file is a dead end if it can't be opened, or is named as a shortcut.
fn Survey.add_fault(edit self, target: Target, take fault: Fault) -> NodeId {
  id = @graph.add(target.place(), :fault(fault))
  :path(path) = target else return id
  entry = @folders.look(path) catch _ { return id }
  if entry is :stored(0, file) { @empty_ends[id] = file }
  id
}

fn Survey.add_folder(edit self, place: Str, take entries: List<Text>) -> NodeId {
  id = @graph.add(place, :folder([]))
  @unopened.push((id, entries))
  id
}

// A second name for a placeholder stands in for the first, so that the file is fetched once.
fn Survey.add_placeholder(edit self, place: Str, role: Role, file: FileId) -> NodeId {
  if @placeholders.get(file) is some(first) {
    return @graph.add(place, :stand_in(:hard_link, first))
  }

  id = @graph.add(place, role)
  @placeholders[file] = id
  id
}

// For each absent file, a real one with its name and size, if there is one. Nothing shows that
// they're the same, so it's for the user to look.
pub fn Survey.lookalikes(edit self) -> Map<NodeId, Text> {
  var found = Map<NodeId, Text>()
  for id, node in @graph.nodes {
    :absent(absence, bytes) = node.role else continue
    name = usual_name(absence, node.place) else continue
    if @copies.named(edit @folders, name, bytes) is some(path) { found[id] = path }
  }

  found
}

// What an absent file would be called once it's fetched.
fn usual_name(absence: Absence, place: Str) -> Text? {
  name = places.name(place)
  match absence {
    :hollow | :partly_stored | :zeros | :remote_disk | :empty => name
    :sync_stub | :unfinished => name.cut_last('.').0.trim_prefix(".")
    :online => places.name(place.cut('?').0).percent_decode()
    :no_copy => none  // The search has shown that no file has its bytes.
  }
}
