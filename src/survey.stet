// Builds the graph of all that the lessons lead to. Each thing is inspected once, and has one node.
import ./chains { Absence, Graph, NodeId, Role, StandIn }
import ./copies { Copies }
import ./given { FileId, Folders }
import ./inspect { Finding, Target }
import ./places

pub type Survey {
  folders: Folders,
  pub readonly graph: Graph = Graph.new(),
  pub readonly copies: Copies = Copies.new(),
  nodes: Map<Target, NodeId> = Map(),
  placeholders: Map<FileId, NodeId> = Map(),
  // Folders whose entries haven't been traced yet.
  unopened: List<(NodeId, List<Text>)> = [],
}

pub fn Survey.new(take folders: Folders) -> Survey { Survey { folders } }

// Surveys all that the path `written` leads to from the folder `base`, and returns its node.
pub fn Survey.explore(edit self, base: Str, written: Str) -> NodeId {
  target = inspect.follow(edit @folders, base, written)
  start = @trace(target)
  while @unopened.pop() is some((folder, paths)) {
    var entries = List<NodeId>()
    for path in paths { entries.push(@trace(:path(path))) }
    @graph.set_role(folder, :folder(entries))
  }

  // If the path itself goes through a link, or has only a stub, that's the lesson's first stand-in.
  named = places.as_written(base, written)
  if named == places.as_written(base, target.place()) { return start }

  // A look follows no link, so it fails if there's one on the way.
  is_missing = (@folders.look(named) is :missing) catch _ { false }
  @graph.add(named, :stand_in(if is_missing { :missing } else { :link }, start))
}

// Follows a chain of stand-ins to its end, and then adds them from the last to the first.
fn Survey.trace(edit self, take start: Target) -> NodeId {
  var stand_ins = Map<Target, StandIn>()
  var id = @follow_to_end(start, edit stand_ins)
  for stand_in in reverse stand_ins.entry_list() {
    id = @graph.add(stand_in.key.place(), :stand_in(stand_in.value, id))
    @nodes[stand_in.key] = id
  }

  id
}

fn Survey.follow_to_end(
  edit self,
  take start: Target,
  edit passed: Map<Target, StandIn>,
) -> NodeId {
  var target = start
  loop {
    if @nodes.get(target) is some(known) { return known }
    if passed.has(target) { return @graph.add(target.place(), :fault(:loops)) }

    place = target.place()
    id = match @examine(target) {
      :stand_in(kind, next) => {
        passed[target] = kind
        target = next
        continue
      }
      :local_data => @graph.add(place, :local_data)
      :absent(absence, bytes) => @graph.add(place, :absent(absence, bytes))
      :fault(fault) => @graph.add(place, :fault(fault))
      :folder(entries) => @add_folder(place, entries)
      :placeholder(absence, bytes, file) => @add_placeholder(place, :absent(absence, bytes), file)
    }

    @nodes[target] = id
    return id
  }
}

fn Survey.examine(edit self, target: Target) -> Finding {
  match target {
    :path(path) => inspect.at_path(edit @folders, path)
    :web(address) => {
      path = @copies.downloaded_from(edit @folders, address) else return :absent(:online, none)
      :stand_in(:local_copy, :path(path))
    }
    :content(content) => {
      path =
        @copies.with_content(edit @folders, content) else return :absent(:no_copy, content.bytes)
      :stand_in(:local_copy, :path(path))
    }
    :dead_end(_, fault) => :fault(fault)
  }
}

fn Survey.add_folder(edit self, place: Str, take entries: List<Text>) -> NodeId {
  id = @graph.add(place, :folder([]))
  @unopened.push((id, entries))
  id
}

// A second name for a placeholder stands in for the first, so that the file is fetched once.
fn Survey.add_placeholder(edit self, place: Str, role: Role, file: FileId) -> NodeId {
  if @placeholders.get(file) is some(first) {
    return @graph.add(place, :stand_in(:hard_link, first))
  }

  id = @graph.add(place, role)
  @placeholders[file] = id
  id
}

// For each absent file, a real one with its name and size, if there is one. Nothing shows that
// they're the same, so it's for the user to look.
pub fn Survey.lookalikes(edit self) -> Map<NodeId, Text> {
  var found = Map<NodeId, Text>()
  for id, node in @graph.nodes {
    :absent(absence, bytes) = node.role else continue
    name = usual_name(absence, node.place) else continue
    if @copies.named(edit @folders, name, bytes) is some(path) { found[id] = path }
  }

  found
}

// What an absent file would be called once it's fetched.
fn usual_name(absence: Absence, place: Str) -> Text? {
  name = places.name(place)
  match absence {
    :hollow | :partly_stored | :zeros | :remote_disk | :empty => name
    :sync_stub | :unfinished => name.cut_last('.').0.trim_prefix(".")
    :online => places.name(place.cut('?').0).percent_decode()
    :no_copy => none  // The search has shown that no file has its bytes.
  }
}
