// Builds the graph of all that the lessons lead to. Each thing is inspected once, and has one node,
// except in a chain that may end at an empty file (see empty_files.stet).
import ./addresses { Address }
import ./chains { Absence, Graph, NodeId, Role, StandIn }
import ./copies { Copies }
import ./empty_files { KnownNodes }
import ./findings { Finding, Lead, Target }
import ./given { FileId, Folders }
import ./index { Index }
import ./inspect
import ./parts { Part }
import ./places
import ./stub_names
import ./stubs
import ./written_paths

pub type Survey {
  folders: Folders,
  pub readonly graph: Graph = Graph.new(),
  pub readonly index: Index = Index.new(),
  copies: Copies = Copies.new(),
  known: KnownNodes = KnownNodes.new(),
  placeholders: Map<FileId, NodeId> = Map(),
  // Folders whose entries haven't been traced yet.
  unopened: List<(NodeId, List<Text>)> = [],
  // Pages and playlists whose parts haven't been traced yet.
  unfollowed: Deque<(NodeId, Set<Part>)> = Deque(),
  // Where the chains of a player's alternatives end. They have no nodes unless they're chosen, so
  // the report can't name one that no lesson needs.
  prospects: Map<Lead, Prospect> = Map(),
}

pub fn Survey.new(take folders: Folders) -> Survey { Survey { folders } }

// Surveys all that the path `written` leads to from the folder `base`, and returns its node.
pub fn Survey.explore(edit self, base: Str, written: Str) -> NodeId {
  lead = written_paths.follow(edit @folders, base, written)
  start = @trace(lead)
  @trace_contents()

  // If the path itself goes through a link, or has only a stub, that's the lesson's first stand-in.
  named = places.as_written(base, written)
  if named == places.as_written(base, lead.target.place()) { return start }

  // A look follows no link, so it fails if there's one on the way.
  is_missing = (@folders.look(named) is :missing) catch _ { false }
  @graph.add(named, :stand_in(if is_missing { :missing } else { :link }, start))
}

// Traces what's in each folder, page and playlist that's been met, and in those that they lead to.
fn Survey.trace_contents(edit self) {
  loop {
    while @unopened.pop() is some((folder, paths)) {
      var entries = List<NodeId>()
      for path in paths { entries.push(@trace(Lead { target: :path(path) })) }
      @graph.set_entries(folder, entries)
    }

    (document, parts) = @unfollowed.pop_front() else return
    @trace_parts(document, parts)
  }
}

fn Survey.trace_parts(edit self, document: NodeId, parts: Set<Part>) {
  place = Text(@graph.nodes[document].place)
  chosen = @choose_alternatives(place, parts)
  var uses = List<NodeId>()
  for part in parts {
    if part.player is some(player) and chosen[player].address != part.address { continue }
    used = @trace(written_paths.follow_address(edit @folders, place, part.address))
    uses.push(@graph.add(place, :stand_in(:uses, used)))
  }

  @graph.set_parts(document, uses)
}

// What a chain ends at, from the best to the worst.
type Prospect = real_data | download | neither

data Alternative { address: Address, prospect: Prospect }

// For each player, the first of its alternatives with the best prospect.
fn Survey.choose_alternatives(
  edit self,
  document: Str,
  parts: Set<Part>,
) -> Map<Size, Alternative> {
  var chosen = Map<Size, Alternative>()
  for part in parts {
    player = part.player else continue
    if chosen.get(player)?.prospect is some(:real_data) { continue }
    prospect = @prospect_of(written_paths.follow_address(edit @folders, document, part.address))
    if chosen.get(player) is some(best) and Int(best.prospect) <= Int(prospect) { continue }
    chosen[player] = Alternative { address: part.address, prospect }
  }

  chosen
}

fn Survey.prospect_of(edit self, start: Lead) -> Prospect {
  var passed = Set<Lead>()
  prospect = @look_ahead(start, edit passed)
  for lead in passed { @prospects[lead] = prospect }
  prospect
}

fn Survey.look_ahead(edit self, take start: Lead, edit passed: Set<Lead>) -> Prospect {
  var lead = start
  while not passed.has(lead) {
    if @prospects.get(lead) is some(known) { return known }
    passed.add(lead)
    match @examine(lead) {
      :stand_in(_, next) => lead = empty_files.onward(lead, next)
      :local_data(_) | :document(_) => return :real_data
      :placeholder(_, _, _) | :absent(_, _) => return :download
      :folder(_) | :fault(_) => return :neither
    }
  }

  :neither
}

// A stand-in of a chain, and whether the way to it needs data.
data Step { kind: StandIn, needs_data: Bool }

// Follows a chain of stand-ins to its end, and then adds them from the last to the first.
fn Survey.trace(edit self, start: Lead) -> NodeId {
  var steps = Map<Target, Step>()
  var id = @follow_to_end(start, edit steps)
  for step in reverse steps.entry_list() {
    next = id
    id = @graph.add(step.key.place(), :stand_in(step.value.kind, next))
    @known.add_stand_in(Lead { target: step.key, needs_data: step.value.needs_data }, id, next)
  }

  id
}

fn Survey.follow_to_end(edit self, take start: Lead, edit passed: Map<Target, Step>) -> NodeId {
  var lead = start
  loop {
    if @known.get(lead) is some(known) { return known }
    place = lead.target.place()
    if passed.has(lead.target) { return @graph.add(place, :fault(:loops)) }

    finding = @examine(lead)
    id = match finding {
      :stand_in(kind, next) => {
        passed[lead.target] = Step { kind, needs_data: lead.needs_data }
        lead = empty_files.onward(lead, next)
        continue
      }
      :local_data(_) => @graph.add(place, :local_data([]))
      :document(parts) => @add_document(place, parts)
      :absent(absence, bytes) => @graph.add(place, :absent(absence, bytes))
      :fault(fault) => @graph.add(place, :fault(fault))
      :folder(entries) => @add_folder(place, entries)
      :placeholder(absence, bytes, file) => @add_placeholder(place, :absent(absence, bytes), file)
    }

    @known.add_end(lead, id, finding)
    return id
  }
}

fn Survey.examine(edit self, lead: Lead) -> Finding {
  match lead.target {
    :path(path) => {
      finding = inspect.at_path(edit @folders, path, lead.needs_data)
      match finding {
        :local_data(bytes) => inspect.inside(@folders, path, bytes)
        :placeholder(:unfinished, _, file) => {
          stubs.toward_its_file(edit @folders, edit @index, path, file) else finding
        }
        else => finding
      }
    }
    :web(address) => {
      path = @copies.downloaded_from(edit @folders, edit @index, address)
        else return :absent(:online, none)
      :stand_in(:local_copy, Lead { target: :path(path) })
    }
    :content(content) => {
      path = @copies.with_content(edit @folders, edit @index, content)
        else return :absent(:no_copy, content.bytes)
      :stand_in(:local_copy, Lead { target: :path(path) })
    }
    :dead_end(_, fault) => :fault(fault)
  }
}

fn Survey.add_folder(edit self, place: Str, take entries: List<Text>) -> NodeId {
  id = @graph.add(place, :folder([]))
  @unopened.push((id, entries))
  id
}

fn Survey.add_document(edit self, place: Str, take parts: Set<Part>) -> NodeId {
  // The parts to follow are exactly those that aren't left out.
  claim @unfollowed.last() is some((document, kept)) and document == result and every part: Part {
    kept.has(part) == ((old parts).has(part) and not @folders.ignored.matches(part.address.name()))
  }

  parts.retain(part => not @folders.ignored.matches(part.address.name()))
  id = @graph.add(place, :local_data([]))
  @unfollowed.push_back((id, parts))
  id
}

// A second name for a placeholder stands in for the first, so that the file is fetched once.
fn Survey.add_placeholder(edit self, place: Str, role: Role, file: FileId) -> NodeId {
  if @placeholders.get(file) is some(first) {
    if @graph.nodes[first].place == place { return first }
    return @graph.add(place, :stand_in(:hard_link, first))
  }

  id = @graph.add(place, role)
  @placeholders[file] = id
  id
}

// For each absent file, a real one with its name and size, if there is one. Nothing shows that
// they're the same, so it's for the user to look.
pub fn Survey.lookalikes(edit self) -> Map<NodeId, Text> {
  var found = Map<NodeId, Text>()
  for id, node in @graph.nodes {
    :absent(absence, bytes) = node.role else continue
    name = usual_name(absence, node.place) else continue
    if @copies.named(edit @folders, edit @index, name, bytes) is some(path) { found[id] = path }
  }

  found
}

// What an absent file would be called once it's fetched.
fn usual_name(absence: Absence, place: Str) -> Text? {
  match absence {
    :hollow | :partly_stored | :zeros | :remote_disk | :empty | :web_page => places.name(place)
    :sync_stub | :unfinished => stub_names.name_to_suggest(place)
    :online => places.name(place.cut('?').0).percent_decode()
    :no_copy => none  // The search has shown that no file has its bytes.
  }
}
