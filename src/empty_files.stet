// An empty file has two verdicts. It's real data for a chain that reaches it as notes.txt, since a
// blank page may be meant. It's something to fetch for a chain that reaches it by way of a name
// such as reef.mp4. One file may be reached in both ways, so the rule takes three steps:
//
// 1. A Lead `needs_data` once its chain has passed such a name. `onward` sees to that for each
//    stand-in, and `written_paths.follow` for the links that it passes within one path.
// 2. `inspect.at_path` takes an empty file for a placeholder if `wrongly_empty` says so.
// 3. The survey gives most things one node, but `KnownNodes` doesn't let the two kinds of Lead
//    share one if its chain may end at an empty file.
//
// An empty file that has such a name itself, or has a stub beside it, is never real data. Those are
// in placeholders.stet and stubs.stet.
import ./chains { NodeId }
import ./findings { Finding, Lead }
import ./formats
import ./given { Entry, FileId }

// Where the chain goes on to, once the stand-in that `lead` reached has named `next`.
pub fn onward(lead: Lead, take next: Lead) -> Lead {
  is_like_pdf_or_video = formats.is_like_pdf_or_video(lead.target.place())
  Lead { ..next, needs_data: lead.needs_data or is_like_pdf_or_video or next.needs_data }
}

// The file, if it's empty and its chain needs data. On a remote disk it's to be fetched by any
// name, but would be charged its size of 0 there. This has a film charged the guess instead.
pub fn wrongly_empty(entry: Entry, needs_data: Bool) -> FileId? {
  match entry {
    :stored(0, file) | :placeholder(:remote_disk, some(0), file) if needs_data => file
    else => none
  }
}

// Whether the other kind of Lead might have found something else. An empty file is unreadable if it
// can't be opened, or is named as a shortcut. An empty page is `local_data` too, and no `document`.
fn may_be_empty_file(finding: Finding) -> Bool {
  finding is :local_data(0) | :placeholder(:empty, _, _) | :fault(:unreadable(_))
}

// The nodes that the survey has made, by the Leads that reached them.
pub type KnownNodes {
  by_lead: Map<Lead, NodeId> = Map(),
  // The nodes whose chains may end at an empty file, so that `needs_data` makes a difference.
  may_end_empty: Set<NodeId> = Set(),
}

pub fn KnownNodes.new() -> KnownNodes { KnownNodes {} }

// The node that an earlier chain made for the same target, if it holds for this one too.
pub fn KnownNodes.get(self, lead: Lead) -> NodeId? {
  if @by_lead.get(lead) is some(id) { return id }
  other_way = try @by_lead.get(Lead { ..lead, needs_data: not lead.needs_data })
  if @may_end_empty.has(other_way) { none } else { other_way }
}

pub fn KnownNodes.add_end(edit self, take lead: Lead, id: NodeId, finding: Finding) {
  @by_lead[lead] = id
  if may_be_empty_file(finding) { @may_end_empty.add(id) }
}

pub fn KnownNodes.add_stand_in(edit self, take lead: Lead, id: NodeId, next: NodeId) {
  @by_lead[lead] = id
  if @may_end_empty.has(next) { @may_end_empty.add(id) }
}
