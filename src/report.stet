// Puts an Assessment into words.
import printf
import ./assessment { Assessment }
import ./chains { Fault, NodeId }
import ./places
import ./plan { Download, Fetch, Outcome }
import ./sizes
import ./timetable { Lesson }

// Paths inside `lessons_folder` are shown from there.
type Report {
  found: read Assessment,
  lookalikes: read Map<NodeId, Text>,
  lessons_folder: Str,
  text: Text = "",
}

pub fn write(
  found: Assessment,
  lookalikes: Map<NodeId, Text>,
  lessons_folder: Str,
  ignored: [Text],
) -> Text {
  var report = Report { found, lookalikes, lessons_folder }
  report.add_lessons()
  report.add_fetches()
  report.add_summary()
  if not ignored.is_empty() { report.line("Names left out: {ignored.join(", ")}") }
  report.text
}

// Names come from other people's files, so they mustn't start a line or move the cursor.
fn Report.line(edit self, line: Str) { @text.add("{printf.replace_control_chars(line)}\n") }

fn Report.place(self, id: NodeId) -> Text { @shortened(@found.graph.nodes[id].place) }

fn Report.shortened(self, place: Str) -> Text {
  relative = places.below(@lessons_folder, place) else place
  if relative.is_empty() { "." } else { relative }
}

fn Report.add_lessons(edit self) {
  @line("Lessons")
  for at, surveyed in @found.lessons {
    @line("  {title(surveyed.lesson)}: {verdict(@found.plan.outcomes[at])}")
    @add_stand_ins(surveyed.starts)
    if @found.graph.has_only_folders(surveyed.starts) { @line("    it has no files") }
  }
}

fn Report.add_stand_ins(edit self, starts: [NodeId]) {
  // A page or a playlist may name one part in several ways.
  var parts_shown = Set<Text>()
  for id in @found.stand_ins(starts) {
    chain = @chain(id)
    if @found.graph.nodes[id].role is :stand_in(:uses, _) {
      if parts_shown.has(chain) { continue }
      parts_shown.add(chain)
    }

    @line("    {chain}")
  }
}

const max_steps_shown = 4

fn Report.chain(self, start: NodeId) -> Text {
  graph = @found.graph
  var text = "", id = start
  for _ in 0..max_steps_shown {
    :stand_in(kind, next) = graph.nodes[id].role else break
    text.add("{@place(id)} ({kind.label}) -> ")
    id = next
  }

  end = graph.end_of(id)
  if end != id { text.add("... -> ") }
  state = match graph.nodes[end].role {
    :local_data(_) => "here"
    :folder(_) => "a folder"
    :absent(absence, _) => Text(absence.label)
    :fault(fault) => explain(fault)
    :stand_in(_, _) => panic("a chain doesn't end at a stand-in")
  }

  "{text}{@place(end)}: {state}"
}

fn explain(fault: Fault) -> Text {
  match fault {
    :missing => "missing"
    :outside => "outside the given folders (see --also)"
    :loops => "goes round in a loop"
    :empty_folder => "a folder with no files"
    :not_a_file => "a pipe, socket or device"
    :unreadable(reason) => "can't be checked: {reason}"
  }
}

fn title(lesson: Lesson) -> Text {
  time = lesson.starts_at else return "{lesson.date} {lesson.name}"
  "{lesson.date} {time.hour.zero_pad(2)}:{time.minute.zero_pad(2)} {lesson.name}"
}

fn verdict(outcome: Outcome) -> Text {
  match outcome {
    :ready => "ready"
    :ready_after_fetch => "NOT READY until fetched"
    :over_allowance(shortfall) => "NOT READY, and {sizes.show(shortfall)} over the allowance"
    :blocked => "NOT READY, and fetching alone won't mend it"
  }
}

fn Report.add_fetches(edit self) {
  var lesson_counts = Map<Download, Int>(), left_over = List<Fetch>()
  planned = Set.of(@found.plan.fetches.map(fetch => fetch.download))
  for lesson, demand in @found.demands {
    for download in demand.downloads {
      if not planned.has(download) and not lesson_counts.has(download) {
        left_over.push(Fetch { download, lesson })
      }

      lesson_counts.increment(download)
    }
  }

  @add_ranking("Fetch, most urgent first", @found.plan.fetches, 1, lesson_counts)
  @add_ranking("Still lacking after that", left_over, planned.size + 1, lesson_counts)
}

fn Report.add_ranking(
  edit self,
  heading: Str,
  fetches: [Fetch],
  first_rank: Int,
  lesson_counts: Map<Download, Int>,
) {
  if fetches.is_empty() { return }
  @line("")
  @line(heading)
  wanted_by = @wanted_by()
  for at, fetch in fetches {
    rank = "{first_rank + at}.".pad_start(4)
    mark = if @found.graph.is_size_guessed(fetch.download) { "~" } else { "" }
    size = "{mark}{sizes.show(fetch.download.bytes)}".pad_start(9)
    @line("{rank} {size}  {@place(fetch.download.id)}")

    others = lesson_counts[fetch.download] - 1
    sharing = if others > 0 {
      ", and {others.with_noun("other lesson", "other lessons")}"
    } else {
      ""
    }

    @line("{detail_indent}for {title(@found.lessons[fetch.lesson].lesson)}{sharing}")
    if wanted_by.get(fetch.download.id) is some(file) {
      @line("{detail_indent}wanted by {@place(file)}")
    }

    if @lookalikes.get(fetch.download.id) is some(path) {
      @line("{detail_indent}first check {@shortened(path)}, which may be a copy")
    }
  }
}

// An address or a hash means little to a pupil, so this gives the first file that names each of
// them, which may be a pointer, a shortcut, a page or a playlist.
fn Report.wanted_by(self) -> Map<NodeId, NodeId> {
  nodes = @found.graph.nodes
  var files = Map<NodeId, NodeId>()
  for id, node in reverse nodes {
    if node.role is :stand_in(_, next) and not nodes[next].place.starts_with("/") {
      files[next] = id
    }
  }

  files
}

const detail_indent = "                "

fn Report.add_summary(edit self) {
  plan = @found.plan
  ready = plan.outcomes.count(outcome => outcome is :ready)
  completed = plan.outcomes.count(outcome => outcome is :ready_after_fetch)
  @line("")
  @line("Ready now: {ready} of {plan.outcomes.size.with_noun("lesson", "lessons")}.")
  if completed > 0 {
    cost = "{sizes.show(plan.spent)} of the {sizes.show(@found.allowance)} allowance"
    @line("Fetching takes {cost}, and completes {completed} more.")
    @line("Survey again afterwards, since a fetched file may be a stand-in itself.")
  }

  if @found.demands.any(
    demand => demand.downloads.any(each => @found.graph.is_size_guessed(each))
  ) {
    @line("A size with ~ is a guess (see --guess), and the real download may be larger.")
  }
}
