// Joins the survey's findings to the timetable and the allowance.
import ./chains { Graph, Node, NodeId }
import ./places
import ./plan { ByteCount, Demand, Plan }
import ./timetable { Lesson }

// A lesson, and the nodes that its rows in the timetable name.
pub data Surveyed { lesson: Lesson, starts: List<NodeId> }

// `demands` and the plan's outcomes have an item for each lesson.
pub data Assessment {
  graph: Graph,
  lessons: List<Surveyed>,
  demands: List<Demand>,
  plan: Plan,
  allowance: ByteCount,
}

pub fn assess(
  take graph: Graph,
  take lessons: List<Surveyed>,
  allowance: ByteCount,
  guess: ByteCount,
) -> Assessment {
  require every surveyed in lessons {
    every start in surveyed.starts { start < graph.nodes.size }
  }

  // The plan serves the lessons by their position.
  proved require timetable.is_in_taught_order(lessons.map(surveyed => surveyed.lesson))

  claim identical(result.graph, old graph)
    and identical(result.lessons, old lessons)
    and result.allowance == allowance
  claim result.demands.size == (old lessons).size
    and result.plan.outcomes.size == (old lessons).size
  claim every at, surveyed in old lessons {
    identical(result.demands[at], (old graph).demand(surveyed.starts, guess))
  }

  claim identical(result.plan, plan.make(result.demands, allowance))

  // A lesson is called ready exactly when the pupil could do it with no connection.
  claim every at, surveyed in old lessons {
    (result.plan.outcomes[at] is :ready)
      == (old graph).is_usable_offline((old graph).reach(surveyed.starts))
  }

  demands = lessons.map(surveyed => graph.demand(surveyed.starts, guess))
  Assessment { graph, lessons, plan: plan.make(demands, allowance), demands, allowance }
}

pub fn Assessment.is_all_ready(self) -> Bool { @plan.outcomes.all(outcome => outcome is :ready) }

// The things in a lesson that aren't plain local files or folders, sorted by place. A link to real
// data in the lesson's own folder isn't one of them. A part is one only if it's lacking, and has
// the place of the page or playlist that names it.
pub fn Assessment.stand_ins(self, starts: [NodeId]) -> List<NodeId> {
  var members = Set.of(starts)
  for id in @graph.reach(starts) {
    if @graph.nodes[id].role is :folder(inner) | :local_data(inner) { members.extend(inner) }
  }

  own_folders = starts.filter_map(start => {
    end = @graph.nodes[@graph.end_of(start)]
    if end.role is :folder(_) { end.place } else { none }
  })

  members.keys()
    .filter(id => match @graph.nodes[id].role {
      :local_data(_) | :folder(_) => false
      :stand_in(:uses, _) => @graph.nodes[@graph.end_of(id)].role is :absent(_, _) | :fault(_)
      :stand_in(:link, next) => starts.has(id) or not is_own_data(@graph.nodes[next], own_folders)
      :stand_in(_, _) | :absent(_, _) | :fault(_) => true
    })
    .sorted_by(id => @graph.nodes[id].place[..])
}

fn is_own_data(node: Node, own_folders: [Str]) -> Bool {
  if node.role is not (:local_data(_) | :folder(_)) { return false }
  own_folders.any(folder => places.below(folder, node.place) is not none)
}
