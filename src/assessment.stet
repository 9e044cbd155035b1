// Joins the survey's findings to the timetable and the allowance.
import ./chains { Graph, NodeId }
import ./plan { ByteCount, Demand, Plan }
import ./timetable { Lesson }

// A lesson, and the nodes that its rows in the timetable name.
pub data Surveyed { lesson: Lesson, starts: List<NodeId> }

// `demands` and the plan's outcomes have an item for each lesson.
pub data Assessment {
  graph: Graph,
  lessons: List<Surveyed>,
  demands: List<Demand>,
  plan: Plan,
  allowance: ByteCount,
}

pub fn assess(
  take graph: Graph,
  take lessons: List<Surveyed>,
  allowance: ByteCount,
  guess: ByteCount,
) -> Assessment {
  demands = lessons.map(surveyed => graph.demand(surveyed.starts, guess))
  Assessment { graph, lessons, plan: plan.make(demands, allowance), demands, allowance }
}

pub fn Assessment.is_all_ready(self) -> Bool { @plan.outcomes.all(outcome => outcome is :ready) }
