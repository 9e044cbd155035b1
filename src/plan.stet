// Shares a download allowance among lessons, earliest first.

pub type ByteCount = Int where it >= 0

// Something to fetch. Lessons that need the same thing hold equal Downloads.
pub data Download { id: Size, bytes: ByteCount }

// What one lesson lacks. It's blocked if it has a fault that no download would mend.
pub data Demand { downloads: Set<Download>, is_blocked: Bool = false }

// A download, and the position of the first lesson that it's for.
pub data Fetch { download: Download, lesson: Size }

pub type Outcome = ready | ready_after_fetch | over_allowance(shortfall: i128) | blocked

// `outcomes` has an item for each lesson, and `fetches` has the most urgent first.
pub data Plan { outcomes: List<Outcome>, fetches: List<Fetch>, spent: ByteCount }

// The lessons have to be in the order that they're taught. Each gets all that it lacks, or nothing.
pub fn make(lessons: [Demand], allowance: ByteCount) -> Plan {
  var plan = Plan { outcomes: [], fetches: [], spent: 0 }, listed = Set<Download>()
  for at, lesson in lessons {
    unlisted = lesson.downloads.keys().filter(download => not listed.has(download))
    cost = unlisted.sum(download => i128(download.bytes))
    outcome = outcome_of(lesson, cost, allowance - plan.spent)
    if outcome is :ready_after_fetch {
      for download in unlisted {
        listed.add(download)
        plan.fetches.push(Fetch { download, lesson: at })
        plan.spent += download.bytes
      }
    }

    plan.outcomes.push(outcome)
  }

  plan
}

fn outcome_of(lesson: Demand, cost: i128, remaining: Int) -> Outcome {
  if lesson.is_blocked { return :blocked }
  if lesson.downloads.is_empty() { return :ready }
  if cost > remaining { :over_allowance(cost - remaining) } else { :ready_after_fetch }
}
