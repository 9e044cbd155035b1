// Shares a download allowance among lessons, earliest first.

pub type ByteCount = Int where it >= 0

// Something to fetch. Lessons that need the same thing hold equal Downloads.
pub data Download { id: Size, bytes: ByteCount }

// What one lesson lacks. It's blocked if it has a fault that no download would mend.
pub data Demand { downloads: Set<Download>, is_blocked: Bool = false }

// A download, and the position of the first lesson that it's for.
pub data Fetch { download: Download, lesson: Size }

pub type Outcome = ready | ready_after_fetch | over_allowance(shortfall: i128) | blocked

// `outcomes` has an item for each lesson, and `fetches` has the most urgent first.
pub data Plan { outcomes: List<Outcome>, fetches: List<Fetch>, spent: ByteCount }

spec fn is_listed(download: Download, fetches: [Fetch]) -> Bool {
  any fetch in fetches { fetch.download == download }
}

spec fn has_no_repeats(fetches: [Fetch]) -> Bool {
  every i in 0..fetches.size {
    every j in 0..i { fetches[j].download != fetches[i].download }
  }
}

spec fn is_in_lesson_order(fetches: [Fetch]) -> Bool {
  every i in 0..fetches.size {
    every j in 0..i { fetches[j].lesson <= fetches[i].lesson }
  }
}

spec fn total(fetches: [Fetch]) -> Int { fetches.sum(fetch => fetch.download.bytes) }

spec fn for_lessons_before(position: Int, fetches: [Fetch]) -> [Fetch] {
  fetches.filter(fetch => fetch.lesson < position)
}

// What `fetches` would cost if the rest of what `lesson` lacks were added to them.
spec fn total_with(lesson: Demand, fetches: [Fetch]) -> Int {
  rest = lesson.downloads.keys().filter(download => not is_listed(download, fetches))
  total(fetches) + rest.sum(download => download.bytes)
}

// The lessons have to be in the order that they're taught. Each gets all that it lacks, or nothing.
pub fn make(lessons: [Demand], allowance: ByteCount) -> Plan {
  claim result.outcomes.size == lessons.size

  // Each download is charged once, and the allowance covers them all.
  claim has_no_repeats(result.fetches)
  claim result.spent == total(result.fetches) and result.spent <= allowance

  claim every at, lesson in lessons {
    (result.outcomes[at] is :blocked) == lesson.is_blocked
      and (result.outcomes[at] is :ready) == (not lesson.is_blocked and lesson.downloads.is_empty())
  }

  // The list completes the lessons that it says it will, and has nothing else on it.
  claim every at, lesson in lessons {
    if result.outcomes[at] is :ready_after_fetch {
      every download in lesson.downloads { is_listed(download, result.fetches) }
    }
  }

  claim every fetch in result.fetches {
    fetch.lesson < lessons.size
      and result.outcomes[fetch.lesson] is :ready_after_fetch
      and lessons[fetch.lesson].downloads.has(fetch.download)
  }

  // The list follows the lessons, so one that's fetched only in part still completes the earliest.
  claim is_in_lesson_order(result.fetches)
  claim every fetch in result.fetches {
    every earlier in 0..fetch.lesson {
      if result.outcomes[earlier] is :ready_after_fetch {
        not lessons[earlier].downloads.has(fetch.download)
      }
    }
  }

  // A lesson misses out only if it wouldn't fit even with nothing fetched for any later lesson, and
  // its shortfall is by how much.
  claim every at, lesson in lessons {
    if result.outcomes[at] is :over_allowance(shortfall) {
      shortfall > 0
        and total_with(lesson, for_lessons_before(at, result.fetches)) == allowance + shortfall
    }
  }

  var basket = Basket {}, outcomes = List<Outcome>()
  for at, lesson in lessons {
    invariant outcomes.size == at and basket.spent <= allowance
    invariant every fetch in basket.fetches { fetch.lesson < at }
    invariant every done in 0..at {
      if outcomes[done] is :ready_after_fetch {
        every download in lessons[done].downloads { basket.listed.has(download) }
      }
    }

    invariant every done in 0..at {
      if outcomes[done] is :over_allowance(shortfall) {
        shortfall > 0
          and total_with(lessons[done], for_lessons_before(done, basket.fetches))
            == allowance + shortfall
      }
    }

    spec earlier = basket.fetches
    prove for_lessons_before(at, earlier) == earlier

    unlisted = basket.unlisted(lesson)
    cost = unlisted.sum(download => i128(download.bytes))
    prove total_with(lesson, earlier) == basket.spent + cost
    outcome = outcome_of(lesson, cost, allowance - basket.spent)
    if outcome is :ready_after_fetch { basket.add_all(unlisted, at) }
    prove every done in 0..=at {
      for_lessons_before(done, basket.fetches) == for_lessons_before(done, earlier)
    }

    outcomes.push(outcome)
  }

  Plan { outcomes, fetches: basket.fetches, spent: basket.spent }
}

// The list so far.
type Basket { fetches: List<Fetch> = [], listed: Set<Download> = Set(), spent: ByteCount = 0 }
  claim has_no_repeats(@fetches) and @spent == total(@fetches)
  claim every download: Download { @listed.has(download) == is_listed(download, @fetches) }

fn Basket.unlisted(self, lesson: Demand) -> List<Download> {
  lesson.downloads.keys().filter(download => not @listed.has(download))
}

fn Basket.add_all(edit self, downloads: [Download], lesson: Size) {
  proved require every i in 0..downloads.size {
    every j in 0..i { downloads[j] != downloads[i] }
  }

  proved require every download in downloads { not @listed.has(download) }
  claim @fetches == old @fetches + downloads.map(download => Fetch { download, lesson })
  claim every download: Download {
    @listed.has(download) == ((old @listed).has(download) or downloads.has(download))
  }

  claim @spent == old @spent + downloads.sum(download => download.bytes)

  for download in downloads {
    @listed.add(download)
    @fetches.push(Fetch { download, lesson })
    @spent += download.bytes
  }
}

fn outcome_of(lesson: Demand, cost: i128, remaining: Int) -> Outcome {
  if lesson.is_blocked { return :blocked }
  if lesson.downloads.is_empty() { return :ready }
  if cost > remaining { :over_allowance(cost - remaining) } else { :ready_after_fetch }
}
