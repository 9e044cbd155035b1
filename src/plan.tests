const video = Download { id: 0, bytes: 70 }
const atlas = Download { id: 1, bytes: 40 }
const quiz = Download { id: 2, bytes: 5 }

fn needs(downloads: [Download]) -> Demand { Demand { downloads: Set.of(downloads) } }

test "a file that two lessons need is charged once" {
  plan = make([needs([video]), needs([video, quiz]), needs([video])], 75)
  expect plan.outcomes == [:ready_after_fetch, :ready_after_fetch, :ready_after_fetch]
  expect plan.fetches == [Fetch { download: video, lesson: 0 }, Fetch { download: quiz, lesson: 1 }]
  expect plan.spent == 75
}

test "the earliest lesson comes first, even if it costs two later ones" {
  plan = make([needs([video]), needs([atlas]), needs([quiz])], 70)
  expect plan.outcomes == [:ready_after_fetch, :over_allowance(40), :over_allowance(5)]
}

test "a lesson that doesn't fit gets nothing, and leaves the allowance to later ones" {
  plan = make([needs([video, atlas]), needs([]), needs([atlas])], 109)
  expect plan.outcomes == [:over_allowance(1), :ready, :ready_after_fetch]
  expect plan.fetches == [Fetch { download: atlas, lesson: 2 }]
}

test "a shortfall counts what earlier lessons fetch once, and what later ones fetch not at all" {
  plan = make([needs([video]), needs([video, atlas]), needs([quiz])], 100)
  expect plan.outcomes == [:ready_after_fetch, :over_allowance(10), :ready_after_fetch]
}

test "nothing is spent on a lesson that downloads can't complete" {
  plan = make([Demand { ..needs([quiz]), is_blocked: true }], 100)
  expect plan == Plan { outcomes: [:blocked], fetches: [], spent: 0 }
}

test "the largest sizes add up without overflow" {
  most = Int.max_value()
  plan = make([needs([Download { id: 0, bytes: most }, Download { id: 1, bytes: most }])], most)
  expect plan.outcomes == [:over_allowance(most)]
}

type FileNumber = Int where 0 <= it < 5
type SmallSize = Int where 0 <= it <= 9
type SmallAllowance = Int where 0 <= it <= 30
type Term = List<List<FileNumber>> where it.size <= 8

// The model tries every set of files that the allowance covers. Comparing the lists of Bools puts
// an earlier lesson above any number of later ones.
test "no other choice of files completes earlier lessons" (
  term: Term,
  sizes: [SmallSize; 5],
  allowance: SmallAllowance,
) {
  var best = List.filled(term.size, false)
  for choice in 0..32 {
    chosen = [0, 1, 2, 3, 4].filter(file => ((choice >> file) & 1) == 1)
    complete = term.map(files => files.all(file => chosen.has(file)))
    if chosen.sum(file => sizes[file]) <= allowance and complete > best { best = complete }
  }

  lessons = term.map(files => needs(files.map(file => Download { id: file, bytes: sizes[file] })))
  plan = make(lessons, allowance)
  expect plan.outcomes.map(outcome => outcome is :ready | :ready_after_fetch) == best
}
