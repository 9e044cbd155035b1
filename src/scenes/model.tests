// Draws small laptops, and compares the printed verdicts with those of a plain model.
import server/scenarios { run_command }
import ../laptop { put_link }
import ../main { with_school }

// Lesson n has the slots 2n and 2n + 1, and each is a row of the timetable.
type Slot = Int where 0 <= it < 6
type Thing = real | empty | zeros | web | link(Slot) | shortcut(Slot) | page(Slot, Slot) | nothing
type Day = Int where 1 <= it <= 3
type Allowance = Int where 0 <= it <= 60

const guess = 7

fn zeros_size(slot: Int) -> Int { 10 + slot }

fn is_video(slot: Int) -> Bool { slot % 2 == 1 }

fn slot_name(things: [Thing], slot: Int) -> Text {
  if things[slot] is :page(_, _) { return "{slot}.html" }
  if is_video(slot) { "{slot}.mp4" } else { "{slot}" }
}

fn put_thing(things: [Thing], slot: Slot) {
  path = "school/{slot_name(things, slot)}"
  match things[slot] {
    :real => scenarios.write_file(path, "real")
    :empty => scenarios.write_file(path, "")
    :zeros => scenarios.write_file(path, List.filled(zeros_size(slot), u8(0)))
    :web => scenarios.write_file(path, "https://school.example/")
    :link(next) => put_link(path, slot_name(things, next))
    :shortcut(next) => scenarios.write_file(path, "./{slot_name(things, next)}")
    :page(a, b) => {
      scenarios.write_file(path, "<img src={slot_name(things, a)}><img src={slot_name(things, b)}>")
    }
    :nothing => {}
  }
}

type End = here | page(Slot, Slot) | broken | fetch(place: Text, bytes: Int)

fn model_end(things: [Thing], slot: Int) -> End {
  var at = slot, has_video = false
  for _ in 0..things.size {
    if is_video(at) { has_video = true }
    match things[at] {
      :real => return :here
      :page(first, second) => return :page(first, second)
      :empty => return if has_video { :fetch(slot_name(things, at), guess) } else { :here }
      :zeros => return :fetch(slot_name(things, at), zeros_size(at))
      :web => return :fetch("https://school.example/", guess)
      :link(next) | :shortcut(next) => at = next
      :nothing => return :broken
    }
  }

  :broken
}

// The ends of the chains from a lesson's slots, and from all the parts that they lead to.
fn model_ends(things: [Thing], lesson: Int, ignored: [Slot]) -> List<End> {
  var slots = Set.of([2 * lesson, 2 * lesson + 1])
  for _ in 0..things.size {
    for slot in slots.keys() {
      if model_end(things, slot) is :page(first, second) {
        for part in [first, second] {
          if not ignored.has(part) { slots.add(part) }
        }
      }
    }
  }

  slots.map(slot => model_end(things, slot))
}

// Each lesson's line in the report, and each download as "PLACE for LESSON".
data Verdicts { lessons: List<Text> = [], fetches: List<Text> = [] }

fn model_verdicts(things: [Thing], days: [Day], allowance: Int, ignored: [Slot]) -> Verdicts {
  var verdicts = Verdicts {}, fetched = Set<Text>(), left = allowance
  for lesson in [0, 1, 2].sorted_by(lesson => days[lesson]) {
    title = "2027-02-0{days[lesson]} L{lesson}"
    ends = model_ends(things, lesson, ignored)
    var lacking = Map<Text, Int>()
    for end in ends {
      if end is :fetch(place, bytes) and not fetched.has(place) { lacking[place] = bytes }
    }

    cost = lacking.values().sum()
    if ends.has(:broken) {
      verdicts.lessons.push("{title}: NOT READY, and fetching alone won't mend it")
    } else if ends.all(end => end is :here | :page(_, _)) {
      verdicts.lessons.push("{title}: ready")
    } else if cost > left {
      verdicts.lessons.push("{title}: NOT READY, and {cost - left} B over the allowance")
    } else {
      verdicts.lessons.push("{title}: NOT READY until fetched")
      left -= cost
      fetched.extend(lacking.keys())
      verdicts.fetches.append(lacking.keys().map(place => "{place} for {title}"))
    }
  }

  verdicts
}

fn printed_verdicts(stdout: Str) -> Verdicts {
  var verdicts = Verdicts {}
  lines = stdout.cut_text("Still lacking").0.lines()
  for at, line in lines {
    if line.starts_with("  2027") { verdicts.lessons.push(line.trim()) }
    if line.trim().starts_with("for ") {
      place = lines[at - 1].cut_last(' ').1 else panic("a download's line has its rank first")
      verdicts.fetches.push("{place} {line.trim().cut(',').0}")
    }
  }

  verdicts
}

test "the report and the exit code agree with a plain model" (
  things: [Thing; 6],
  days: [Day; 3],
  allowance: Allowance,
  clutter: [Slot; 2],
) with scenarios {
  with_school([], () => {
    var rows = "date,lesson,path\n"
    for slot in 0..things.size {
      put_thing(things, slot)
      rows.add("2027-02-0{days[slot / 2]},L{slot / 2},{slot_name(things, slot)}\n")
    }

    scenarios.write_file("term.csv", rows)
    ignored = clutter[..each(0, 2)]
    options = ignored.map(slot => " --ignore '{slot}*'")
    command = "term.csv school --allowance {allowance} --guess {guess}"
    outcome = run_command(command + options.join(""))
    printed = printed_verdicts(outcome.stdout)
    expected = model_verdicts(things, days, allowance, ignored)
    expect printed.lessons == expected.lessons

    // The list goes lesson by lesson, but a lesson's own downloads may be in any order.
    expect printed.fetches.sorted() == expected.fetches.sorted()
    expect printed.fetches.map(fetch => fetch.cut(' ').1)
      == expected.fetches.map(fetch => fetch.cut(' ').1)

    is_all_ready = expected.lessons.all(line => line.ends_with(": ready"))
    expect outcome.exit_code == if is_all_ready { 0 } else { 1 }

    // The order of the patterns shows only in the last line.
    turned = run_command(command + options.reversed().join(""))
    expect turned.stdout.cut_text("Names left out").0 == outcome.stdout.cut_text("Names left out").0
  })
}
