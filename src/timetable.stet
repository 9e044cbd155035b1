// Reads the timetable, a CSV file with a row for each folder or file that a lesson uses.
import csv
import time

pub data Lesson { date: time.Date, starts_at: time.TimeOfDay?, name: Text, paths: List<Text> }

pub data Invalid { message: Text }

data Row { date: time.Date, time: Text?, lesson: Text, path: Text }

Row is csv.Csv

// Whether `a` is taught before `b`, or at the same time. A lesson with no time is first in its day.
pub spec fn is_no_later(a: Lesson, b: Lesson) -> Bool {
  if a.date != b.date { return a.date < b.date }
  first = a.starts_at else return true
  second = b.starts_at else return false
  first <= second
}

pub spec fn is_in_taught_order(lessons: [Lesson]) -> Bool {
  every i in 0..lessons.size {
    every j in 0..i { is_no_later(lessons[j], lessons[i]) }
  }
}

// Returns the lessons in the order that they're taught. A lesson with no time is first in its day,
// and ties keep the order of their rows. Rows with the same date, time and name are one lesson.
pub fn parse(text: Str) -> List<Lesson> {
  claim if succeeds { is_in_taught_order(result) and not result.is_empty() }
  claim if succeeds {
    last read_lessons(text) returned listed and is_permutation(result, listed)
  }

  lessons = read_lessons(text) catch e {
    match e {
      Invalid(invalid) => fail invalid
      csv.ParseError(problem) => fail Invalid { message: "{problem}" }
      csv.RecordError(problem) => fail Invalid { message: "{problem}" }
    }
  }

  if lessons.is_empty() { fail Invalid { message: "it lists no lessons" } }
  lessons.sorted_by(lesson => (lesson.date, lesson.starts_at?.ms_since_midnight() else -1))
}

fn read_lessons(text: Str) -> List<Lesson> {
  var rows = csv.named_reader(text, ','), lessons = Map<Lesson, Lesson>()
  rows.rename_columns(name => name.trim().lower_ascii())
  while rows.next() {
    if rows.row.all(cell => cell.is_blank()) { continue }  // Spreadsheets save rows like this.
    row = rows.decode<Row>(csv.RecordOptions { allow_missing: ["time"], trim_cells: true })
    if row.lesson.is_empty() or row.path.is_empty() {
      fail Invalid { message: "line {rows.line}: a row needs both a lesson and a path" }
    }

    starts_at: time.TimeOfDay? = if row.time is some(written) {
      parse_time(written)
        else fail Invalid { message: "line {rows.line}: expected a time such as 9:30 or 14:00" }
    } else {
      none
    }

    slot = Lesson { date: row.date, starts_at, name: row.lesson, paths: [] }
    lessons.get_or_insert(slot, slot).paths.push_unique(row.path)
  }

  lessons.values()
}

fn parse_time(written: Str) -> time.TimeOfDay? {
  time.TimeOfDay.parse(written) else time.TimeOfDay.parse("0{written}")
}
