fn names(text: Str) -> List<Text> { parse(text).map(lesson => lesson.name) }

fn refusal(text: Str) -> Text {
  _ = parse(text) catch e { return e.message }
  "accepted"
}

test "lessons are sorted by date and time, and ties keep their order" {
  text = """
    date,time,lesson,path
    9999-12-31,08:00,Last,a
    2027-02-01,10:00,Zoology,a
    2027-02-01,10:00,Art,a
    2027-02-01,9:30,Maths,a
    2027-02-01,,Reading,a
    2027-01-31,23:59,First,a
    """
  expect names(text) == ["First", "Reading", "Maths", "Zoology", "Art", "Last"]
}

test "a lesson with no time comes before one at midnight" {
  expect names("date,time,lesson,path\n2027-02-01,0:00,Stars,a\n2027-02-01,,Reading,a")
    == ["Reading", "Stars"]
}

test "rows for the same lesson are joined" {
  lessons = parse("date,lesson,path\n2027-02-01,Art,a\n2027-02-02,Art,b\n2027-02-01,Art,c\n")
  expect lessons.map(lesson => lesson.paths) == [["a", "c"], ["b"]]
}

test "a spreadsheet's export is accepted" {
  text = "\u{feff}Path, Lesson ,DATE,Room\r\n a ,\"Art, craft\",2027-02-01,4\r\n,,,\r\n"
  expect names(text) == ["Art, craft"]
  expect parse(text)[0].paths == ["a"]
}

test "a mistake is refused, with its line" {
  header = "date,time,lesson,path\n"
  expect refusal(header) == "it lists no lessons"
  expect refusal("") == "it lists no lessons"
  expect refusal("{header}2027-02-01,9am,Art,a") == "line 2: expected a time such as 9:30 or 14:00"
  expect refusal("{header}2027-02-01,,Art,") == "line 2: a row needs both a lesson and a path"
  expect refusal("{header}2027-02-30,,Art,a")
    == "date: must be a date, such as 2026-01-02, on line 2"
  expect refusal("{header}2027-02-01,Art")
    == "a row has a different number of cells than the header, on line 2"
  expect refusal("date,lesson\n2027-02-01,Art")
    == "path: there's no column with this name, on line 2"
}

type Few = Int where 0 <= it < 3
data SampleRow { day: Few, time: Few, name: Few, path: Few }

// These are in order, though the days of the month and the times' spellings would sort otherwise.
const days: List<Text> = ["2027-12-31", "2028-01-02", "2028-02-01"]
const times: List<Text> = ["", "9:30", "10:00"]

test "every row is in its lesson, and the lessons are in a plain model's order" (
  first: SampleRow,
  rest: List<SampleRow>,
) {
  rows = [first] + rest
  var expected = List<(Text, List<Text>)>()
  for day in 0..3 {
    for time in 0..3 {
      at_once = rows.filter(row => row.day == day and row.time == time)
      for name in Set.of(at_once.map(row => row.name)) {
        paths = at_once.filter(row => row.name == name).map(row => "{row.path}")
        expected.push(("{days[day]} {name}", Set.of(paths).keys()))
      }
    }
  }

  lines = rows.map(row => "{days[row.day]},{times[row.time]},{row.name},{row.path}")
  lessons = parse("date,time,lesson,path\n{lines.join("\n")}")
  expect lessons.map(lesson => ("{lesson.date} {lesson.name}", lesson.paths)) == expected
}
