fn names(text: Str) -> List<Text> { parse(text).map(lesson => lesson.name) }

fn refusal(text: Str) -> Text {
  _ = parse(text) catch e { return e.message }
  "accepted"
}

test "lessons are sorted by date and time, and ties keep their order" {
  text = """
    date,time,lesson,path
    9999-12-31,08:00,Last,a
    2027-02-01,10:00,Zoology,a
    2027-02-01,10:00,Art,a
    2027-02-01,9:30,Maths,a
    2027-02-01,,Reading,a
    2027-01-31,23:59,First,a
    """
  expect names(text) == ["First", "Reading", "Maths", "Zoology", "Art", "Last"]
}

test "rows for the same lesson are joined" {
  lessons = parse("date,lesson,path\n2027-02-01,Art,a\n2027-02-02,Art,b\n2027-02-01,Art,c\n")
  expect lessons.map(lesson => lesson.paths) == [["a", "c"], ["b"]]
}

test "a spreadsheet's export is accepted" {
  text = "\u{feff}Path, Lesson ,DATE,Room\r\n a ,\"Art, craft\",2027-02-01,4\r\n,,,\r\n"
  expect names(text) == ["Art, craft"]
  expect parse(text)[0].paths == ["a"]
}

test "a mistake is refused, with its line" {
  header = "date,time,lesson,path\n"
  expect refusal(header) == "it lists no lessons"
  expect refusal("") == "it lists no lessons"
  expect refusal("{header}2027-02-01,9am,Art,a") == "line 2: expected a time such as 9:30 or 14:00"
  expect refusal("{header}2027-02-01,,Art,") == "line 2: a row needs both a lesson and a path"
  expect refusal("{header}2027-02-30,,Art,a")
    == "date: must be a date, such as 2026-01-02, on line 2"
  expect refusal("{header}2027-02-01,Art")
    == "a row has a different number of cells than the header, on line 2"
  expect refusal("date,lesson\n2027-02-01,Art")
    == "path: there's no column with this name, on line 2"
}
