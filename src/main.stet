// really-here TIMETABLE LESSONS --allowance SIZE
import cli
import file_details
import io
import system
import time
import unix { FileInfo }
import ./assessment { Assessment, Surveyed }
import ./chains { Graph }
import ./given { Folders }
import ./inspect
import ./patterns { Patterns }
import ./report
import ./sizes { SizeOption }
import ./survey { Survey }
import ./timetable { Lesson }
import ./mounts

// The survey changes no file, and can't go online or start a program that would.
claim never uses files except [files.read]
claim never uses network
claim never uses programs

// A file's contents can only be reached through the functions that first check it.
claim never uses files except [
  given.Folders.open_stored,
  given.read_named_file,
  mounts.remote_devices,
  io.Folder.open_to_read,
  io.Folder.list_names,
  io.real_path,
  file_details.metadata_in,
  file_details.link_target_in,
  io.File.size,
  io.File.read_exact,
  io.File.read_with,
  FileInfo.get_attribute,
]

// The survey records nothing as real data that an inspection didn't find to be so.
claim before Graph.add(_, place, role) {
  if role is :local_data(_) { last inspect.at_path(_, place, _) returned :local_data(_) }
}

// Nor does it record a file without looking for its parts, or look for those of any other file.
claim before Graph.add(_, place, role) {
  if role is :local_data(_) {
    last inspect.inside(_, place, _) returned :local_data(_) | :document(_)
  }
}

claim before inspect.inside(_, path, bytes) {
  last inspect.at_path(_, path, _) returned :local_data(size) and size == bytes
}

// Finds the stand-ins among your lessons, and lists what to fetch before you go offline.
data Options {
  timetable: cli.File,        // a CSV file with the columns date, time, lesson and path
  lessons: cli.File,          // the folder that the timetable's paths start from
  also: List<cli.File>,       // another folder where the real files may be
  allowance: SizeOption,      // how much you may download, such as 500MB
  guess: SizeOption?,         // what to charge for a download of unknown size (default: 10MB)
  from: time.Date?,           // leave out the lessons before this day
  ignore: List<cli.AnyText>,  // a name to leave out of the lessons, such as *.tmp
}
  where ignore.all(pattern => patterns.is_valid(pattern.text())),
    "--ignore can't be empty or have a /"

Options is cli.Cli {
  timetable as "TIMETABLE"
  lessons as "LESSONS"
  also as "--also FOLDER"
  allowance as "--allowance SIZE"
  guess as "--guess SIZE"
  from as "--from DATE"
  ignore as "--ignore PATTERN"
}

const default_guess = 10_000_000

table Exit       | code: u8 {
  all_ready      | 0
  some_not_ready | 1
  cannot_survey  | 2
  output_lost    | 3
}

data CannotSurvey { message: Text }

fn read_timetable(options: Options) -> List<Lesson> {
  claim if succeeds {
    timetable.is_in_taught_order(result) and not result.is_empty()
  }

  // No lesson is left out, unless it's before `--from`.
  claim if succeeds {
    last timetable.parse returned listed
      and result == listed.filter(lesson => options.from is not some(day) or lesson.date >= day)
  }

  name = options.timetable.text()
  text = given.read_named_file(options.timetable.path())
    else fail CannotSurvey { message: "{name}: it may be a placeholder, so fetch it first" }
  lessons = timetable.parse(text) catch e { fail CannotSurvey { message: "{name}: {e.message}" } }
  first_day = options.from else return lessons
  coming = lessons.filter(lesson => lesson.date >= first_day)
  if coming.is_empty() {
    fail CannotSurvey { message: "{name}: no lesson is on or after {first_day}" }
  }

  coming
}

spec fn has_explored_every_path(surveyed: Surveyed) -> Bool {
  surveyed.starts.size == surveyed.lesson.paths.size and every path in surveyed.lesson.paths {
    any Survey.explore(_, _, written) returned start {
      written == path and surveyed.starts.has(start)
    }
  }
}

spec fn is_every_lesson_ready() -> Bool {
  last assessment.assess returned found
    and every outcome in found.plan.outcomes { outcome is :ready }
}

fn run(options: Options) -> Exit {
  // What's assessed is each lesson that was read, with the user's allowance and guess.
  claim before assessment.assess(_, surveyed, allowance, guess) {
    last read_timetable returned lessons
      and surveyed.map(each => each.lesson) == lessons
      and allowance == options.allowance.bytes
      and guess == (options.guess?.bytes else default_guess)
  }

  claim before assessment.assess(_, surveyed, _, _) {
    every each in surveyed { has_explored_every_path(each) }
  }

  // The survey leaves out names by the user's patterns, and the report is given the same ones.
  claim before Survey.new(folders) {
    identical(folders.ignored, Patterns.new(options.ignore.map(pattern => pattern.text())))
  }

  claim before report.write(_, _, _, ignored) {
    ignored == options.ignore.map(pattern => pattern.text())
  }

  // A verdict comes only after the whole report on that assessment has been printed.
  claim before report.write(reported, _, _, _) {
    last assessment.assess returned found and identical(reported, found)
  }

  claim if succeeds and result is :all_ready | :some_not_ready {
    last report.write returned text
      and io.printed() == text.bytes
      and is_every_lesson_ready() == (result is :all_ready)
  }

  ignored = options.ignore.map(pattern => pattern.text())
  var folders = Folders.new(Patterns.new(ignored))
  lessons_folder = folders.add(options.lessons.path())
  for folder in options.also { _ = folders.add(folder.path()) }
  lessons = read_timetable(options)

  var survey = Survey.new(folders), surveyed = List<Surveyed>()
  spec listed = lessons
  for at, lesson in take lessons {
    invariant surveyed.map(each => each.lesson) == listed[..at]
    invariant every each in surveyed { has_explored_every_path(each) }

    starts = lesson.paths.map(path => survey.explore(lessons_folder, path))
    surveyed.push(Surveyed { lesson, starts })
  }

  prove surveyed.map(each => each.lesson) == listed
  lookalikes = survey.lookalikes()
  for path in survey.index.skipped { complain("{path}: couldn't be searched for copies") }

  guess = options.guess?.bytes else default_guess
  found = assessment.assess(survey.graph, surveyed, options.allowance.bytes, guess)
  io.with_stdout(add => add(report.write(found, lookalikes, lessons_folder, ignored))) catch e {
    complain("the report is incomplete: {e}")
    return :output_lost
  }

  if found.is_all_ready() { :all_ready } else { :some_not_ready }
}

fn complain(message: Str) { Log.line("really-here: {system.unquoted_line(message)}") }

fn main() -> u8 {
  // Once the command line is accepted, 0 means that every lesson is ready and 1 that some isn't,
  // and either means that the report was written.
  claim if result <= 1 {
    cli.read<Options> failed
      or (io.with_stdout returned _ and is_every_lesson_ready() == (result == 0))
  }

  options = cli.read<Options>("really-here") catch e { return cli.report(e) }
  exit = run(options) catch e {
    match e {
      CannotSurvey(failure) => complain(failure.message)
      io.Error(failure) => complain(failure.unquoted())
    }

    Exit.cannot_survey
  }

  exit.code
}
