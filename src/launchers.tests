import ./addresses { Address }
import ./shortcuts { read, url_file }

fn launcher(command: Str) -> Address? {
  read("/a.desktop", "[Desktop Entry]\nType=Application\nExec={command}\nIcon=/icons/a.png\n")
}

// A word of a launcher's command, and the file or address that it names, if any.
table Word    | written: Str                    | path: Str          | address: Str {
  name        | "vlc"                           | ""                 | ""
  option      | "--skin=/usr/skin"              | ""                 | ""
  field       | "%U"                            | ""                 | ""
  relative    | "films/reef.mp4"                | ""                 | ""
  blank       | `""`                            | ""                 | ""
  title       | `"tides /part 2"`               | ""                 | ""
  long_option | `--title="tides /part 2"`       | ""                 | ""
  absolute    | "/usb/100%20"                   | "/usb/100%20"      | ""
  apostrophe  | "/usb/Cook's"                   | "/usb/Cook's"      | ""
  quoted      | `"/usb/coral  reef"`            | "/usb/coral  reef" | ""
  part_quoted | `/usb/"my films"/a`             | "/usb/my films/a"  | ""
  url         | "file:///usb/a%20song"          | "/usb/a song"      | ""
  quoted_url  | `"FILE:/usb/b song"`            | "/usb/b song"      | ""
  percent     | "/usb/100%%.mp4"                | "/usb/100%.mp4"    | ""
  percents    | `"/usb/%%%% %%20"`              | "/usb/%% %20"      | ""
  escaped_url | "file:///usb/c%%20song"         | "/usb/c song"      | ""
  single      | "'/usb/reef'"                   | ""                 | ""
  quoted_app  | `--app="https://b.example/a b"` | ""                 | "https://b.example/a%20b"
  online      | "https://school.example/"       | ""                 | "https://school.example/"
  in_script   | `"firefox https://a.example/"`  | ""                 | "https://a.example/"
}

test "a launcher leads to its address, or else to the first file that its program is given" (
  words: List<Word>,
  is_spaced_out: Bool,
) {
  program = each("vlc", "/usr/bin/vlc", `"/opt/my /player"`)
  gap = if is_spaced_out { " \t " } else { " " }
  found = launcher("{program}{gap}{words.map(word => word.written).join(gap)}")
  if words.first_where(word => word.address != "") is some(word) {
    expect found == :web(word.address)
  } else if words.first_where(word => word.path != "") is some(word) {
    expect found == :path(word.path)
  } else {
    expect found is none
  }
}

// Each way to give a program an address, with @ for it, and whether that keeps its spaces.
table Quoting | written: Str | keeps_spaces: Bool {
  bare        | "@"          | false
  double      | `"@"`        | true
  single      | "'@'"        | true
  app         | "--app=@"    | false
  app_double  | `--app="@"`  | true
  app_single  | "--app='@'"  | true
  double_app  | `"--app=@"`  | true
  single_app  | "'--app=@'"  | true
}

// A piece of an address, as a launcher has it and as the report shows it.
table Piece  | written: Str | shown: Str {
  word       | "Week"       | "Week"
  space      | " "          | "%20"
  escape     | "%%20"       | "%20"
  percent    | "%%"         | "%"
  apostrophe | "Cook's"     | "Cook's"
  accent     | "l'école"    | "l'école"
  query      | "?a=1&b;"    | "?a=1&b;"
  slash      | "/"          | "/"
}

test "a launcher gives just the address that was written into it" (pieces: [Piece; 4]) {
  quoting = each(Quoting.all)
  kept = pieces.filter(piece => quoting.keeps_spaces or piece != :space)
  start = each("https://x.example/a", "https://x.example/#/a")
  argument = quoting.written.replace("@", "{start}{kept.map(piece => piece.written).join("")}")
  other_quote = if quoting.written.has('"') { "'" } else { `"` }
  command =
    each("vlc @", "vlc --title=Cook's\t@ 'a b' \"c d\"", "sh -c ~vlc @~", "sh -c ~vlc @ -f~")
  expect launcher(command.replace("~", other_quote).replace("@", argument))
    == :web("{start}{kept.map(piece => piece.shown).join("")}")
}

test "a quoted address ends at its quote, or with the command if that's left open" {
  command = each(`sh -c "vlc 'https://x.example/a b'; exit"`, `vlc "https://x.example/a b`)
  expect launcher(command) == :web("https://x.example/a%20b")
}

test "an address with a space is the same download in a launcher and in any other shortcut" {
  address = "smb://{each("x.example/a b", "x.example/?a b", "x.example/#/a b", "a b@x.example/")}"
  expect url_file(address) == :web(address.replace(" ", "%20"))
  expect launcher("vlc '{address}'") == url_file(address)
}

test "only a launcher's command has its percent signs doubled" {
  expect read("a.desktop", "[Desktop Entry]\nType=Link\nURL=/usb/100%%") == :path("/usb/100%%")
}

test "a launcher whose file is written badly isn't taken for real data" {
  expect launcher(`vlc "/usb/coral reef`) == :path("/usb/coral reef")
  expect launcher(each("vlc file:", "vlc file:reef.mp4")) is some(:unclear(_))
}
