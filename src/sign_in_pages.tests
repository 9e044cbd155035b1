import codec
import file_details
import sha256
import system { FakeDisk }
import unix { FileControl, FileInfo }
import ./formats { readme_endings }
import ./laptop { Encoding, encoded, given_folders, put, put_download, put_link }
import ./survey { Survey, lacks }

with Fs, Disk, FileInfo, FileControl = FakeDisk.new()

test "a web page is real data only under a name that a page may have" {
  name = "reef.{each("{readme_endings} html txt".words().map(word => Text(word)))}"
  put("/school/art/{name}", "<html><p>Sign in to get {each("it.\n", "/files/reef.pdf")}")
  may_be_page = name is "reef.doc" | "reef.xls" | "reef.ppt" | "reef.html" | "reef.txt"
  expect lacks(["art"]).join("") == if may_be_page { "" } else { "/school/art/{name}: web_page -1" }
}

// How a file's text starts, and whether that makes it a web page.
table Opening | written: Str            | is_page: Bool {
  doctype     | "<!DOCTYPE html"        | true
  lower_case  | "<!doctype HTML PUBLIC" | true
  tag         | "<html"                 | true
  upper_case  | "<HTML lang=en>"        | true
  blank       | ""                      | false
  cut_short   | "<!doctype htm"         | false
  picture     | "<!DOCTYPE svg>"        | false
  later       | "%PDF-1.4 <html>"       | false
}

test "a web page is known by its start, however it was saved and however much space is before it" {
  opening = each(Opening.all)
  blanks = " \t\r\n".repeat(each(0, 1, 8190, 16_382, 16_383, 40_000)) + each(" ", "\n\n")
  rest = each("", " ".repeat(70_000))
  put("/school/art/a.pdf", encoded("{blanks}{opening.written}{rest}", each(Encoding.all)))
  expect lacks(["art"]).join("")
    == if opening.is_page { "/school/art/a.pdf: web_page -1" } else { "" }
}

test "a web page that's named as a PDF is no copy of anything" {
  page = "<html>Sign in"
  hash = codec.hex(sha256.sha256(page))
  (stand_in, lacking) = each(
    ("https://school.example/atlas", "https://school.example/atlas: online -1"),
    ("/annex/objects/MD5E-s13--abc.pdf", "annex:MD5E-s13--abc.pdf: no_copy 13"),
    ("/annex/objects/SHA256E-s13--{hash}.pdf", "sha256:{hash}: no_copy 13"),
  )
  put("/school/art/atlas", stand_in)
  put_download("/usb/MD5E-s13--abc.pdf", page, "https://school.example/atlas")
  expect lacks(["art"]) == [lacking]
}

test "a web page that's named as a PDF is one download, and a real one may be suggested for it" {
  put("/school/art/atlas.pdf", "<html>Sign in")
  put_link("/school/link", "art/atlas.pdf")
  file_details.make_hard_link("/school/art/atlas.pdf", "/school/same.pdf")
  file_details.make_hard_link("/school/art/atlas.pdf", "/school/same.html")
  expect lacks(["art", "link", "same.pdf"]) == ["/school/art/atlas.pdf: web_page -1"]

  put("/usb/old/atlas.pdf", "<html>Sign in again")
  put("/usb/whole/atlas.pdf", "%PDF")
  var survey = Survey.new(given_folders())
  _ = survey.explore("/school", "art")
  expect survey.lookalikes().values() == ["/usb/whole/atlas.pdf"]

  // Under a page's name, the same file is real data.
  start = survey.explore("/school", "same.html")
  expect survey.graph.nodes[start].role is :local_data(_)
}
