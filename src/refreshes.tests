import system { FakeDisk }
import unix { FileControl, FileInfo }
import ./laptop { Encoding, encoded, put }
import ./survey { lacks }

with Fs, Disk, FileInfo, FileControl = FakeDisk.new()

// A refresh, with @ for its address, and whether the pupil gets to see the page that has it.
pub table RefreshTag | markup: Str                                       | is_page_seen: Bool {
  at_once            | `<meta http-equiv=refresh content="0; url=@">`    | false
  nearly_at_once     | `<meta http-equiv=refresh content="0.99; url=@">` | false
  no_delay           | `<meta http-equiv=refresh content="url=@">`       | false
  after_noscript     | `<noscript></noscript><meta http-equiv=refresh content="00,@">` | false
  second             | `<meta http-equiv=refresh content="1; url=@">`    | true
  minutes            | `<META content="0600.5, URL='@'" http-equiv=Refresh>` | true
  for_ages           | `<meta http-equiv=refresh content="99999999999999999999;@">` | true
  in_noscript        | `<NOSCRIPT><p><meta http-equiv=refresh content="0; url=@"></noscript>` | true
}

test "only a short page with a page's name has both its refresh and its picture as parts" {
  refresh = each(RefreshTag.all)
  name = each("a.html", "a.HTM", "a.pdf", "a.txt", "a.m3u")
  size = each(200, 4096, 4097)
  page = "{refresh.markup.replace("@", "next")}<img src=picture>".pad_end(size, 'x')
  is_page = name is "a.html" | "a.HTM"
  if size > 4096 and not is_page { return }

  put("/school/{name}", encoded(page, each(Encoding.all)))
  var expected = List<Text>()
  if size <= 4096 { expected.push("/school/next: missing") }
  if is_page and (refresh.is_page_seen or size > 4096) { expected.push("/school/picture: missing") }
  expect lacks([name]) == expected
}
