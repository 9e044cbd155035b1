test "spellings of one address are the same, and different addresses aren't" {
  expect web_address("HTTPS://School.Example/A b#page=2") == "https://school.example/A%20b"
  expect web_address("https://school.example") == web_address("https://school.example/")
  expect web_address("https://school.example/#/unit/1") == "https://school.example/#/unit/1"
}

test "a name and password in an address keep their case" {
  expect web_address("https://Pupil:PassWord@School.Example/A")
    == "https://Pupil:PassWord@school.example/A"
}

test "only the scheme and the host of an address change case" {
  user = each("", "Pupil@", "Pupil:Pass@Word@")
  rest = each("/", "/A@B", "/?To=A@B", "/#/Unit")
  expect web_address("HTTPS://{user}School.Example:8443{rest}")
    == "https://{user}school.example:8443{rest}"
}

// How `written` is read in a shortcut, a redirect page, a page's attribute and a playlist.
fn readings(written: Str) -> List<Address?> {
  [in_shortcut(written), in_redirect(written), in_page(written), in_playlist(written)]
}

test "a backslash is a slash only in a page and a playlist" {
  expect readings(`a\b`) == [:path(`a\b`), :path(`a\b`), :path("a/b"), :path("a/b")]
}

test "a relative path may have a colon only in a page and a playlist" {
  expect readings("a/b:c") == [:unclear("a/b:c"), :unclear("a/b:c"), :path("a/b:c"), :path("a/b:c")]
}

test "an unknown scheme is unclear in a shortcut, nothing in a page, and a name in a playlist" {
  expect readings("tel:1") == [:unclear("tel:1"), :unclear("tel:1"), none, :path("tel:1")]
  expect readings("x://a/") == [:web("x://a/"), :web("x://a/"), none, :path("x://a/")]
}

test "a path has escapes only in a redirect and a page, and a file: address has them anywhere" {
  expect readings("a%20b") == [:path("a%20b"), :path("a b"), :path("a b"), :path("a%20b")]
  expect readings("file:///a%20b").all(address => address == :path("/a b"))
}

test "a bare percent sign leaves the escapes undecoded only in a shortcut and a redirect" {
  expect readings("file:///%%20") == [:path("/%%20"), :path("/%%20"), :path("/% "), :path("/% ")]
}

test "a shortcut's file: address has to be absolute, with any localhost in lower case" {
  expect readings("file:a") == [:unclear("file:a"), :unclear("file:a"), :path("a"), :path("a")]
  online = Address.web("file://localhost/a")
  expect readings("file://LocalHost/a") == [online, online, :path("/a"), :path("/a")]
}
