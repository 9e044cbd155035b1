const hash = "ab".repeat(32)
const film = Content { name: :sha256(hash), bytes: 1024 }

fn lfs(oid: Str, size: Str) -> Pointer? {
  read("version https://git-lfs.github.com/spec/v1\r\noid sha256:{oid}\r\nsize {size}\r\n")
}

test "LFS and annex pointers to the same bytes name the same content" {
  expect lfs(hash, "1024") == :valid(film)
  expect lfs(hash.upper_ascii(), "1024") == :valid(film)
  expect read("/annex/objects/SHA256E-s1024--{hash}.tar.gz\n") == :valid(film)
  expect annex_content("/school/.git/annex/objects/Xy/Zw/k/SHA256-s1024--{hash}") == film
}

test "another kind of annex key is kept whole" {
  expect read("/annex/objects/WORM-s9-m1--a.mp4")
    == :valid(Content { name: :annex_key("WORM-s9-m1--a.mp4"), bytes: 9 })
  expect read("/annex/objects/URL--http&c%%a")
    == :valid(Content { name: :annex_key("URL--http&c%%a"), bytes: none })
}

test "a damaged pointer isn't taken for real data" {
  expect lfs(hash, each("", "-1", "1e3", "9223372036854775808")) == :damaged
  expect lfs(each("", "ab", "zz".repeat(32)), "1024") == :damaged
  expect read(each("/annex/objects/", "/annex/objects/SHA256E-s1--ab")) == :damaged
}

test "an ordinary file or path isn't a pointer" {
  expect read("version 2 of my essay") is none
  expect annex_content("/school/SHA256E-s1024--{hash}") is none
}
