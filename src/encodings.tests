import system { FakeDisk }
import unix { FileControl, FileInfo }
import ./laptop { Encoding, encoded, put, real_hash }
import ./survey { lacks }

with Fs, Disk, FileInfo, FileControl = FakeDisk.new()

test "a file of text means the same, however an editor saved it" {
  text = each(
    "version https://git-lfs.github.com/spec/v1\noid sha256:{real_hash}\nsize 4\n",
    "version https://git-lfs.github.com/spec/v1\noid sha256:ab",
    "/annex/objects/SHA256E-s4--{real_hash}.mp4\n",
    "/annex/objects/MD5-s4--abc",
    "/annex/objects/",
    "../.git/annex/objects/a/b/MD5-s4--abc/MD5-s4--abc",
    "[InternetShortcut]\nURL=https://school.example/reef\n",
    "[Desktop Entry]\nType=Link\nURL=file:///usb/reef\n",
    "version 2 of my essay\n",
  )
  put("/school/art/reef", text)
  plain = lacks(["art"])
  expect plain.is_empty() == text.contains("essay")

  put("/school/art/reef", encoded(text.replace("\n", each("\n", "\r\n")), each(Encoding.all)))
  expect lacks(["art"]) == plain
}
