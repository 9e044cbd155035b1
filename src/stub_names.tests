test "each stub of a file is known for one, and gives back the file's name" {
  stubs = stubs_for("/art/reef.mp4")
  expect stubs == [
    "/art/reef.mp4.nextcloud", "/art/reef.mp4.owncloud", "/art/.reef.mp4.icloud",
    "/art/reef.mp4.part", "/art/reef.mp4.crdownload",
  ]
  expect stubs.all(stub => absence_of(stub) is not none and name_to_suggest(stub) == "reef.mp4")
}

test "a suggested name keeps Firefox's piece and loses any leading dot, unlike a finished path" {
  expect finished_paths("/a.Ab3dEf9h.mp4.part") == ["/a.Ab3dEf9h.mp4", "/a.mp4"]
  expect name_to_suggest("/a.Ab3dEf9h.mp4.part") == "a.Ab3dEf9h.mp4"
  expect finished_paths("/.notes.part") == ["/.notes"]
  expect name_to_suggest("/.notes.part") == "notes"
}
