// The choice among a video's or an audio's sources.
import system { FakeDisk }
import unix { FileControl, FileInfo }
import ./laptop { put, put_pointer }
import ./survey { lacks }

with Fs, Disk, FileInfo, FileControl = FakeDisk.new()

// Each source's file, what it lacks, and its rank: real data, a download or neither.
table Source | lacking: Str                    | rank: Int {
  real       | ""                              | 0
  copied     | ""                              | 0
  zeros      | "/school/zeros: zeros 4"        | 1
  web        | "https://a.example/: online -1" | 1
  video      | "/school/blob: empty -1"        | 1
  gone       | "/school/gone: missing"         | 2
  circle     | "/school/circle: loops"         | 2
  album      | "/school/album/1.mp3: empty -1" | 2
}

test "a player uses its first real source, or else its first download, or else its first" {
  put("/school/real", "real")
  put_pointer("/school/copied")
  put("/school/zeros", [0; 4])
  put("/school/web", "https://a.example/")
  put("/school/video", "./film.mp4")
  put("/school/film.mp4", "./blob")
  put("/school/blob", "")
  put("/school/circle", "./circle")
  put("/school/album/1.mp3", "")
  sources = [each(Source.all), each(Source.all), each(Source.real, Source.web, Source.gone)]
  tags = sources[1..].map(source => "<source src={source.name}>").join("")
  put("/school/page.html", "<audio src={sources[0].name}>{tags}</audio>")
  expected = sources.first_where(source => source.rank == 0)
    else sources.first_where(source => source.rank == 1)
    else sources[0]
  expect lacks(["page.html"]).join("\n") == expected.lacking
}

test "a source that one player passes over is still a part where it's needed" {
  put("/school/real", "real")
  other = each("<img src=gone>", "<audio src=gone></audio>", "<source src=gone>")
  put("/school/page.html", "<video src=gone><source src=real></video>{other}")
  expect lacks(["page.html"]) == ["/school/gone: missing"]
}
