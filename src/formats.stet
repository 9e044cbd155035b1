// What the ending of a file's name says about its contents.
import ./places

// Whether `path` is named as what README.md calls a "PDF, video or the like". A text file may be
// empty, or hold one line, on purpose. These never do, since their formats all have a header.
pub fn is_like_pdf_or_video(path: Str) -> Bool { like_pdf_or_video.has(places.extension(path)) }

const like_pdf_or_video: Set<Text> = Set.of(
  """
    pdf epub rtf doc docx ppt pptx pps ppsx xls xlsx odt odp ods zip h5p sb3
    mp4 m4v mkv mov avi webm wmv mpg mpeg ogv flv 3gp
    mp3 m4a ogg oga opus wav flac aac wma
    jpg jpeg png gif webp svg bmp tif tiff heic avif
    """.words()
    .map(word => Text(word))
)

// Whether a whole file of this format wouldn't end with a long run of zeros, as a disc image's
// padding, a recording's silence or a picture's black rows may.
pub fn ends_with_data(path: Str) -> Bool {
  is_like_pdf_or_video(path) and places.extension(path) is not ("wav" | "bmp" | "tif" | "tiff")
}

// Old Office programs save a page under their own endings, and open it again.
pub fn is_never_a_page(path: Str) -> Bool {
  is_like_pdf_or_video(path) and places.extension(path) is not ("doc" | "xls" | "ppt")
}

// The files that name other files as their parts.
pub type Format = page | playlist

pub fn format_of(path: Str) -> Format? {
  match places.extension(path) {
    "html" | "htm" => :page
    "m3u" | "m3u8" => :playlist
    else => none
  }
}
