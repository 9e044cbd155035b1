// Sizes as people write them. A kB is 1,000 bytes, as it is on a data plan.
import settings
import ./plan { ByteCount }

pub data SizeOption { bytes: ByteCount }

pub SizeOption is Shown {
  fn text(self) -> Text { "{@bytes}" }
}

pub SizeOption is FromText {
  misfit = "must be a size, such as 500MB"

  fn read(text: Str) -> SizeOption? {
    SizeOption { bytes: try settings.SizeBase.decimal.parse_size(text.upper_ascii()) }
  }
}

// Rounds to one decimal place. It takes an i128, since the sizes that files claim can add up to
// more than an Int holds.
pub fn show(bytes: i128) -> Text {
  if bytes < 1000 { return "{bytes} B" }
  var tenth: i128 = 100
  for unit in ["kB", "MB", "GB", "TB", "PB", "EB"] {
    tenths = (bytes + tenth / 2) / tenth
    if tenths < 10_000 or unit == "EB" { return "{tenths / 10}.{tenths % 10} {unit}" }
    tenth *= 1000
  }

  panic("the last unit takes any size")
}

expect show(0) == "0 B" and show(999) == "999 B" and show(1000) == "1.0 kB"
expect show(999_949) == "999.9 kB" and show(999_950) == "1.0 MB"
expect show(i128(Int.max_value()) * 1000) == "9223.4 EB"
expect SizeOption.read("1.5GB")?.bytes == 1_500_000_000
expect SizeOption.read("500m")?.bytes == 500_000_000
expect SizeOption.read("1kB")?.bytes == 1000 and SizeOption.read("1KiB")?.bytes == 1024
expect SizeOption.read("-1") is none
