// Decides whether a file may be a placeholder, without opening it.
import unix { Metadata }
import ./chains { Absence }

// Why the file's data may not be on the laptop, or none if there's no sign of that.
pub fn suspicion(file: Metadata) -> Absence? {
  if file.size > 0 and file.blocks == 0 { return :hollow }
  if file.blocks < file.size.ceil_div(512) { return :partly_stored }
  none
}
