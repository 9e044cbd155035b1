// Tells which disks keep their files somewhere else. Their files look stored, but reading one
// fetches it.
import io

// Whether each disk met so far is remote, by the device number that a file's metadata gives.
pub type RemoteDisks { by_device: Map<Int, Bool> = Map() }

pub fn RemoteDisks.new() -> RemoteDisks {
  claim every device: Int { result.has(device) }

  RemoteDisks {}
}

// A disk counts as remote until `learn` has found that it isn't.
pub fn RemoteDisks.has(self, device: Int) -> Bool { @by_device.get(device) else true }

// The mounts are listed afresh for each new disk, since autofs only mounts one when the survey
// first steps into it.
pub fn RemoteDisks.learn(edit self, device: Int) {
  claim every other: Int {
    if not @has(other) and (old self).has(other) {
      other == device and last remote_devices returned listed and not listed.has(device)
    }
  }

  if not @by_device.has(device) { @by_device[device] = remote_devices().has(device) }
}

const mountinfo_path: Path = "/proc/self/mountinfo"

fn remote_devices() -> Set<Int> { parse(io.read(mountinfo_path).utf8_lossy()) }

// A line is like "36 35 0:52 / /mnt/school rw shared:1 - nfs4 server:/school rw".
fn parse(mountinfo: Str) -> Set<Int> {
  var devices = Set<Int>()
  for line in mountinfo.lines() {
    (mount, some(source)) = line.cut_text(" - ") else continue
    if not is_remote(source.cut(' ').0) { continue }
    device =
      device_number(mount.words().get(2) else "") else fail io.error(mountinfo_path, :invalid)
    devices.add(device)
  }

  devices
}

// Anyone can write a FUSE file system, so one counts as remote unless it's known to be local.
fn is_remote(file_system: Str) -> Bool {
  if file_system.strip_prefix("fuse.") is some(name) { return not local_fuse.has(name) }
  file_system is "fuse" | "nfs" | "nfs4" | "cifs" | "smb3" | "afs" | "ceph" | "coda" | "davfs"
    | "lustre"
}

const local_fuse: List<Text> = [
  "gocryptfs", "encfs", "cryfs", "securefs", "bindfs", "mergerfs", "fuse-overlayfs", "exfat",
  "ntfs-3g", "ext4", "squashfuse", "fuseiso",
]

// Packs MAJOR:MINOR as stat does.
fn device_number(written: Str) -> Int? {
  (major_digits, some(minor_digits)) = written.cut(':') else return none
  major: Int = try u16.of(try major_digits.parse_digits(10))
  minor: Int = try u32.of(try minor_digits.parse_digits(10))
  ((minor >> 8) << 20) | (major << 8) | (minor & 0xff)
}
