expect device_number("254:0") == 65024 and device_number("0:300") == 1_048_620

test "network and cloud disks are remote, and local ones aren't" {
  mountinfo = """
    32 2 254:0 / / rw,relatime - ext4 /dev/vda rw
    40 32 0:50 / /mnt/a\\040-\\040b rw shared:1 master:2 - nfs4 server:/school rw
    41 32 0:51 / /mnt/drive rw - fuse.rclone drive: rw
    42 32 0:52 / /mnt/private rw - fuse.gocryptfs /vault rw
    43 32 8:17 / /media/stick rw - fuseblk /dev/sdb1 rw
    """
  expect parse(mountinfo) == Set.of([50, 51])
}

test "each kind of network disk is remote" {
  kinds = """
    nfs nfs4 cifs smb3 afs ceph coda davfs lustre fuse fuse.sshfs fuse.gvfsd-fuse fuse.unheard-of
    """
  kind = each(kinds.words().list())
  expect parse("40 32 0:50 / /mnt/school rw - {kind} school rw") == Set.of([50])
}

test "each kind of local disk is local" {
  kinds = """
    ext4 btrfs xfs vfat exfat ntfs3 tmpfs overlay fuseblk
    fuse.gocryptfs fuse.encfs fuse.cryfs fuse.securefs fuse.bindfs fuse.mergerfs fuse.fuse-overlayfs
    fuse.exfat fuse.ntfs-3g fuse.ext4 fuse.squashfuse fuse.fuseiso
    """
  kind = each(kinds.words().list())
  expect parse("40 32 0:50 / /mnt/nfs rw - {kind} nfs rw").is_empty()
}

test "a remote disk with no device number isn't passed over" {
  expect parse(each(" - nfs", "40 32 x / /mnt rw - nfs school rw")) fails io.Error { .. }
}
