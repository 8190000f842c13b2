import system { FakeDisk }

with Fs, Disk, FileInfo, FileControl = FakeDisk.new()

// Cuts the power, and garbles each block of store a's page files that had unsynced changes.
pub fn cut_power() {
  written = ["a/fast.pages", "a/slow.pages"].map(name => (name, copy Fs.files[name]))
  Disk.restart(0)
  for (name, unsynced) in written {
    var left = copy Fs.files[name]
    for at in 0..min(left.size, unsynced.size) / 4096 * 4096 by 4096 {
      if left[at..][..4096] != unsynced[at..][..4096] { left[at..][..4096].fill(0xa5) }
    }

    Disk.write_file(name, left)
  }
}
