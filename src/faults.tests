// The ways that tests damage a file, fail the disk and cut the power.
import io
import system { FakeDisk }

with Fs, Disk, FileInfo, FileControl = FakeDisk.new()

pub type Damage = zeros | junk | first_sector | last_sector | checksum | length | payload

pub fn damage_block(path: Path, index: Int, damage: Damage) {
  var block = copy io.read(path)[index * 4096..][..4096]
  match damage {
    :zeros => block.fill(0)
    :junk => block.fill(0xa5)
    :first_sector => block[..512].fill(0)
    :last_sector => block[3584..].fill(0)
    :checksum => block[0] ^= 1
    :length => block[11] = 1
    :payload => block[12] ^= 1
  }

  io.open_to_write(path).write_at(index * 4096, block)
}

// After this many changes, the power is cut if there's a seed for that, or else one change fails.
pub data Fault { changes: Size, power_cut: Int? = none }

// The work has to take fewer than `max_changes`, so trying that many leaves no point out.
pub fn interrupt<E>(fault: Fault, max_changes: Int, work: fn() fails io.Error | E) {
  Fault { changes, power_cut } = fault
  Disk.garbles_torn_writes = true
  if power_cut is none { Disk.failing_changes = [changes] } else { Disk.power_loss_after = changes }
  work() catch io.Error { .. } { expect changes < max_changes }
  Disk.failing_changes = []
  if power_cut is some(seed) { Disk.restart(seed) }
}

// Cuts the power, and garbles each block of store a's page files that had unsynced changes.
pub fn cut_power_at_worst() {
  written = ["a/fast.pages", "a/slow.pages"].map(name => (name, copy Fs.files[name]))
  Disk.restart(0)
  for (name, unsynced) in written {
    var left = copy Fs.files[name]
    for at in 0..min(left.size, unsynced.size) / 4096 * 4096 by 4096 {
      if left[at..][..4096] != unsynced[at..][..4096] { left[at..][..4096].fill(0xa5) }
    }

    Disk.write_file(name, left)
  }
}
