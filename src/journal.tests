import system { FakeDisk }
import ./faults { damage_block }
import ./page_files

with Fs, Disk, FileInfo, FileControl = FakeDisk.new()

const snapshot = Snapshot {
  layout: Layout { pages: 8, fast_limit: 2, group_pages: 2 },
  costs: Costs { fast: 1, slow: 2 },
  promotions: [Move { group: 3, slot: 0, to: :fast }],
}

const samples: List<Entry> = [
  :wrote(999_999_999, List.filled(page_files.max_page_bytes, u8(255))),
  :moved(Move { group: 3, slot: 0, to: :slow }),
  :wrote(0, []),
]

fn here() -> Turn { Turn.wait_for(".") }

// Writes a journal of six blocks: the header, two marks and the samples.
fn write_samples() {
  var journal = start(here(), "journal", snapshot)
  for entry in samples { journal.append(entry) }
}

fn saved_entries() -> List<Entry> { read(here(), "journal").entries() }

test "the snapshot and the entries survive a power cut" {
  write_samples()
  Disk.restart(each(0..4))
  found = read(here(), "journal")
  expect found.snapshot == snapshot and found.entries() == samples
}

test "a torn last entry is dropped, and the next one takes its place" {
  write_samples()
  if each(true, false) {
    io.open_to_write("journal").resize(5 * 4096 + 100)
  } else {
    damage_block("journal", 5, :checksum)
  }

  kept = saved_entries()
  var journal = start(here(), "journal", snapshot, kept)
  journal.append(:wrote(1, []))
  expect saved_entries() == samples[..2] + [:wrote(1, [])]
}

test "wherever the power fails, a cut that takes two confirmed entries is noticed" {
  var journal = start(here(), "journal", snapshot), confirmed = 0
  Disk.garbles_torn_writes = true
  Disk.power_loss_after = each(0..=18)
  for entry in samples + samples {
    journal.append(entry) catch io.Error { .. } { break }
    confirmed += 1
  }

  Disk.restart(each(0..20))
  expect saved_entries().size >= confirmed
  for kept in reverse 0..io.read("journal").size / 4096 {
    io.open_to_write("journal").resize(kept * 4096)
    found = saved_entries() catch Damaged(_) { continue }
    expect found.size >= confirmed - 1
  }
}

test "damage before the last entry is reported, and the file is left as it was" {
  write_samples()
  damage_block("journal", each(0, 3, 4), :payload)
  before = io.read("journal")
  expect saved_entries() fails Damaged { .. }
  expect io.read("journal") == before
}

test "a crash can tear either mark, but not both" {
  write_samples()
  (first, second) = each((1, 2), (2, 1))
  damage_block("journal", first, :checksum)
  expect saved_entries() == samples

  damage_block("journal", second, :checksum)
  expect saved_entries() fails Damaged { what: "the journal's marks fail their checksums" }
}

test "a block of an older journal isn't taken for an entry" {
  write_samples()
  stale = copy io.read("journal")[3 * 4096..4 * 4096]
  _ = start(here(), "journal", snapshot)
  io.open_to_write("journal").add(stale)
  expect saved_entries().is_empty()
}

test "a last entry that's intact but can't be understood isn't dropped as a torn one" {
  journal = start(here(), "journal", snapshot)
  journal.file.add(blocks.seal(journal.entry_label, "junk"))
  expect saved_entries() fails Damaged { what: "entry 1 of the journal is in an unknown format" }
}
