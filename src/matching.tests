// mixed_files.tests tries the same decision on whole stores.
import system { FakeDisk }
import ./layout { Layout }
import ./page_files { large, new_files, own_stamps, path_of, small }

with Fs, Disk, FileInfo, FileControl = FakeDisk.new()

fn check_files(layout: Layout, expected: Stamps, resize: ResizeStage? = none) {
  verify(page_files.open(Turn.wait_for("store"), layout, expected, resize), expected)
}

test "a file of the wrong size is refused" {
  _ = new_files()
  io.open_to_write(path_of("store", each(Tier.all))).resize(4096)
  expect check_files(small, own_stamps) fails Damaged { .. }
}

test "a stamped block that can't be read is passed over, unless no other is left" {
  _ = new_files()
  Disk.read_at.answer_next(:failed(:other))
  expect check_files(small, own_stamps) succeeds

  Disk.read_at.answer_next(:failed(:other))
  expect check_files(small, Stamps { current: 99 }) fails Damaged {
    what: "fast.pages and slow.pages don't match the journal",
  }

  for _ in 0..2 { Disk.read_at.answer_next(:failed(:other)) }
  expect check_files(small, own_stamps) fails io.Error { .. }
}

test "a file goes by most of its legible stamps, and a tie is in its favor" {
  page = blocks.seal(7, "chest")
  (own, other, junk) = (stamps.add(5, page), stamps.add(3, page), List.filled(blocks.size, u8(1)))
  five = Stamps { current: 5 }
  expect stamps_match(five, :slow, [other, own, own])
    and stamps_match(five, :slow, [junk, junk, own])
  expect stamps_match(five, :slow, [own, page])
  expect not stamps_match(five, :slow, [other, other, own])
    and not stamps_match(five, :slow, [junk, junk, page])
  expect not stamps_match(five, :slow, [junk, junk, junk])
}

test "in a resize, a file may have any length between its two, but at the commit just the longer" {
  var files = new_files()
  files.allow_spare(large)
  files.grow(large)
  length = each(2, 3, 6) * 4096 + each(-1, 0, 1)
  io.open_to_write(path_of("store", :fast)).resize(length)

  expect is_accepted(small, :spare(large)) == (2 * 4096 <= length <= 6 * 4096)
  expect is_accepted(large, :committed(small, [])) == (length == 6 * 4096)
}

fn is_accepted(layout: Layout, resize: ResizeStage) -> Bool {
  check_files(layout, own_stamps, resize) catch Damaged(_) { return false }
  true
}
