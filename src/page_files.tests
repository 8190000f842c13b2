import system { FakeDisk }

with Fs, Disk, FileInfo, FileControl = FakeDisk.new()

const small = Layout { pages: 6, fast_limit: 3, group_pages: 2 }
const expected = Stamps { original: 55, current: 77 }
const slow_5 = Place { tier: :slow, index: 5 }
const fast_1 = Place { tier: :fast, index: 1 }

fn new_files() -> PageFiles {
  io.make_folders("store")
  create("store", small, expected)
  open("store", small, expected)
}

test "a page starts empty, and can be written and copied" {
  var files = new_files()
  expect files.read(5, slow_5).is_empty()

  contents = List.filled(each(1, max_page_bytes), u8('x'))
  files.write(5, slow_5, contents)
  files.copy_page(slow_5, fast_1)
  expect files.read(5, fast_1) == contents
  expect Fs.files["store/fast.pages"].size == 2 * 4096
}

test "a place that holds another page, or none, is damaged" {
  files = new_files()
  expect files.read(4, slow_5) fails Damaged { what: "page 4 in the slow file fails its checksum" }
  expect files.read(0, fast_1) fails Damaged { .. }
}

test "a file of the wrong size is refused" {
  _ = new_files()
  io.open_to_write(path_of("store", each(Tier.all))).resize(4096)
  expect open("store", small, expected) fails Damaged { .. }
}

test "a file that's cut short while it's open is damaged" {
  files = new_files()
  io.open_to_write(path_of("store", :slow)).resize(4096)
  expect files.read(5, slow_5) fails Damaged { what: "the slow file has been cut short" }
}

test "a stamped block that can't be read is passed over, unless no other is left" {
  _ = new_files()
  Disk.read_at.answer_next(:failed(:other))
  expect open("store", small, expected) succeeds

  Disk.read_at.answer_next(:failed(:other))
  expect open("store", small, Stamps { current: 99 }) fails Damaged {
    what: "fast.pages and slow.pages don't match the journal",
  }

  for _ in 0..2 { Disk.read_at.answer_next(:failed(:other)) }
  expect open("store", small, expected) fails io.Error { .. }
}
