import system { FakeDisk }

with Fs, Disk, FileInfo, FileControl = FakeDisk.new()

pub const small = Layout { pages: 6, fast_limit: 3, group_pages: 2 }
pub const own_stamps = Stamps { original: 55, current: 78 }
const slow_5 = Place { tier: :slow, index: 5 }
const fast_1 = Place { tier: :fast, index: 1 }

pub fn path_of(folder: Path, tier: Tier) -> Path { "{folder}/{file_name(tier)}" }

pub fn new_files() -> PageFiles {
  io.make_folders("store")
  create(Turn.wait_for("store"), small, own_stamps)
  open(Turn.wait_for("store"), small, own_stamps)
}

test "a page starts empty, and can be written and copied" {
  var files = new_files()
  expect files.read(5, slow_5).is_empty()

  contents = List.filled(each(1, max_page_bytes), u8('x'))
  files.write(5, slow_5, contents)
  files.copy_page(slow_5, fast_1)
  expect files.read(5, fast_1) == contents
  expect Fs.files["store/fast.pages"].size == 2 * 4096
}

test "a place that holds another page, or none, is damaged" {
  files = new_files()
  expect files.read(4, slow_5) fails Damaged { what: "page 4 in the slow file fails its checksum" }
  expect files.read(0, fast_1) fails Damaged { .. }
}

test "a file that's cut short while it's open is damaged" {
  files = new_files()
  io.open_to_write(path_of("store", :slow)).resize(4096)
  expect files.read(5, slow_5) fails Damaged { what: "the slow file has been cut short" }
}

pub const large = Layout { pages: 9, fast_limit: 7, group_pages: 2 }

test "files grow by the blocks that new ones would have, and are trimmed back to what they were" {
  var files = new_files()
  tier = each(Tier.all)
  before = io.read(path_of("store", tier))
  io.make_folders("new")
  create(Turn.wait_for("new"), large, own_stamps)

  files.allow_spare(large)
  files.grow(large)
  expect io.read(path_of("store", tier)) == before + io.read(path_of("new", tier))[before.size..]

  files.trim()
  expect io.read(path_of("store", tier)) == before
}
