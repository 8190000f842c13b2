import system { FakeDisk }

with Fs, Disk, FileInfo, FileControl = FakeDisk.new()

// Three groups, the last of them short, and two slots.
const small = Layout { pages: 5, fast_limit: 5, group_pages: 2 }

fn new_store() -> Store {
  create("store", small)
  open("store")
}

test "a write survives a power cut, with or without a checkpoint" {
  var store = new_store()
  store.write(4, "first")
  store.write(4, "second")
  expect store.read(4) == "second".bytes
  if each(true, false) { store.checkpoint() }

  _ = take store
  Disk.restart(each(0..6))
  reopened = open("store")
  expect reopened.read(4) == "second".bytes and reopened.read(3).is_empty()
}

test "a page that doesn't exist and contents that don't fit are refused" {
  var store = new_store()
  page = each(-1, 5)
  expect store.read(page) fails Refusal.no_such_page(page)
  expect store.write(page, "x") fails Refusal.no_such_page(page)
  expect store.write(0, List.filled(4001, u8(1))) fails Refusal.too_long
  expect store.write(0, List.filled(4000, u8(1))) succeeds
}

test "a store is never created over another, even one that has lost its journal" {
  expect open("store") fails Refusal.no_store
  create("store", small)
  if each(true, false) { io.remove("store/journal") }
  expect create("store", small) fails Refusal.already_exists
}

test "after the disk fails, the store refuses all work until it's reopened" {
  var store = new_store()
  store.write(0, "kept")
  Disk.failing_syncs = 1
  expect store.write(1, "in doubt") fails io.Error { .. }
  expect store.write(2, "refused") fails Refusal.needs_reopening
  expect store.read(0) fails Refusal.needs_reopening

  _ = take store
  expect open("store").read(0) == "kept".bytes
}

test "a journal that asks for the impossible is damaged" {
  create("store", small)
  var opened = journal.open("store/journal").0
  opened.append(each(Entry.wrote(5, []), Entry.moved(Move { group: 0, slot: 2, to: :fast })))
  expect open("store") fails Damaged { .. }
}
