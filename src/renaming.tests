// Tests that a command keeps to its own store when another takes that store's place.
import file_details
import io
import system { FakeDisk }
import tasks
import ./engine { Engine }
import ./helpers { files_of }
import ./layout { Layout }
import ./store

with Fs, Disk, FileInfo, FileControl = FakeDisk.new()

const names = ["fast.pages", "slow.pages", "journal", "counts"]

// Page 0 holds the text. It's worth a free slot, which the review after eight more uses will give
// it.
fn make(folder: Path, text: Str) {
  var made = Engine(store.create(folder, Layout { pages: 6, fast_limit: 2, group_pages: 2 }))
  made.write(0, text)
  for _ in 1..120 { _ = made.read(0) }
  _ = made.settle()
}

// The name "current" leads to store a. Store b is another, or a copy that has the same stamps.
fn make_both() {
  make("a", "mine")
  make("b", "theirs")
  if each(false, true) {
    for name in names { io.copy_file("a/{name}", "b/{name}") }
  }

  file_details.make_symlink("a", "current")
}

type Switch = link | folder | files

// Has "current" lead to store b, and leaves store a in the folder "aside".
fn switch(how: Switch) {
  match how {
    :link => {
      file_details.make_symlink("b", "next")
      io.rename("next", "current")
      io.rename("a", "aside")
    }
    :folder => {
      _ = io.Folder.open_to_edit(".").swap("a", "b")
      io.rename("b", "aside")
    }
    :files => for name in io.list_names("a") {
      io.make_folders("aside")
      io.rename("a/{name}", "aside/{name}")
      io.rename("b/{name}", "a/{name}")
    }
  }
}

type Work = read | write | move | fill | resize

fn finish(take opened: Engine, work: Work) {
  match work {
    :read => { _ = opened.read(0) }
    :write => opened.write(1, "later")
    :move => for _ in 0..8 { _ = opened.read(0) }
    :fill => opened.fill(_ => {})
    :resize => {
      _ = engine.resize(opened, 9, 4)
      return
    }
  }

  _ = opened.settle()
}

fn link_file(folder: Path, name: Str) {
  io.rename("{folder}/{name}", "{folder}/real")
  file_details.make_symlink_below(io.Folder.open_to_edit(folder), name, "real")
}

test "whatever an open store goes on to do, the one that took its place is left alone" {
  make_both()
  linked = names.get(each(0..=4))
  if linked is some(name) {
    link_file("a", name)
    link_file("b", name)
  }

  theirs = files_of("b")
  var opened = engine.open("current")
  if each(false, true) { opened.write(0, "mine") }

  (how, work) = (each(Switch.all), each(Work.all))
  switch(how)
  var is_done = true
  finish(opened, work) catch io.Error { reason: :changed, .. } { is_done = false }
  expect files_of("current") == theirs
  expect is_done or how is :files or linked == "journal" or linked == "counts"

  own = store.open("aside")
  expect own.read(0) == "mine".bytes
  if is_done and work is :write { expect own.read(1) == "later".bytes }
}

test "a command that waits its turn at one store doesn't take it at another" {
  make_both()
  theirs = files_of("b")
  how = each(Switch.link, Switch.folder)
  _ = tasks.all(
    () => {
      _held = store.open("current")
      _ = tasks.sleep(2s)
      switch(how)
    },
    () => {
      _ = tasks.sleep(1s)
      finish(engine.open("current"), :write)
    },
  )

  expect files_of("current") == theirs
  expect store.open("aside").read(1) == "later".bytes
}
