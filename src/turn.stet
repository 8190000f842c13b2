// A command's turn at a store. The folder is held open as well as locked, and its files are reached
// through it, since its name may come to mean another store at any time.
import io

pub unique type Turn { path: Path, folder: io.Folder, lock: io.Lock, anchor: Anchor? = none }

// A file that shows that the folder still holds the same store.
data Anchor { name: Literal, stat: io.Stat }

// Waits until no other command is using the folder that this path leads to now.
pub fn Turn.wait_for(path: Path) -> Turn {
  folder = io.Folder.open_to_edit(path)
  lock = folder.lock()
  Turn { path, folder, lock }
}

// From now on, no file is read, opened or saved unless this one is still in the folder.
pub fn Turn.anchor_to(edit self, name: Literal) {
  stat = @folder.stat(name) else fail @folder.error(name, :missing)
  @anchor = Anchor { name, stat }
}

pub fn Turn.has(self, name: Literal) -> Bool { @folder.exists(name) }

pub fn Turn.rename(self, from: Literal, to: Literal) { @folder.rename(from, to) }

pub fn Turn.sync_names(self) { @folder.sync() }

pub fn Turn.read(self, name: Literal) -> List<u8> { @open(name).read_all() }

pub fn Turn.open(self, name: Literal) -> io.File {
  :link(path) = @route_to(name) else return @folder.open(name)
  @checked(path, io.open(path))
}

pub fn Turn.open_to_write(self, name: Literal) -> io.File {
  :link(path) = @route_to(name) else return @folder.open_to_write(name, create: false)
  @checked(path, io.open_to_write(path, create: false))
}

pub fn Turn.save(self, name: Literal, contents: [u8]) { @save_with(name, add => add(contents)) }

// Replaces the file atomically and durably, with the bytes that `fill` adds.
pub fn Turn.save_with(self, name: Literal, fill: fn(fn([u8]) fails io.Error) fails io.Error) {
  :link(path) = @route_to(name) else return @folder.save_with(name, fill: fill)
  io.save_with(path, add => {
    @check_path()
    fill(add)
  })
}

// An open folder follows no link, so a file that's linked has to be reached by the folder's path.
// That's checked here, and has to be checked again once the link has been followed.
type Route = direct | link(Path)

fn Turn.route_to(self, name: Literal) -> Route {
  if @anchor is some(anchor) and @folder.stat(anchor.name)?.is_same_file(anchor.stat) != true {
    fail @folder.error(anchor.name, :changed)
  }

  if @folder.stat(name)?.kind != :link { return :direct }

  @check_path()
  :link("{@path}/{name}")
}

fn Turn.check_path(self) {
  if io.stat(@path) is some(named) and @folder.stat()?.is_same_file(named) == true { return }
  fail io.error(@path, :changed)
}

// The link is looked at again too, in case the folder's name was switched and then switched back.
fn Turn.checked(self, link: Path, take opened: io.File) -> io.File {
  @check_path()
  if io.stat(link)?.is_same_file(opened.stat()) != true { fail io.error(link, :changed) }
  opened
}
