import cli
import io
import system
import ./layout { Layout, PageCount }
import ./page_files { Damaged }
import ./store { Refusal }

// Keeps pages in a small fast file and a large slow one, and moves them to follow lasting demand.
type Command =
  | create(folder: cli.File, CreateOptions)  // make a store of empty pages
  | write(folder: cli.File, page: Int)       // replace a page with standard input
  | read(folder: cli.File, page: Int)        // print a page

data CreateOptions {
  pages: PageCount = 4096,      // how many pages the store has
  fast_pages: PageCount = 256,  // the most pages that the fast file may hold
  group_pages: PageCount = 8,   // how many neighboring pages move together
} where group_pages <= fast_pages, "--fast-pages is less than --group-pages"

Command is cli.Cli
CreateOptions is cli.Cli

table Exit | code: u8 {
  refused  | 1
  io_error | 3
  damaged  | 4
}

fn CreateOptions.layout(self) -> Layout {
  Layout { pages: @pages, fast_limit: @fast_pages, group_pages: @group_pages }
}

fn read_contents() -> List<u8> {
  io.stdin().read_all(page_files.max_page_bytes) catch e {
    if e.reason is :too_large { fail Refusal.too_long }
    fail e
  }
}

fn write_page(folder: Path, page: Int) {
  // The input is read first, as it may come from another command that needs the store's lock.
  contents = read_contents()
  var opened = store.open(folder)
  opened.write(page, contents)
  opened.checkpoint()
}

fn read_page(folder: Path, page: Int) { io.write_stdout(store.open(folder).read(page)) }

fn perform(command: Command) {
  match command {
    :create(folder, options) => store.create(folder.path(), options.layout())
    :write(folder, page) => write_page(folder.path(), page)
    :read(folder, page) => read_page(folder.path(), page)
  }
}

fn report_error(exit: Exit, message: Str) -> u8 {
  io.report(exit.code, "tiers: {system.unquoted_line(message)}")
}

fn main() -> u8 {
  command = cli.read<Command>("tiers") catch e { return cli.report(e) }
  perform(command) catch e {
    return match e {
      Refusal(refusal) => report_error(:refused, refusal.message())
      io.Error(error) => report_error(:io_error, "{error}")
      Damaged(damage) => report_error(:damaged, "the store is damaged: {damage.what}")
    }
  }

  0
}
