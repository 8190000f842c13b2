import cli
import io
import system
import ./costs { Costs, Micros }
import ./damage { Damaged }
import ./engine { Engine }
import ./homes { Homes }
import ./journal { Journal }
import ./layout { Layout, PageCount }
import ./matching
import ./page_files { PageFiles }
import ./planner { Planner }
import ./replay
import ./report
import ./resize_plan { ResizePlan }
import ./session { BadRequest }
import ./store { Refusal, Store }
import ./turn { Turn }
import ./workload { Workload }

// The store's claims are on these functions, so nothing may go around them.
claim never uses io.File.write_at except [PageFiles.write_block, Journal.append]
claim never uses io.File.resize except [PageFiles.trim]
claim never uses page_files.create except [store.create]
claim never uses page_files.open except [matching.open_files]

claim never uses PageFiles.read_block except [
  PageFiles.load,
  PageFiles.check_readable,
  matching.verify,
]

claim never uses PageFiles.write_block except [PageFiles.put, PageFiles.grow]

claim never uses PageFiles.put except [
  PageFiles.write,
  PageFiles.copy_page,
  PageFiles.restamp,
  PageFiles.clear_lowest_free_slot,
]

claim never uses PageFiles.restamp except [store.renew_stamp]
claim never uses Journal.append except [Store.write, Store.commit_move]
claim never uses journal.start except [store.create, Store.start_journal]

claim never uses Store.start_journal except [
  store.renew_stamp,
  Store.checkpoint,
  store.resize_files,
  store.finish_resize,
]

claim never uses store.renew_stamp except [store.recover, store.commit_resize, Store.begin_change]
claim never uses store.recover except [store.open_locked]
claim never uses store.commit_resize except [store.resize_files]
claim never uses store.resize except [engine.resize]
claim never uses PageFiles.grow except [store.resize_files]
claim never uses PageFiles.trim except [store.recover, store.finish_resize]
claim never uses Homes.apply except [store.rebuild_map, Store.commit_move, ResizePlan.new]

// A path may come to mean another store, so files are reached only through the command's turn.
claim never uses files except [
  io.make_folders,
  io.exists,
  Turn.wait_for,
  Turn.anchor_to,
  Turn.has,
  Turn.rename,
  Turn.sync_names,
  Turn.open,
  Turn.open_to_write,
  Turn.save_with,
  io.File.size,
  io.File.read_all,
  io.File.read_exact,
  io.File.write_at,
  io.File.resize,
  io.File.sync,
  io.Reader.read_all,
  io.Reader.read_line,
  io.Reader.fill,
]

// Only reads and writes are counted, and only the plan moves pages.
claim never uses Planner.note_use except [Engine.read, Engine.write]
claim never uses Store.begin_move except [Engine.follow_plan]

// Keeps pages in a small fast file and a large slow one, and moves them to follow lasting demand.
type Command =
  | create(folder: cli.File, CreateOptions)  // make a store of empty pages
  | write(folder: cli.File, page: Int)       // replace a page with standard input
  | read(folder: cli.File, page: Int)        // print a page
  | run(folder: cli.File)                    // answer lines of "read PAGE" and "write PAGE TEXT"
  | status(folder: cli.File)                 // show what's in the fast file, and what may move next
  | check(folder: cli.File)                  // verify every page's checksum
  | resize(folder: cli.File, ResizeOptions)  // change a store's sizes, and keep its pages
  | fill(folder: cli.File)                   // move the busiest slow pages into the free slots now
  // explain the moves that a new store makes under steady, scan, shift, burst, crowd or noise
  | replay(folder: cli.File, workload: Workload, CreateOptions, replay.Options)

data CreateOptions {
  pages: PageCount = 4096,      // how many pages the store has
  fast_pages: PageCount = 256,  // the most pages that the fast file may hold
  group_pages: PageCount = 8,   // how many neighboring pages move together
  fast_cost: Micros = 100,      // the simulated microseconds to read or write a fast page
  slow_cost: Micros = 5000,     // the same for a slow page
}
  where group_pages <= fast_pages, "--fast-pages is less than --group-pages",
    fast_cost <= slow_cost, "--fast-cost is more than --slow-cost"

data ResizeOptions {
  pages: PageCount?,       // how many pages the store is to have
  fast_pages: PageCount?,  // the most pages that the fast file may then hold
} where pages is not none or fast_pages is not none, "give --pages, --fast-pages or both"

Command is cli.Cli
CreateOptions is cli.Cli
ResizeOptions is cli.Cli

table Exit | code: u8 {
  refused  | 1
  io_error | 3
  damaged  | 4
}

fn create_store(folder: Path, options: CreateOptions) -> Store {
  CreateOptions { pages, fast_pages, group_pages, fast_cost, slow_cost } = options
  layout = Layout { pages, fast_limit: fast_pages, group_pages }
  store.create(folder, layout, Costs { fast: fast_cost, slow: slow_cost })
}

fn read_contents() -> List<u8> {
  io.stdin().read_all(page_files.max_page_bytes) catch e {
    if e.reason is :too_large { fail Refusal.too_long }
    fail e
  }
}

fn write_page(folder: Path, page: Int) {
  // The input is read first, as it may come from another command that needs the store's lock.
  contents = read_contents()
  var opened = engine.open(folder)
  opened.write(page, contents)
  _ = opened.settle()
}

fn read_page(folder: Path, page: Int) {
  var opened = engine.open(folder)
  io.write_stdout(opened.read(page))
  _ = opened.settle()
}

// Goes to the store directly, so that its reads aren't taken for demand.
fn check_pages(folder: Path) {
  opened = store.open(folder)
  pages = opened.homes.layout.pages
  var damaged = 0
  for page in 0..pages {
    _ = opened.read(page) catch Damaged(damage) {
      io.write_stdout("{damage.what}\n")
      damaged += 1
    }
  }

  if damaged > 0 {
    fail Damaged { what: "{damaged} of {pages} pages can't be read" }
  }

  io.write_stdout("every page is intact\n")
}

fn resize_store(folder: Path, options: ResizeOptions) {
  claim before io.write_stdout { engine.resize returned _ }

  done = engine.resize(engine.open(folder), options.pages, options.fast_pages)
  io.write_stdout(report.resized(done))
}

fn fill_store(folder: Path) {
  var opened = engine.open(folder)
  layout = opened.layout()
  opened.fill(outcome => io.write_stdout("{report.outcome(layout, outcome)}\n"))
  io.write_stdout("{report.fast_file(opened.store.homes)}\n")
}

fn perform(command: Command) {
  // A command has one turn at the store, so no other can come between two parts of it.
  claim io.Folder.lock.calls.size <= 1

  match command {
    :create(folder, options) => { _created = create_store(folder.path(), options) }
    :write(folder, page) => write_page(folder.path(), page)
    :read(folder, page) => read_page(folder.path(), page)
    :run(folder) => session.run(folder.path())
    :status(folder) => io.write_stdout(report.status(engine.open(folder.path())))
    :check(folder) => check_pages(folder.path())
    :resize(folder, options) => resize_store(folder.path(), options)
    :fill(folder) => fill_store(folder.path())
    :replay(folder, workload, shape, options) =>
      replay.run(create_store(folder.path(), shape), workload, options)
  }
}

fn report_error(exit: Exit, message: Str) -> u8 {
  io.report(exit.code, "tiers: {system.unquoted_line(message)}")
}

fn main() -> u8 {
  command = cli.read<Command>("tiers") catch e { return cli.report(e) }
  perform(command) catch e {
    return match e {
      Refusal(refusal) => report_error(:refused, refusal.message())
      BadRequest(bad) => report_error(:refused, "line {bad.line_number} {bad.flaw.message}")
      io.Error(error) => report_error(:io_error, "{error}")
      Damaged(damage) => report_error(:damaged, "the store is damaged: {damage.what}")
    }
  }

  0
}
