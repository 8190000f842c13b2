// The `replay` command: drives a new store with a made-up workload, and explains what it did.
import cli
import io
import random
import ./damage { Damaged }
import ./engine { Engine, Outcome }
import ./report
import ./store { Store }
import ./workload { Phase, Workload }

pub type Percent = Int where 0 <= it <= 100

pub data Options {
  seed: Int = 1,         // which of the workload's variations to use
  writes: Percent = 10,  // the percentage of uses that are writes
  quiet: Bool,           // print only the totals, and not each move
}

pub Options is cli.Cli

unique type Replay {
  options: Options,
  engine: Engine,
  rng: random.Rng,
  written: Map<Int, Text> = Map(),  // what each page should hold, unless it's still empty
}

// The store has to be a new one, since the workload writes over its pages.
pub fn run(take created: Store, workload: Workload, options: Options) {
  var replay = Replay { options, engine: Engine(created), rng: random.new(options.seed) }
  for phase in workload.phases(replay.engine.layout(), edit replay.rng) { replay.play(phase) }

  for page, _ in replay.written { replay.verify(page, replay.engine.store.read(page)) }
  print("in all: {report.tally(replay.engine.tally, replay.engine.store.costs)}")
  print("every page read back as it was last written")
}

fn Replay.play(edit self, phase: Phase) {
  print("{phase.title}:")
  before = @engine.tally
  for index in 0..phase.uses {
    @use_page(phase.traffic.page(@engine.layout(), index, edit @rng))
    if @engine.work() is some(outcome) { @explain(outcome) }
  }

  // So that each move is charged to the phase that decided on it.
  for outcome in @engine.settle() { @explain(outcome) }
  print("  {report.tally(@engine.tally.since(before), @engine.store.costs)}")
}

fn Replay.use_page(edit self, page: Int) {
  if @rng.below(100) < @options.writes {
    contents = "page {page}, written at use {@engine.tally.uses + 1}\n"
    @engine.write(page, contents)
    @written[page] = contents
  } else {
    contents = @engine.read(page)
    @verify(page, contents)
  }
}

fn Replay.verify(self, page: Int, contents: [u8]) {
  if contents != (@written.get(page) else "").bytes {
    fail Damaged { what: "page {page} doesn't hold what was last written to it" }
  }
}

fn Replay.explain(self, outcome: Outcome) {
  if @options.quiet { return }
  print("  use {@engine.tally.uses.with_commas()}: {report.outcome(@engine.layout(), outcome)}")
}

fn print(line: Str) { io.write_stdout("{line}\n") }
