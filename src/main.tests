// These tests run the real main on a simulated machine.
import server/scenarios {
  CommandResult, check_all_or_nothing, check_concurrent, run_command, write_file,
}

const create_small = "create store --pages 6 --fast-pages 2 --group-pages 2"

fn with_machine(scene: fn()) { scenarios.run(main, autostart: false, scene) }

// Runs the scene on a machine that has a small store, whose page 1 holds "old".
fn with_store(scene: fn()) {
  with_machine(() => {
    expect run_command(create_small) == CommandResult {}
    expect run_command("write store 1", input: "old") == CommandResult {}
    scene()
  })
}

fn failure(exit_code: Int, message: Str) -> CommandResult {
  CommandResult { exit_code, stderr: "tiers: {message}\n" }
}

test "a page reads back as it was written" with scenarios {
  with_store(() => {
    expect run_command("read store 1") == CommandResult { stdout: "old" }
    expect run_command("read store 5") == CommandResult {}
  })
}

test "each mistake has its message and its exit code" with scenarios {
  with_store(() => {
    expect run_command("read elsewhere 1") == failure(1, "there's no store in that folder")
    expect run_command("read store 6") == failure(1, "there's no page 6")
    expect run_command("write store -1") == failure(1, "there's no page -1")
    expect run_command("write store 1", input: "x".repeat(4001))
      == failure(1, "a page holds at most 4000 bytes")
    expect run_command(create_small) == failure(1, "that folder already has a store's files")
    expect run_command("create other --fast-pages 7").exit_code == 2
    expect run_command("create other --fast-cost 5001").exit_code == 2
    expect run_command("create other --pages 0").exit_code == 2

    write_file("store/journal", "junk")
    expect run_command("read store 1")
      == failure(4, "the store is damaged: the journal's map fails its checksum")
  })
}

test "whatever fails during a write, the page is the old one or the new one" with scenarios {
  with_store(
    () => check_all_or_nothing(
      "write store 1",
      input: "new".repeat(1300),
      reads: ["read store 0", "read store 1"],
      ignored_files: ["store/journal", "store/counts"],
    )
  )
}

test "whatever fails during a creation, it can be finished by running it again" with scenarios {
  with_machine(() => {
    _ = simulate(() => run_command(create_small))
    again = run_command(create_small)
    expect again == CommandResult {}
      or again == failure(1, "that folder already has a store's files")
    expect run_command("read store 5") == CommandResult {}
  })
}

table Concurrent | arguments: Str {
  create         | "create store"
  write          | "write store 1"
  read           | "read store 1"
}

test "two commands at once act as if one ran after the other" (
  first: Concurrent,
  second: Concurrent,
) with scenarios {
  with_store(
    () => check_concurrent(
      first.arguments,
      second.arguments,
      reads: ["read store 1"],
      first_input: "first",
      second_input: "second",
    )
  )
}
