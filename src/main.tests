// Tests `create`, `read` and `write`, and commands that run at once. Like the main_*.tests beside
// them, these run the real main on a simulated machine.
import server/scenarios {
  CommandResult, check_all_or_nothing, check_concurrent, read_file_bytes, run_command, write_file,
}
import ./machine { create_small, failure, with_machine, with_store }

test "a page reads back as it was written" with scenarios {
  with_store(() => {
    expect run_command("read store 1") == CommandResult { stdout: "old" }
    expect run_command("read store 5") == CommandResult {}
  })
}

test "each mistake has its message and its exit code" with scenarios {
  with_store(() => {
    expect run_command("read elsewhere 1") == failure(1, "there's no store in that folder")
    expect run_command("fill elsewhere") == failure(1, "there's no store in that folder")
    expect run_command("fill").exit_code == 2
    expect run_command("read store 6") == failure(1, "there's no page 6")
    expect run_command("write store -1") == failure(1, "there's no page -1")
    expect run_command("write store 1", input: "x".repeat(4001))
      == failure(1, "a page holds at most 4000 bytes")
    expect run_command(create_small) == failure(1, "that folder already has a store's files")
    expect run_command("create other --fast-pages 7").exit_code == 2
    expect run_command("create other --fast-cost 5001").exit_code == 2
    expect run_command("create other --pages 0").exit_code == 2

    write_file("store/journal", "junk")
    expect run_command("read store 1")
      == failure(4, "the store is damaged: the journal's map fails its checksum")
  })
}

test "a wrong command line names the option that's at fault" with scenarios {
  with_machine(() => {
    refused = run_command("create u --fast-pages 4 --group-pages 8")
    expect refused.exit_code == 2 and refused.stdout == ""
    expect refused.stderr.contains("--fast-pages is less than --group-pages")
  })
}

test "whatever fails during a write, the page is the old one or the new one" with scenarios {
  with_store(
    () => check_all_or_nothing(
      "write store 1",
      input: "new".repeat(1300),
      reads: ["read store 0", "read store 1"],
      ignored_files: ["store/journal", "store/counts"],
    )
  )
}

test "whatever fails during a creation, it can be finished by running it again" with scenarios {
  with_machine(() => {
    _ = simulate(() => run_command(create_small))
    again = run_command(create_small)
    expect again == CommandResult {}
      or again == failure(1, "that folder already has a store's files")
    expect run_command("read store 5") == CommandResult {}
  })
}

test "a creation doesn't take over a file that was in its folder" with scenarios {
  with_machine(() => {
    name = each("counts", "journal.draft")
    write_file("store/{name}", "my own notes")
    expect run_command(create_small) == failure(1, "that folder already has a store's files")
    expect read_file_bytes("store/{name}") == "my own notes".bytes
  })
}

table Concurrent | arguments: Str {
  create         | "create store"
  write          | "write store 1"
  read           | "read store 1"
  grow           | "resize store --pages 9 --fast-pages 4"
  shrink         | "resize store --pages 4"
  write_last     | "write store 5"
}

test "two commands at once act as if one ran after the other" (
  first: Concurrent,
  second: Concurrent,
) with scenarios {
  set_time_limit(120s)
  with_store(
    () => check_concurrent(
      first.arguments,
      second.arguments,
      reads: ["read store 1", "read store 5", "status store"],
      first_input: "first",
      second_input: "second",
    )
  )
}

test "of two creations at once, one makes the whole store and the other is refused" with scenarios {
  with_machine(
    () => check_concurrent(
      create_small,
      "create store --pages 4 --fast-pages 4 --group-pages 1",
      reads: ["status store", "check store"],
    )
  )
}
