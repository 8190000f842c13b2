// Tests the `replay` command.
import server/scenarios { CommandResult, check_concurrent, run_command }
import ./machine { failure, with_machine, with_store }
import ./workload { Workload }

const small_replay = "--pages 256 --fast-pages 16 --group-pages 4"

// The moves that a replay explains under this heading.
fn moves_in(workload: Str, phase: Str) -> List<Text> {
  replayed = run_command("replay {workload} {workload} {small_replay}")
  expect replayed.exit_code == 0 and replayed.stdout.ends_with("as it was last written\n")

  rest = replayed.stdout.cut_text("{phase}:\n").1 else panic("the workload has that phase")
  moves = rest.cut_text(" uses (").0
  moves.lines().filter(line => line.contains("moved")).map(line => copy line)
}

test "a replay follows lasting demand, and nothing else" with scenarios {
  with_machine(() => match each(Workload.all) {
    :steady => expect moves_in("steady", "steady use").size == 4
    :scan => expect moves_in("scan", "one pass").is_empty()
    :shift => expect moves_in("shift", "shifted use").count(move => move.contains("in place")) == 2
    :burst => expect moves_in("burst", "a burst").is_empty()
    :crowd => expect moves_in("crowd", "crowded use again").is_empty()
    // In an archive this small, even a random group is used enough to pay for a free slot.
    :noise => expect moves_in("noise", "random use").map(move => move.contains("a free slot"))
      == [true, true, true, true]
  })
}

test "a replay adds up its costs" with scenarios {
  // The only page is counted from its 65th use, and has moved by its 130th.
  with_machine(() => {
    replayed = run_command("replay one steady --pages 1 --group-pages 1 --writes 0 --quiet")
    expect replayed.stdout.lines() == [
      "steady use:",
      "  1,280 uses (89% fast) cost 760.1 ms and 1 move 10.1 ms, "
        + "against 6,400.0 ms with no fast file",
      "steady use again:",
      "  1,280 uses (100% fast) cost 128.0 ms and 0 moves 0.0 ms, "
        + "against 6,400.0 ms with no fast file",
      "in all: 2,560 uses (94% fast) cost 888.1 ms and 1 move 10.1 ms, "
        + "against 12,800.0 ms with no fast file",
      "every page read back as it was last written",
    ]
  })
}

test "a replay explains its move by the costs that it was given" with scenarios {
  with_machine(() => {
    options = "--pages 1 --group-pages 1 --fast-cost 200 --slow-cost 8000 --writes 0"
    expect run_command("replay v steady {options}") == CommandResult {
      stdout: "steady use:\n"
        + "  use 129: moved page 0 (count 56) into a free slot, "
        + "to save 429.0 ms at a cost of 16.2 ms\n"
        + "  1,280 uses (89% fast) cost 1,262.2 ms and 1 move 16.2 ms, "
        + "against 10,240.0 ms with no fast file\n"
        + "steady use again:\n"
        + "  1,280 uses (100% fast) cost 256.0 ms and 0 moves 0.0 ms, "
        + "against 10,240.0 ms with no fast file\n"
        + "in all: 2,560 uses (94% fast) cost 1,518.2 ms and 1 move 16.2 ms, "
        + "against 20,480.0 ms with no fast file\n"
        + "every page read back as it was last written\n",
    }
  })
}

test "a replay never writes over an existing store" with scenarios {
  with_store(() => {
    expect run_command("replay store steady")
      == failure(1, "that folder already has a store's files")
    expect run_command("read store 1").stdout == "old"
  })
}

test "a write can't get in between a replay's creation and its workload" with scenarios {
  with_machine(
    () => check_concurrent(
      "replay store steady --pages 1 --group-pages 1 --writes 0 --quiet",
      "write store 0",
      reads: ["read store 0"],
      second_input: "mine",
    )
  )
}
