// Tests the moves that the commands make, and what `run` and `status` say of them.
import server/scenarios { CommandResult, power_loss, read_file_bytes, run_command }
import ./machine { failure, warm_up, with_machine, with_store }

// The first write is to a page that has been copied, the second comes just before the journal
// records the move, and the third just after.
const writes_during_move = "write 2 first\nwrite 3 second\nwrite 2 third\n"

test "run explains a move, and counts the writes that arrived during it" with scenarios {
  with_store(() => {
    expect run_command("run store", input: warm_up + writes_during_move).stdout.lines()[128..] == [
      "wrote 2",
      "wrote 3",
      "moved pages 2-3 (count 56) into a free slot, to save 264.6 ms at a cost of 15.2 ms; "
        + "2 writes arrived meanwhile",
      "wrote 2",
    ]
  })
}

test "a move that's under way when the input ends is finished and explained" with scenarios {
  with_store(() => {
    expect run_command("run store", input: warm_up).stdout.lines()[128..]
      == ["moved pages 2-3 (count 56) into a free slot, to save 264.6 ms at a cost of 15.2 ms"]
  })
}

test "whatever fails, a write that was confirmed during a move is kept" with scenarios {
  with_store(() => {
    _ = run_command("run store", input: "read 2\n".repeat(127))
    printed =
      simulate(() => run_command("run store", input: "read 2\n" + writes_during_move).stdout)
    power_loss()

    // The write after the last confirmed one may have been made too.
    states = [("", ""), ("first", ""), ("first", "second"), ("third", "second")]
    expected = states[printed.count("wrote")..].first_items(2)
      .map(((two, three)) => CommandResult { stdout: "read 1 old\nread 2 {two}\nread 3 {three}\n" })
    found = run_command("run store", input: "read 1\nread 2\nread 3\n")
    expect expected.any(state => found.exit_code == 0 and found.stdout.starts_with(state.stdout))
    expect read_file_bytes("store/fast.pages")?.size == 2 * 4096
  })
}

test "status shows a move that's waiting for the round to end" with scenarios {
  with_store(() => {
    _ = run_command("run store", input: "read 2\n".repeat(74))
    expect run_command("status store").stdout.lines().last()
      == "worth moving: pages 2-3 (count 10) into a free slot, to save 39.2 ms at a cost of 15.2 ms"
  })
}

test "status shows the fast file, and why the next group stays out of it" with scenarios {
  with_store(() => {
    expect run_command("status store").stdout.ends_with("no slow page is in lasting demand\n")

    _ = run_command("run store", input: warm_up + "read 5\n".repeat(70))
    expect run_command("status store").stdout.lines() == [
      "6 pages in groups of 2",
      "a fast page costs 100 us to use, and a slow one 5000 us",
      "the fast file holds 2 of at most 2 pages",
      "  slot 0: pages 2-3 (count 56)",
      "not worth moving: pages 4-5 (count 6) in place of pages 2-3 (count 56), "
        + "to save -323.4 ms at a cost of 30.4 ms",
    ]
  })
}

test "read and write each count as one use, and status and check as none" with scenarios {
  with_store(() => {
    _ = run_command("run store", input: warm_up)
    for command in ["read store 2", "write store 3", "check store", "status store"] {
      expect run_command(command).exit_code == 0
    }

    expect run_command("status store").stdout.lines()[3] == "  slot 0: pages 2-3 (count 58)"
  })
}

test "a swap waits for its trial, which goes on from one command to the next" with scenarios {
  with_store(() => {
    _ = run_command("run store", input: warm_up + "read 5\n".repeat(192))
    expect run_command("status store").stdout.lines().last()
      == "worth moving if it lasts: pages 4-5 (count 105) in place of pages 2-3 (count 42), "
        + "to save 242.1 ms at a cost of 30.4 ms"

    round = "read 5\n".repeat(64)
    expect not run_command("run store", input: round).stdout.contains("moved")
    expect run_command("run store", input: round).stdout.contains("moved pages 4-5")
  })
}

test "a swap whose trial spans commands keeps the writes that arrive during it" with scenarios {
  with_machine(() => {
    expect run_command("create t --pages 10 --fast-pages 2 --group-pages 2") == CommandResult {}
    first =
      "write 2 chest x-ray\nwrite 8 knee MRI\n" + "read 2\n".repeat(128) + "read 8\n".repeat(192)
    expect run_command("run t", input: first) == CommandResult {
      stdout: "wrote 2\nwrote 8\n"
        + "read 2 chest x-ray\n".repeat(128)
        + "moved pages 2-3 (count 56) into a free slot, to save 264.6 ms at a cost of 15.2 ms\n"
        + "read 8 knee MRI\n".repeat(192),
    }

    expect run_command("status t").stdout.lines() == [
      "10 pages in groups of 2",
      "a fast page costs 100 us to use, and a slow one 5000 us",
      "the fast file holds 2 of at most 2 pages",
      "  slot 0: pages 2-3 (count 38)",
      "worth moving if it lasts: pages 8-9 (count 148) in place of pages 2-3 (count 38), "
        + "to save 480.0 ms at a cost of 30.4 ms",
    ]

    second = "read 8\n".repeat(62)
      + "write 2 hip CT\nwrite 3 hand x-ray\nread 8\nwrite 8 skull CT\nwrite 9 foot MRI\n"
    expect run_command("run t", input: second) == CommandResult {
      stdout: "read 8 knee MRI\n".repeat(62)
        + "wrote 2\nwrote 3\nread 8 knee MRI\nwrote 8\nwrote 9\n"
        + "moved pages 8-9 (count 184) in place of pages 2-3 (count 33), "
        + "to save 684.6 ms at a cost of 30.4 ms; 4 writes arrived meanwhile\n",
    }

    expect run_command("run t", input: "read 2\nread 3\nread 8\nread 9\nread 10\nwrite 2 never\n")
      == CommandResult {
        ..failure(1, "there's no page 10"),
        stdout: "read 2 hip CT\nread 3 hand x-ray\nread 8 skull CT\nread 9 foot MRI\n",
      }

    expect run_command("replay t steady") == failure(1, "that folder already has a store's files")
    expect run_command("read t 2") == CommandResult { stdout: "hip CT" }
  })
}

fn reads_up_to(pages: Int) -> Text { List.filled_by(pages, page => "read {page}\n").join("") }

test "a pass of many reads a page doesn't bring in a group that's half as busy" with scenarios {
  with_machine(() => {
    cycle = reads_up_to(16) + reads_up_to(24)
    expect run_command("create p --pages 32 --fast-pages 16") == CommandResult {}
    warmed = run_command("run p", input: reads_up_to(16).repeat(20) + cycle.repeat(20))
    expect warmed.stdout.lines().filter(line => line.contains("moved")) == [
      "moved pages 0-7 (count 28) into a free slot, to save 98.0 ms at a cost of 45.8 ms",
      "moved pages 8-15 (count 28) into a free slot, to save 98.0 ms at a cost of 45.8 ms",
    ]

    expect run_command("status p").stdout.lines()[3..] == [
      "  slot 0: pages 0-7 (count 166)",
      "  slot 1: pages 8-15 (count 169)",
      "not worth moving: pages 16-23 (count 74) in place of pages 0-7 (count 166), "
        + "to save -695.2 ms at a cost of 91.6 ms",
    ]

    pass = List.filled_by(32, page => "read {page}\n".repeat(56) + cycle).join("")
    passed = run_command("run p", input: pass + cycle.repeat(30))
    expect passed.exit_code == 0 and not passed.stdout.contains("moved")
    expect run_command("status p").stdout.lines()[3..] == [
      "  slot 0: pages 0-7 (count 172)",
      "  slot 1: pages 8-15 (count 176)",
      "not worth moving: pages 16-23 (count 98) in place of pages 0-7 (count 172), "
        + "to save -612.2 ms at a cost of 91.6 ms",
    ]
  })
}
