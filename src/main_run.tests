// Tests how `run` reads and answers its lines.
import server/scenarios { CommandResult, read_file_bytes, run_command }
import ./faults { damage_block }
import ./machine { create_small, failure, on_machine, warm_up, with_machine, with_store }

test "run answers each line, and stops at one that it can't" with scenarios {
  with_store(() => {
    expect run_command("run store", input: "write 0 a\u{1b}b\n\nread 0\nread 1\nerase 1\nwrite 1 x")
      == CommandResult {
        exit_code: 1,
        stdout: "wrote 0\nread 0 a\u{fffd}b\nread 1 old\n",
        stderr: "tiers: line 5 isn't \"read PAGE\" or \"write PAGE TEXT\"\n",
      }

    expect run_command("read store 1").stdout == "old"
  })
}

test "run takes a full page, and refuses any more" with scenarios {
  with_store(() => {
    size = each(4000, 4001, 9000)
    expect run_command("run store", input: "write 1 {"x".repeat(size)}\r\n")
      == if size == 4000 {
        CommandResult { stdout: "wrote 1\n" }
      } else {
        failure(1, "a page holds at most 4000 bytes")
      }
  })
}

fn cut_short_at(line_number: Int) -> CommandResult {
  failure(1, "line {line_number} is a write with no newline, so it may have been cut short")
}

test "run refuses a write that was cut short" with scenarios {
  with_machine(() => {
    expect run_command("create s --pages 64 --fast-pages 8") == CommandResult {}
    expect run_command("run s", input: "write 12 knee x-ray\nwrite 1 chest x-ray\nwrite 1")
      == CommandResult { ..cut_short_at(3), stdout: "wrote 12\nwrote 1\n" }
    expect run_command("read s 1") == CommandResult { stdout: "chest x-ray" }
    expect run_command("run s", input: "write 12 knee M") == cut_short_at(1)

    // Nothing else needs a newline.
    expect run_command("run s", input: "read 1\nread 12")
      == CommandResult { stdout: "read 1 chest x-ray\nread 12 knee x-ray\n" }
    expect run_command("write s 12", input: "hip CT") == CommandResult {}
    expect run_command("run s", input: "write 1\nread 1\nread 12\n  ")
      == CommandResult { stdout: "wrote 1\nread 1 \nread 12 hip CT\n" }
    expect run_command("check s") == CommandResult { stdout: "every page is intact\n" }
  })
}

test "wherever its input is cut, run writes and counts just the whole lines" with scenarios {
  with_machine(() => {
    input = each("write 1 a\n\nwrite 2\n", "\u{feff}write 2 b\r\nwrite 3 \r \r\n").bytes
    sent = input[..each(3..=input.size)]
    whole_lines = sent[..(sent.find_last('\n') else -1) + 1]
    for folder in ["whole", "cut"] { _ = run_command(create_small.replace("store", folder)) }

    whole = run_command("run whole", input: whole_lines)
    cut = run_command("run cut", input: sent)
    expect whole.exit_code == 0 and cut.stdout == whole.stdout
    if sent[whole_lines.size..].contains("write") {
      expect CommandResult { ..cut, stdout: "" } == cut_short_at(sent.split('\n').count())
    }

    expect read_file_bytes("cut/counts") == read_file_bytes("whole/counts")
    reads = "read 1\nread 2\nread 3\n"
    expect run_command("run cut", input: reads) == run_command("run whole", input: reads)
  })
}

test "a refused request doesn't leave a swap half made" with scenarios {
  with_store(() => {
    requests = warm_up + "read 5\n".repeat(323) + "read 6\n"
    expect run_command("run store", input: requests).stderr == "tiers: there's no page 6\n"
    expect run_command("status store").stdout.contains("slot 0: pages 4-5")
  })
}

table Impossible | request: Str | exit_code: Int {
  unknown        | "erase 1"    | 1
  no_such_page   | "write 6 x"  | 1
  damaged_page   | "read 0"     | 4
}

// A promotion begins after two rounds of 64 reads, and a swap after seven.
test "an impossible request ends a run just as the end of its input would" with scenarios {
  with_machine(() => {
    for folder in ["ended", "stopped"] {
      expect run_command(create_small.replace("store", folder)) == CommandResult {}
      on_machine(() => damage_block("./{folder}/slow.pages", 0, :checksum))
    }

    requests = warm_up + "read 5\n".repeat(each(0, 5 * 64) + each(0..=6))
    last = each(Impossible.all)
    ended = run_command("run ended", input: requests)
    stopped = run_command("run stopped", input: "{requests}{last.request}\nread 1\n")
    expect stopped.exit_code == last.exit_code and stopped.stdout == ended.stdout
    expect run_command("status stopped") == run_command("status ended")
  })
}
