// Tests the `resize` command.
import server/scenarios { CommandResult, check_all_or_nothing, run_command }
import ./faults { damage_block }
import ./helpers { files_of }
import ./machine { create_with_page_7, failure, on_machine, with_machine }

// This brings pages 0-7, 16-23 and 40-47 into the fast file, in that order.
fn create_busy_store() {
  expect run_command("create r --pages 60 --fast-pages 24") == CommandResult {}
  requests = "write 3 chest x-ray\nwrite 20 knee MRI\nwrite 59 hip CT\n"
    + "read 3\nread 20\n".repeat(70)
    + "read 44\nread 44\nread 44\nread 20\n".repeat(55)
    + "read 5\n".repeat(50)
  expect run_command("run r", input: requests).stdout.count("into a free slot") == 3
}

test "a store keeps its pages and its counts as it grows and shrinks" with scenarios {
  with_machine(() => {
    create_busy_store()
    expect run_command("resize r --pages 100 --fast-pages 12") == CommandResult {
      stdout: "moved pages 0-7 (count 72) out to the slow file\n"
        + "moved pages 16-23 (count 64) out to the slow file\n"
        + "pages: 60 -> 100\nfast pages: 24 -> 12\n",
    }

    expect run_command("resize r --pages 50 --fast-pages 32")
      == failure(1, "page 59 isn't empty, so it can't be dropped")
    expect run_command("status r").stdout.lines() == [
      "100 pages in groups of 8",
      "a fast page costs 100 us to use, and a slow one 5000 us",
      "the fast file holds 8 of at most 12 pages",
      "  slot 0: pages 40-47 (count 91)",
      "not worth moving: pages 0-7 (count 72) in place of pages 40-47 (count 91), "
        + "to save -245.1 ms at a cost of 91.6 ms",
    ]

    requests = "read 3\nread 20\nread 59\nread 60\nread 63\nwrite 64 hand x-ray\nread 64\nread 99\n"
    expect run_command("run r", input: requests) == CommandResult {
      stdout: "read 3 chest x-ray\nread 20 knee MRI\nread 59 hip CT\nread 60 \nread 63 \n"
        + "wrote 64\nread 64 hand x-ray\nread 99 \n",
    }

    expect run_command("resize r --pages 65")
      == CommandResult { stdout: "pages: 100 -> 65\nfast pages: 12 -> 12\n" }
    expect run_command("resize r --pages 10 --fast-pages 7")
      == failure(1, "the fast file needs room for one group of 8 pages")
  })
}

table IdleResize | options: Str                | exit_code: Int | stdout: Str {
  same_sizes     | "--pages 64 --fast-pages 8" | 0              | "pages: 64 -> 64\nfast pages: 8 -> 8\n"
  drops_a_page   | "--pages 7 --fast-pages 16" | 1              | ""
  no_room        | "--pages 99 --fast-pages 7" | 1              | ""
  no_size        | ""                          | 2              | ""
  too_few        | "--fast-pages 0"            | 2              | ""
  too_many       | "--pages 1000000001"        | 2              | ""
  drops_damage   | "--pages 8"                 | 4              | ""
}

test "a resize that's refused, or asks for the present sizes, changes nothing" with scenarios {
  with_machine(() => {
    create_with_page_7("a", "kept")
    on_machine(() => damage_block("a/slow.pages", 20, :checksum))

    before = on_machine(() => files_of("a"))
    idle = each(IdleResize.all)
    answer = run_command("resize a {idle.options}")
    expect answer.exit_code == idle.exit_code and answer.stdout == idle.stdout
    expect answer.stderr.contains("page 20 ") == (idle is :drops_damage)
    expect on_machine(() => files_of("a")) == before
  })
}

test "whatever fails during a resize, it's made whole or not at all" with scenarios {
  set_time_limit(120s)
  with_machine(() => {
    _ = run_command("create s --pages 5 --fast-pages 4 --group-pages 2")
    requests = "write 0 idle\nwrite 4 busy\n" + "read 0\n".repeat(130) + "read 4\n".repeat(200)
    expect run_command("run s", input: requests).stdout.count("moved") == 2
    check_all_or_nothing(
      "resize s --pages 7 --fast-pages 2",
      // These are tried apart, since each read adds to a count that `status` shows.
      reads: each(["status s", "check s"], ["read s 0", "read s 4"]),
      // Each recovery gives the files another stamp.
      ignored_files: ["s/journal", "s/counts", "s/fast.pages", "s/slow.pages"],
    )
  })
}
