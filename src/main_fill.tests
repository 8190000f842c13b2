// Tests the `fill` command.
import server/scenarios { CommandResult, check_concurrent, power_loss, run_command }
import ./faults { damage_block }
import ./helpers { files_of }
import ./machine { contents_of, create_small, failure, on_machine, with_machine }

// Pages 2-3 take the only slot. Pages 12-13, 18 and 6-7 are wanted too, in that order.
fn create_crowded_store() {
  expect run_command("create a --pages 19 --fast-pages 2 --group-pages 2") == CommandResult {}
  cycle = [2, 3, 2, 3, 12, 13, 12, 6, 7, 18, 18].map(page => "read {page}\n").join("")
  requests = "write 2 chest x-ray\nwrite 7 knee MRI\nwrite 12 hip CT\nwrite 18 skull CT\n"
    + cycle.repeat(17)
    + "read 0\nread 1\nread 14\nread 15\n"
  expect run_command("run a", input: requests).stdout.lines().filter(line => line.contains("moved"))
    == ["moved pages 2-3 (count 21) into a free slot, to save 93.1 ms at a cost of 15.2 ms"]
}

const fill_moves = [
  "moved pages 12-13 (count 30) into a free slot, to save 141.4 ms at a cost of 15.2 ms\n",
  "moved page 18 (count 22) into a free slot, to save 100.4 ms at a cost of 15.2 ms\n",
  "moved pages 6-7 (count 21) into a free slot, to save 96.1 ms at a cost of 15.2 ms\n",
]

const filled_status = """
  19 pages in groups of 2
  a fast page costs 100 us to use, and a slow one 5000 us
  the fast file holds 8 of at most 12 pages
    slot 0: pages 2-3 (count 41)
    slot 1: pages 12-13 (count 30)
    slot 2: page 18 (count 22)
    slot 3: pages 6-7 (count 21)
  no slow page is in lasting demand

  """

fn expect_crowded_pages() {
  expect run_command("run a", input: "read 2\nread 7\nread 12\nread 18\nread 13\n")
    == CommandResult {
      stdout: "read 2 chest x-ray\nread 7 knee MRI\nread 12 hip CT\nread 18 skull CT\nread 13 \n",
    }
}

test "fill brings in the busiest groups, until the slots or the groups run out" with scenarios {
  with_machine(() => {
    create_crowded_store()
    expect run_command("resize a --fast-pages 7")
      == CommandResult { stdout: "pages: 19 -> 19\nfast pages: 2 -> 7\n" }
    expect run_command("fill a") == CommandResult {
      stdout: "{fill_moves[0]}{fill_moves[1]}the fast file holds 6 of at most 7 pages\n",
    }

    expect run_command("resize a --fast-pages 12")
      == CommandResult { stdout: "pages: 19 -> 19\nfast pages: 7 -> 12\n" }
    expect run_command("fill a")
      == CommandResult { stdout: "{fill_moves[2]}the fast file holds 8 of at most 12 pages\n" }
    expect run_command("status a") == CommandResult { stdout: filled_status }

    expect_crowded_pages()
  })
}

// Page 2 is counted from its 65th read, and its move takes a count of 6.
table IdleFill  | reads: Int | fast_pages: Int {
  no_count      | 64         | 0
  would_not_pay | 69         | 0
  no_free_slot  | 128        | 2
}

test "a fill that moves nothing says what the fast file holds, and changes no file" with scenarios {
  with_machine(() => {
    idle = each(IdleFill.all)
    _ = run_command(create_small.replace("store", "a"))
    _ = run_command("run a", input: "read 2\n".repeat(idle.reads))
    if idle is :no_free_slot { _ = run_command("run a", input: "read 5\n".repeat(192)) }

    before = on_machine(() => files_of("a"))
    expect run_command("fill a")
      == CommandResult { stdout: "the fast file holds {idle.fast_pages} of at most 2 pages\n" }
    expect on_machine(() => files_of("a")) == before
  })
}

test "fill moves a group as soon as that pays, and leaves the counts as they were" with scenarios {
  with_machine(() => {
    _ = run_command(create_small.replace("store", "a"))
    _ = run_command("run a", input: "read 2\n".repeat(70))
    counts = contents_of("a/counts")
    expect run_command("fill a").stdout.lines() == [
      "moved pages 2-3 (count 6) into a free slot, to save 19.6 ms at a cost of 15.2 ms",
      "the fast file holds 2 of at most 2 pages",
    ]

    // It also leaves nothing for the next command to recover.
    after = on_machine(() => files_of("a"))
    expect run_command("check a").exit_code == 0 and on_machine(() => files_of("a")) == after
    expect contents_of("a/counts") == counts
  })
}

test "a damaged page moves with its group in a fill, and stays damaged" with scenarios {
  with_machine(() => {
    create_crowded_store()
    _ = run_command("resize a --fast-pages 12")
    page = each(6, 12, 13, 18)
    on_machine(() => damage_block("a/slow.pages", page, :checksum))

    expect run_command("fill a") == CommandResult {
      stdout: "{fill_moves.join("")}the fast file holds 8 of at most 12 pages\n",
    }

    expect run_command("check a") == CommandResult {
      ..failure(4, "the store is damaged: 1 of 19 pages can't be read"),
      stdout: "page {page} in the fast file fails its checksum\n",
    }
  })
}

test "whatever fails in a fill, each printed move is kept, and the next fill does the rest"
    with scenarios {
  set_time_limit(120s)
  with_machine(() => {
    create_crowded_store()
    _ = run_command("resize a --fast-pages 12")
    counts = contents_of("a/counts")
    summary = "the fast file holds 8 of at most 12 pages\n"
    first = simulate(() => run_command("fill a"))
    expect (fill_moves.join("") + summary).starts_with(first.stdout)
    expect first.exit_code != 0 or first.stdout.ends_with(summary)
    power_loss()

    // The move after the last printed one may have been made too.
    printed = first.stdout.count("moved")
    made = run_command("status a").stdout.count("  slot ") - 1
    expect printed <= made <= printed + 1
    expect run_command("fill a") == CommandResult { stdout: fill_moves[made..].join("") + summary }
    expect run_command("status a") == CommandResult { stdout: filled_status }
    expect contents_of("a/counts") == counts
    expect run_command("check a") == CommandResult { stdout: "every page is intact\n" }
    expect_crowded_pages()
  })
}

test "a fill takes its turn with other commands" with scenarios {
  set_time_limit(120s)
  with_machine(() => {
    create_crowded_store()
    _ = run_command("resize a --fast-pages 4")
    check_concurrent(
      "fill a",
      each("fill a", "write a 12", "resize a --fast-pages 2"),
      reads: ["status a", "read a 12"],
      second_input: "new",
    )
  })
}
