// These tests run the real main on a simulated machine.
import server/scenarios {
  CommandResult, check_all_or_nothing, check_concurrent, power_loss, read_file_bytes, run_command,
  write_file,
}

const create_small = "create store --pages 6 --fast-pages 2 --group-pages 2"

fn with_machine(scene: fn()) { scenarios.run(main, autostart: false, scene) }

// Runs the scene on a machine that has a small store, whose page 1 holds "old".
fn with_store(scene: fn()) {
  with_machine(() => {
    expect run_command(create_small) == CommandResult {}
    expect run_command("write store 1", input: "old") == CommandResult {}
    scene()
  })
}

fn failure(exit_code: Int, message: Str) -> CommandResult {
  CommandResult { exit_code, stderr: "tiers: {message}\n" }
}

test "a page reads back as it was written" with scenarios {
  with_store(() => {
    expect run_command("read store 1") == CommandResult { stdout: "old" }
    expect run_command("read store 5") == CommandResult {}
  })
}

test "each mistake has its message and its exit code" with scenarios {
  with_store(() => {
    expect run_command("read elsewhere 1") == failure(1, "there's no store in that folder")
    expect run_command("fill elsewhere") == failure(1, "there's no store in that folder")
    expect run_command("fill").exit_code == 2
    expect run_command("read store 6") == failure(1, "there's no page 6")
    expect run_command("write store -1") == failure(1, "there's no page -1")
    expect run_command("write store 1", input: "x".repeat(4001))
      == failure(1, "a page holds at most 4000 bytes")
    expect run_command(create_small) == failure(1, "that folder already has a store's files")
    expect run_command("create other --fast-pages 7").exit_code == 2
    expect run_command("create other --fast-cost 5001").exit_code == 2
    expect run_command("create other --pages 0").exit_code == 2

    write_file("store/journal", "junk")
    expect run_command("read store 1")
      == failure(4, "the store is damaged: the journal's map fails its checksum")
  })
}

test "whatever fails during a write, the page is the old one or the new one" with scenarios {
  with_store(
    () => check_all_or_nothing(
      "write store 1",
      input: "new".repeat(1300),
      reads: ["read store 0", "read store 1"],
      ignored_files: ["store/journal", "store/counts"],
    )
  )
}

test "whatever fails during a creation, it can be finished by running it again" with scenarios {
  with_machine(() => {
    _ = simulate(() => run_command(create_small))
    again = run_command(create_small)
    expect again == CommandResult {}
      or again == failure(1, "that folder already has a store's files")
    expect run_command("read store 5") == CommandResult {}
  })
}

test "run answers each line, and stops at one that it can't" with scenarios {
  with_store(() => {
    expect run_command("run store", input: "write 0 a\u{1b}b\n\nread 0\nread 1\nerase 1\nwrite 1 x")
      == CommandResult {
        exit_code: 1,
        stdout: "wrote 0\nread 0 a\u{fffd}b\nread 1 old\n",
        stderr: "tiers: line 5 isn't \"read PAGE\" or \"write PAGE TEXT\"\n",
      }

    expect run_command("read store 1").stdout == "old"
  })
}

test "run takes a full page, and refuses any more" with scenarios {
  with_store(() => {
    size = each(4000, 4001, 9000)
    expect run_command("run store", input: "write 1 {"x".repeat(size)}\r\n")
      == if size == 4000 {
        CommandResult { stdout: "wrote 1\n" }
      } else {
        failure(1, "a page holds at most 4000 bytes")
      }
  })
}

fn cut_short_at(line_number: Int) -> CommandResult {
  failure(1, "line {line_number} is a write with no newline, so it may have been cut short")
}

test "run refuses a write that was cut short" with scenarios {
  with_machine(() => {
    expect run_command("create s --pages 64 --fast-pages 8") == CommandResult {}
    expect run_command("run s", input: "write 12 knee x-ray\nwrite 1 chest x-ray\nwrite 1")
      == CommandResult { ..cut_short_at(3), stdout: "wrote 12\nwrote 1\n" }
    expect run_command("read s 1") == CommandResult { stdout: "chest x-ray" }
    expect run_command("run s", input: "write 12 knee M") == cut_short_at(1)

    // Nothing else needs a newline.
    expect run_command("run s", input: "read 1\nread 12")
      == CommandResult { stdout: "read 1 chest x-ray\nread 12 knee x-ray\n" }
    expect run_command("write s 12", input: "hip CT") == CommandResult {}
    expect run_command("run s", input: "write 1\nread 1\nread 12\n  ")
      == CommandResult { stdout: "wrote 1\nread 1 \nread 12 hip CT\n" }
    expect run_command("check s") == CommandResult { stdout: "every page is intact\n" }
  })
}

test "wherever its input is cut, run writes and counts just the whole lines" with scenarios {
  with_machine(() => {
    input = each("write 1 a\n\nwrite 2\n", "\u{feff}write 2 b\r\nwrite 3 \r \r\n").bytes
    sent = input[..each(3..=input.size)]
    whole_lines = sent[..(sent.find_last('\n') else -1) + 1]
    for folder in ["whole", "cut"] { _ = run_command(create_small.replace("store", folder)) }

    whole = run_command("run whole", input: whole_lines)
    cut = run_command("run cut", input: sent)
    expect whole.exit_code == 0 and cut.stdout == whole.stdout
    if sent[whole_lines.size..].contains("write") {
      expect CommandResult { ..cut, stdout: "" } == cut_short_at(sent.split('\n').count())
    }

    expect read_file_bytes("cut/counts") == read_file_bytes("whole/counts")
    reads = "read 1\nread 2\nread 3\n"
    expect run_command("run cut", input: reads) == run_command("run whole", input: reads)
  })
}

// The last of these reads ends the first round, and so begins a move of pages 2 and 3.
const warm_up = "read 2\n".repeat(128)

// The first write is to a page that has been copied, the second comes just before the journal
// records the move, and the third just after.
const writes_during_move = "write 2 first\nwrite 3 second\nwrite 2 third\n"

test "run explains a move, and counts the writes that arrived during it" with scenarios {
  with_store(() => {
    expect run_command("run store", input: warm_up + writes_during_move).stdout.lines()[128..] == [
      "wrote 2",
      "wrote 3",
      "moved pages 2-3 (count 56) into a free slot, to save 264.6 ms at a cost of 15.2 ms; "
        + "2 writes arrived meanwhile",
      "wrote 2",
    ]
  })
}

test "a move that's under way when the input ends is finished and explained" with scenarios {
  with_store(() => {
    expect run_command("run store", input: warm_up).stdout.lines()[128..]
      == ["moved pages 2-3 (count 56) into a free slot, to save 264.6 ms at a cost of 15.2 ms"]
  })
}

test "status shows a move that's waiting for the round to end" with scenarios {
  with_store(() => {
    _ = run_command("run store", input: "read 2\n".repeat(74))
    expect run_command("status store").stdout.lines().last()
      == "worth moving: pages 2-3 (count 10) into a free slot, to save 39.2 ms at a cost of 15.2 ms"
  })
}

test "whatever fails, a write that was confirmed during a move is kept" with scenarios {
  with_store(() => {
    _ = run_command("run store", input: "read 2\n".repeat(127))
    printed =
      simulate(() => run_command("run store", input: "read 2\n" + writes_during_move).stdout)
    power_loss()

    // The write after the last confirmed one may have been made too.
    states = [("", ""), ("first", ""), ("first", "second"), ("third", "second")]
    expected = states[printed.count("wrote")..].first_items(2)
      .map(((two, three)) => CommandResult { stdout: "read 1 old\nread 2 {two}\nread 3 {three}\n" })
    found = run_command("run store", input: "read 1\nread 2\nread 3\n")
    expect expected.any(state => found.exit_code == 0 and found.stdout.starts_with(state.stdout))
    expect read_file_bytes("store/fast.pages")?.size == 2 * 4096
  })
}

test "status shows the fast file, and why the next group stays out of it" with scenarios {
  with_store(() => {
    expect run_command("status store").stdout.ends_with("no slow page is in lasting demand\n")

    _ = run_command("run store", input: warm_up + "read 5\n".repeat(70))
    expect run_command("status store").stdout.lines() == [
      "6 pages in groups of 2",
      "a fast page costs 100 us to use, and a slow one 5000 us",
      "the fast file holds 2 of at most 2 pages",
      "  slot 0: pages 2-3 (count 56)",
      "not worth moving: pages 4-5 (count 6) in place of pages 2-3 (count 56), "
        + "to save -323.4 ms at a cost of 30.4 ms",
    ]
  })
}

test "a swap waits for its trial, which goes on from one command to the next" with scenarios {
  with_store(() => {
    _ = run_command("run store", input: warm_up + "read 5\n".repeat(192))
    expect run_command("status store").stdout.lines().last()
      == "worth moving if it lasts: pages 4-5 (count 105) in place of pages 2-3 (count 42), "
        + "to save 242.1 ms at a cost of 30.4 ms"

    round = "read 5\n".repeat(64)
    expect not run_command("run store", input: round).stdout.contains("moved")
    expect run_command("run store", input: round).stdout.contains("moved pages 4-5")
  })
}

fn reads_up_to(pages: Int) -> Text { List.filled_by(pages, page => "read {page}\n").join("") }

test "a pass of many reads a page doesn't bring in a group that's half as busy" with scenarios {
  with_machine(() => {
    cycle = reads_up_to(16) + reads_up_to(24)
    expect run_command("create p --pages 32 --fast-pages 16") == CommandResult {}
    warmed = run_command("run p", input: reads_up_to(16).repeat(20) + cycle.repeat(20))
    expect warmed.stdout.lines().filter(line => line.contains("moved")) == [
      "moved pages 0-7 (count 28) into a free slot, to save 98.0 ms at a cost of 45.8 ms",
      "moved pages 8-15 (count 28) into a free slot, to save 98.0 ms at a cost of 45.8 ms",
    ]

    expect run_command("status p").stdout.lines()[3..] == [
      "  slot 0: pages 0-7 (count 166)",
      "  slot 1: pages 8-15 (count 169)",
      "not worth moving: pages 16-23 (count 74) in place of pages 0-7 (count 166), "
        + "to save -695.2 ms at a cost of 91.6 ms",
    ]

    pass = List.filled_by(32, page => "read {page}\n".repeat(56) + cycle).join("")
    passed = run_command("run p", input: pass + cycle.repeat(30))
    expect passed.exit_code == 0 and not passed.stdout.contains("moved")
    expect run_command("status p").stdout.lines()[3..] == [
      "  slot 0: pages 0-7 (count 172)",
      "  slot 1: pages 8-15 (count 176)",
      "not worth moving: pages 16-23 (count 98) in place of pages 0-7 (count 172), "
        + "to save -612.2 ms at a cost of 91.6 ms",
    ]
  })
}

test "a refused request doesn't leave a swap half made" with scenarios {
  with_store(() => {
    requests = warm_up + "read 5\n".repeat(323) + "read 6\n"
    expect run_command("run store", input: requests).stderr == "tiers: there's no page 6\n"
    expect run_command("status store").stdout.contains("slot 0: pages 4-5")
  })
}

table Impossible | request: Str | exit_code: Int {
  unknown        | "erase 1"    | 1
  no_such_page   | "write 6 x"  | 1
  damaged_page   | "read 0"     | 4
}

// A promotion begins after two rounds of 64 reads, and a swap after seven.
test "an impossible request ends a run just as the end of its input would" with scenarios {
  with_machine(() => {
    for folder in ["ended", "stopped"] {
      expect run_command(create_small.replace("store", folder)) == CommandResult {}
      var slow = read_file_bytes("{folder}/slow.pages") else panic("the store was just created")
      slow[0] ^= 1
      write_file("{folder}/slow.pages", slow)
    }

    requests = warm_up + "read 5\n".repeat(each(0, 5 * 64) + each(0..=6))
    last = each(Impossible.all)
    ended = run_command("run ended", input: requests)
    stopped = run_command("run stopped", input: "{requests}{last.request}\nread 1\n")
    expect stopped.exit_code == last.exit_code and stopped.stdout == ended.stdout
    expect run_command("status stopped") == run_command("status ended")
  })
}

test "read and write each count as one use, and status and check as none" with scenarios {
  with_store(() => {
    _ = run_command("run store", input: warm_up)
    for command in ["read store 2", "write store 3", "check store", "status store"] {
      expect run_command(command).exit_code == 0
    }

    expect run_command("status store").stdout.lines()[3] == "  slot 0: pages 2-3 (count 58)"
  })
}

test "check names each damaged page" with scenarios {
  with_store(() => {
    expect run_command("check store") == CommandResult { stdout: "every page is intact\n" }

    var slow = read_file_bytes("store/slow.pages") else panic("the store was just created")
    slow[4096 + 12] ^= 1
    write_file("store/slow.pages", slow)
    expect run_command("check store") == CommandResult {
      ..failure(4, "the store is damaged: 1 of 6 pages can't be read"),
      stdout: "page 1 in the slow file fails its checksum\n",
    }

    expect run_command("read store 1")
      == failure(4, "the store is damaged: page 1 in the slow file fails its checksum")
  })
}

fn create_with_page_7(folder: Str, text: Str) {
  expect run_command("create {folder} --pages 64 --fast-pages 8") == CommandResult {}
  expect run_command("write {folder} 7", input: text) == CommandResult {}
}

fn make_page_7_fast(folder: Str) {
  expect run_command("run {folder}", input: "read 7\n".repeat(200)).stdout.contains("moved")
}

fn contents_of(path: Str) -> List<u8> {
  read_file_bytes(path) else panic("the store has that file")
}

fn files_of_a() -> List<List<u8>> {
  ["fast.pages", "slow.pages", "journal", "counts"].map(name => contents_of("a/{name}"))
}

// Tries each command on store a with these contents in one of its files, and puts that file back.
fn expect_refusal(name: Str, contents: [u8], complaint: Str) {
  right = contents_of("a/{name}")
  write_file("a/{name}", contents)
  before = files_of_a()
  for command in [
    "read a 7",
    "write a 7",
    "run a",
    "status a",
    "check a",
    "resize a --pages 99",
    "fill a",
  ] {
    expect run_command(command, input: "write 7 refused\n")
      == failure(4, "the store is damaged: {complaint}")
    expect files_of_a() == before
  }

  write_file("a/{name}", right)
  expect run_command("check a") == CommandResult { stdout: "every page is intact\n" }
}

test "every command refuses another store's page file" with scenarios {
  with_machine(() => {
    for folder in ["a", "b"] {
      create_with_page_7(folder, "patient {folder}")
      make_page_7_fast(folder)
    }

    for name in ["fast.pages", "slow.pages"] {
      expect_refusal(name, contents_of("b/{name}"), "{name} doesn't match the journal")
      expect run_command("read a 7") == CommandResult { stdout: "patient a" }
    }
  })
}

test "every command refuses an older copy of a page file or of the journal" with scenarios {
  with_machine(() => {
    create_with_page_7("a", "old")
    slow = contents_of("a/slow.pages")
    map = contents_of("a/journal")
    make_page_7_fast("a")
    fast = contents_of("a/fast.pages")
    expect run_command("write a 7", input: "new") == CommandResult {}

    expect_refusal("fast.pages", fast, "fast.pages doesn't match the journal")
    expect_refusal("slow.pages", slow, "slow.pages doesn't match the journal")
    expect_refusal("journal", map, "fast.pages and slow.pages don't match the journal")
    expect run_command("read a 7") == CommandResult { stdout: "new" }
  })
}

// This brings pages 0-7, 16-23 and 40-47 into the fast file, in that order.
fn create_busy_store() {
  expect run_command("create r --pages 60 --fast-pages 24") == CommandResult {}
  requests = "write 3 chest x-ray\nwrite 20 knee MRI\nwrite 59 hip CT\n"
    + "read 3\nread 20\n".repeat(70)
    + "read 44\nread 44\nread 44\nread 20\n".repeat(55)
    + "read 5\n".repeat(50)
  expect run_command("run r", input: requests).stdout.count("into a free slot") == 3
}

test "a store keeps its pages and its counts as it grows and shrinks" with scenarios {
  with_machine(() => {
    create_busy_store()
    expect run_command("resize r --pages 100 --fast-pages 12") == CommandResult {
      stdout: "moved pages 0-7 (count 72) out to the slow file\n"
        + "moved pages 16-23 (count 64) out to the slow file\n"
        + "pages: 60 -> 100\nfast pages: 24 -> 12\n",
    }

    expect run_command("resize r --pages 50 --fast-pages 32")
      == failure(1, "page 59 isn't empty, so it can't be dropped")
    expect run_command("status r").stdout.lines() == [
      "100 pages in groups of 8",
      "a fast page costs 100 us to use, and a slow one 5000 us",
      "the fast file holds 8 of at most 12 pages",
      "  slot 0: pages 40-47 (count 91)",
      "not worth moving: pages 0-7 (count 72) in place of pages 40-47 (count 91), "
        + "to save -245.1 ms at a cost of 91.6 ms",
    ]

    requests = "read 3\nread 20\nread 59\nread 60\nread 63\nwrite 64 hand x-ray\nread 64\nread 99\n"
    expect run_command("run r", input: requests) == CommandResult {
      stdout: "read 3 chest x-ray\nread 20 knee MRI\nread 59 hip CT\nread 60 \nread 63 \n"
        + "wrote 64\nread 64 hand x-ray\nread 99 \n",
    }

    expect run_command("resize r --pages 65")
      == CommandResult { stdout: "pages: 100 -> 65\nfast pages: 12 -> 12\n" }
    expect run_command("resize r --pages 10 --fast-pages 7")
      == failure(1, "the fast file needs room for one group of 8 pages")
  })
}

table IdleResize | options: Str                | exit_code: Int | stdout: Str {
  same_sizes     | "--pages 64 --fast-pages 8" | 0              | "pages: 64 -> 64\nfast pages: 8 -> 8\n"
  drops_a_page   | "--pages 7 --fast-pages 16" | 1              | ""
  no_room        | "--pages 99 --fast-pages 7" | 1              | ""
  no_size        | ""                          | 2              | ""
  too_few        | "--fast-pages 0"            | 2              | ""
  too_many       | "--pages 1000000001"        | 2              | ""
  drops_damage   | "--pages 8"                 | 4              | ""
}

test "a resize that's refused, or asks for the present sizes, changes nothing" with scenarios {
  with_machine(() => {
    create_with_page_7("a", "kept")
    var slow = contents_of("a/slow.pages")
    slow[20 * 4096] ^= 1
    write_file("a/slow.pages", slow)

    before = files_of_a()
    idle = each(IdleResize.all)
    answer = run_command("resize a {idle.options}")
    expect answer.exit_code == idle.exit_code and answer.stdout == idle.stdout
    expect answer.stderr.contains("page 20 ") == (idle is :drops_damage)
    expect files_of_a() == before
  })
}

test "whatever fails during a resize, it's made whole or not at all" with scenarios {
  set_time_limit(120s)
  with_machine(() => {
    _ = run_command("create s --pages 5 --fast-pages 4 --group-pages 2")
    requests = "write 0 idle\nwrite 4 busy\n" + "read 0\n".repeat(130) + "read 4\n".repeat(200)
    expect run_command("run s", input: requests).stdout.count("moved") == 2
    check_all_or_nothing(
      "resize s --pages 7 --fast-pages 2",
      // These are tried apart, since each read adds to a count that `status` shows.
      reads: each(["status s", "check s"], ["read s 0", "read s 4"]),
      // Each recovery gives the files another stamp.
      ignored_files: ["s/journal", "s/counts", "s/fast.pages", "s/slow.pages"],
    )
  })
}

// Pages 2-3 take the only slot. Pages 12-13, 18 and 6-7 are wanted too, in that order.
fn create_crowded_store() {
  expect run_command("create a --pages 19 --fast-pages 2 --group-pages 2") == CommandResult {}
  cycle = [2, 3, 2, 3, 12, 13, 12, 6, 7, 18, 18].map(page => "read {page}\n").join("")
  requests = "write 2 chest x-ray\nwrite 7 knee MRI\nwrite 12 hip CT\nwrite 18 skull CT\n"
    + cycle.repeat(17)
    + "read 0\nread 1\nread 14\nread 15\n"
  expect run_command("run a", input: requests).stdout.lines().filter(line => line.contains("moved"))
    == ["moved pages 2-3 (count 21) into a free slot, to save 93.1 ms at a cost of 15.2 ms"]
}

const fill_moves = [
  "moved pages 12-13 (count 30) into a free slot, to save 141.4 ms at a cost of 15.2 ms\n",
  "moved page 18 (count 22) into a free slot, to save 100.4 ms at a cost of 15.2 ms\n",
  "moved pages 6-7 (count 21) into a free slot, to save 96.1 ms at a cost of 15.2 ms\n",
]

const filled_status = """
  19 pages in groups of 2
  a fast page costs 100 us to use, and a slow one 5000 us
  the fast file holds 8 of at most 12 pages
    slot 0: pages 2-3 (count 41)
    slot 1: pages 12-13 (count 30)
    slot 2: page 18 (count 22)
    slot 3: pages 6-7 (count 21)
  no slow page is in lasting demand

  """

fn expect_crowded_pages() {
  expect run_command("run a", input: "read 2\nread 7\nread 12\nread 18\nread 13\n")
    == CommandResult {
      stdout: "read 2 chest x-ray\nread 7 knee MRI\nread 12 hip CT\nread 18 skull CT\nread 13 \n",
    }
}

test "fill brings in the busiest groups, until the slots or the groups run out" with scenarios {
  with_machine(() => {
    create_crowded_store()
    expect run_command("resize a --fast-pages 7")
      == CommandResult { stdout: "pages: 19 -> 19\nfast pages: 2 -> 7\n" }
    expect run_command("fill a") == CommandResult {
      stdout: "{fill_moves[0]}{fill_moves[1]}the fast file holds 6 of at most 7 pages\n",
    }

    expect run_command("resize a --fast-pages 12")
      == CommandResult { stdout: "pages: 19 -> 19\nfast pages: 7 -> 12\n" }
    expect run_command("fill a")
      == CommandResult { stdout: "{fill_moves[2]}the fast file holds 8 of at most 12 pages\n" }
    expect run_command("status a") == CommandResult { stdout: filled_status }

    expect_crowded_pages()
  })
}

// Page 2 is counted from its 65th read, and its move takes a count of 6.
table IdleFill  | reads: Int | fast_pages: Int {
  no_count      | 64         | 0
  would_not_pay | 69         | 0
  no_free_slot  | 128        | 2
}

test "a fill that moves nothing says what the fast file holds, and changes no file" with scenarios {
  with_machine(() => {
    idle = each(IdleFill.all)
    _ = run_command(create_small.replace("store", "a"))
    _ = run_command("run a", input: "read 2\n".repeat(idle.reads))
    if idle is :no_free_slot { _ = run_command("run a", input: "read 5\n".repeat(192)) }

    before = files_of_a()
    expect run_command("fill a")
      == CommandResult { stdout: "the fast file holds {idle.fast_pages} of at most 2 pages\n" }
    expect files_of_a() == before
  })
}

test "fill moves a group as soon as that pays, and leaves the counts as they were" with scenarios {
  with_machine(() => {
    _ = run_command(create_small.replace("store", "a"))
    _ = run_command("run a", input: "read 2\n".repeat(70))
    counts = contents_of("a/counts")
    expect run_command("fill a").stdout.lines() == [
      "moved pages 2-3 (count 6) into a free slot, to save 19.6 ms at a cost of 15.2 ms",
      "the fast file holds 2 of at most 2 pages",
    ]

    // It also leaves nothing for the next command to recover.
    after = files_of_a()
    expect run_command("check a").exit_code == 0 and files_of_a() == after
    expect contents_of("a/counts") == counts
  })
}

test "a damaged page moves with its group in a fill, and stays damaged" with scenarios {
  with_machine(() => {
    create_crowded_store()
    _ = run_command("resize a --fast-pages 12")
    page = each(6, 12, 13, 18)
    var slow = contents_of("a/slow.pages")
    slow[page * 4096] ^= 1
    write_file("a/slow.pages", slow)

    expect run_command("fill a") == CommandResult {
      stdout: "{fill_moves.join("")}the fast file holds 8 of at most 12 pages\n",
    }

    expect run_command("check a") == CommandResult {
      ..failure(4, "the store is damaged: 1 of 19 pages can't be read"),
      stdout: "page {page} in the fast file fails its checksum\n",
    }
  })
}

test "whatever fails in a fill, each printed move is kept, and the next fill does the rest"
    with scenarios {
  set_time_limit(120s)
  with_machine(() => {
    create_crowded_store()
    _ = run_command("resize a --fast-pages 12")
    counts = contents_of("a/counts")
    summary = "the fast file holds 8 of at most 12 pages\n"
    first = simulate(() => run_command("fill a"))
    expect (fill_moves.join("") + summary).starts_with(first.stdout)
    expect first.exit_code != 0 or first.stdout.ends_with(summary)
    power_loss()

    // The move after the last printed one may have been made too.
    printed = first.stdout.count("moved")
    made = run_command("status a").stdout.count("  slot ") - 1
    expect printed <= made <= printed + 1
    expect run_command("fill a") == CommandResult { stdout: fill_moves[made..].join("") + summary }
    expect run_command("status a") == CommandResult { stdout: filled_status }
    expect contents_of("a/counts") == counts
    expect run_command("check a") == CommandResult { stdout: "every page is intact\n" }
    expect_crowded_pages()
  })
}

test "a fill takes its turn with other commands" with scenarios {
  set_time_limit(120s)
  with_machine(() => {
    create_crowded_store()
    _ = run_command("resize a --fast-pages 4")
    check_concurrent(
      "fill a",
      each("fill a", "write a 12", "resize a --fast-pages 2"),
      reads: ["status a", "read a 12"],
      second_input: "new",
    )
  })
}

const small_replay = "--pages 256 --fast-pages 16 --group-pages 4"

// The moves that a replay explains under this heading.
fn moves_in(workload: Str, phase: Str) -> List<Text> {
  replayed = run_command("replay {workload} {workload} {small_replay}")
  expect replayed.exit_code == 0 and replayed.stdout.ends_with("as it was last written\n")

  rest = replayed.stdout.cut_text("{phase}:\n").1 else panic("the workload has that phase")
  moves = rest.cut_text(" uses (").0
  moves.lines().filter(line => line.contains("moved")).map(line => copy line)
}

test "a replay follows lasting demand, and nothing else" with scenarios {
  with_machine(() => match each(Workload.all) {
    :steady => expect moves_in("steady", "steady use").size == 4
    :scan => expect moves_in("scan", "one pass").is_empty()
    :shift => expect moves_in("shift", "shifted use").count(move => move.contains("in place")) == 2
    :burst => expect moves_in("burst", "a burst").is_empty()
    :crowd => expect moves_in("crowd", "crowded use again").is_empty()
    // In an archive this small, even a random group is used enough to pay for a free slot.
    :noise => expect moves_in("noise", "random use").map(move => move.contains("a free slot"))
      == [true, true, true, true]
  })
}

test "a replay adds up its costs" with scenarios {
  // The only page is counted from its 65th use, and has moved by its 130th.
  with_machine(() => {
    replayed = run_command("replay one steady --pages 1 --group-pages 1 --writes 0 --quiet")
    expect replayed.stdout.lines() == [
      "steady use:",
      "  1,280 uses (89% fast) cost 760.1 ms and 1 move 10.1 ms, "
        + "against 6,400.0 ms with no fast file",
      "steady use again:",
      "  1,280 uses (100% fast) cost 128.0 ms and 0 moves 0.0 ms, "
        + "against 6,400.0 ms with no fast file",
      "in all: 2,560 uses (94% fast) cost 888.1 ms and 1 move 10.1 ms, "
        + "against 12,800.0 ms with no fast file",
      "every page read back as it was last written",
    ]
  })
}

test "a replay never writes over an existing store" with scenarios {
  with_store(() => {
    expect run_command("replay store steady")
      == failure(1, "that folder already has a store's files")
    expect run_command("read store 1").stdout == "old"
  })
}

test "a creation doesn't take over a file that was in its folder" with scenarios {
  with_machine(() => {
    name = each("counts", "journal.draft")
    write_file("store/{name}", "my own notes")
    expect run_command(create_small) == failure(1, "that folder already has a store's files")
    expect read_file_bytes("store/{name}") == "my own notes".bytes
  })
}

table Concurrent | arguments: Str {
  create         | "create store"
  write          | "write store 1"
  read           | "read store 1"
  grow           | "resize store --pages 9 --fast-pages 4"
  shrink         | "resize store --pages 4"
  write_last     | "write store 5"
}

test "two commands at once act as if one ran after the other" (
  first: Concurrent,
  second: Concurrent,
) with scenarios {
  set_time_limit(120s)
  with_store(
    () => check_concurrent(
      first.arguments,
      second.arguments,
      reads: ["read store 1", "read store 5", "status store"],
      first_input: "first",
      second_input: "second",
    )
  )
}

test "of two creations at once, one makes the whole store and the other is refused" with scenarios {
  with_machine(
    () => check_concurrent(
      create_small,
      "create store --pages 4 --fast-pages 4 --group-pages 1",
      reads: ["status store", "check store"],
    )
  )
}

test "a write can't get in between a replay's creation and its workload" with scenarios {
  with_machine(
    () => check_concurrent(
      "replay store steady --pages 1 --group-pages 1 --writes 0 --quiet",
      "write store 0",
      reads: ["read store 0"],
      second_input: "mine",
    )
  )
}
