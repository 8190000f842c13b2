// Tests what the commands say of damage, and of files that aren't the store's own.
import server/scenarios { CommandResult, read_file_bytes, run_command, write_file }
import ./machine { contents_of, create_with_page_7, failure, files_of_a, with_machine, with_store }

test "check names each damaged page" with scenarios {
  with_store(() => {
    expect run_command("check store") == CommandResult { stdout: "every page is intact\n" }

    var slow = read_file_bytes("store/slow.pages") else panic("the store was just created")
    slow[4096 + 12] ^= 1
    write_file("store/slow.pages", slow)
    expect run_command("check store") == CommandResult {
      ..failure(4, "the store is damaged: 1 of 6 pages can't be read"),
      stdout: "page 1 in the slow file fails its checksum\n",
    }

    expect run_command("read store 1")
      == failure(4, "the store is damaged: page 1 in the slow file fails its checksum")
  })
}

fn make_page_7_fast(folder: Str) {
  expect run_command("run {folder}", input: "read 7\n".repeat(200)).stdout.contains("moved")
}

// Tries each command on store a with these contents in one of its files, and puts that file back.
fn expect_refusal(name: Str, contents: [u8], complaint: Str) {
  right = contents_of("a/{name}")
  write_file("a/{name}", contents)
  before = files_of_a()
  for command in [
    "read a 7",
    "write a 7",
    "run a",
    "status a",
    "check a",
    "resize a --pages 99",
    "fill a",
  ] {
    expect run_command(command, input: "write 7 refused\n")
      == failure(4, "the store is damaged: {complaint}")
    expect files_of_a() == before
  }

  write_file("a/{name}", right)
  expect run_command("check a") == CommandResult { stdout: "every page is intact\n" }
}

test "every command refuses another store's page file" with scenarios {
  with_machine(() => {
    for folder in ["a", "b"] {
      create_with_page_7(folder, "patient {folder}")
      make_page_7_fast(folder)
    }

    for name in ["fast.pages", "slow.pages"] {
      expect_refusal(name, contents_of("b/{name}"), "{name} doesn't match the journal")
      expect run_command("read a 7") == CommandResult { stdout: "patient a" }
    }
  })
}

test "every command refuses an older copy of a page file or of the journal" with scenarios {
  with_machine(() => {
    create_with_page_7("a", "old")
    slow = contents_of("a/slow.pages")
    map = contents_of("a/journal")
    make_page_7_fast("a")
    fast = contents_of("a/fast.pages")
    expect run_command("write a 7", input: "new") == CommandResult {}

    expect_refusal("fast.pages", fast, "fast.pages doesn't match the journal")
    expect_refusal("slow.pages", slow, "slow.pages doesn't match the journal")
    expect_refusal("journal", map, "fast.pages and slow.pages don't match the journal")
    expect run_command("read a 7") == CommandResult { stdout: "new" }
  })
}
