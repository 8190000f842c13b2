// Tests what the commands say of damage, and of files that aren't the store's own.
import server/scenarios { CommandResult, run_command, write_file }
import ./faults { damage_block }
import ./helpers { complaint_about, files_of }
import ./machine { contents_of, create_with_page_7, failure, on_machine, with_machine, with_store }

test "check names each damaged page" with scenarios {
  with_store(() => {
    expect run_command("check store") == CommandResult { stdout: "every page is intact\n" }

    on_machine(() => damage_block("store/slow.pages", 1, :payload))
    expect run_command("check store") == CommandResult {
      ..failure(4, "the store is damaged: 1 of 6 pages can't be read"),
      stdout: "page 1 in the slow file fails its checksum\n",
    }

    expect run_command("read store 1")
      == failure(4, "the store is damaged: page 1 in the slow file fails its checksum")
  })
}

fn make_page_7_fast(folder: Str) {
  expect run_command("run {folder}", input: "read 7\n".repeat(200)).stdout.contains("moved")
}

// Tries each command on store a with these contents in one of its files, and puts that file back.
fn expect_commands_to_refuse(name: Str, contents: [u8]) {
  right = contents_of("a/{name}")
  write_file("a/{name}", contents)
  before = on_machine(() => files_of("a"))
  for command in [
    "read a 7",
    "write a 7",
    "run a",
    "status a",
    "check a",
    "resize a --pages 99",
    "fill a",
  ] {
    expect run_command(command, input: "write 7 refused\n")
      == failure(4, "the store is damaged: {complaint_about(name)}")
    expect on_machine(() => files_of("a")) == before
  }

  write_file("a/{name}", right)
  expect run_command("check a") == CommandResult { stdout: "every page is intact\n" }
}

test "every command refuses another store's page file" with scenarios {
  with_machine(() => {
    for folder in ["a", "b"] {
      create_with_page_7(folder, "patient {folder}")
      make_page_7_fast(folder)
    }

    for name in ["fast.pages", "slow.pages"] {
      expect_commands_to_refuse(name, contents_of("b/{name}"))
      expect run_command("read a 7") == CommandResult { stdout: "patient a" }
    }
  })
}

test "every command refuses an older copy of a page file or of the journal" with scenarios {
  with_machine(() => {
    create_with_page_7("a", "old")
    slow = contents_of("a/slow.pages")
    map = contents_of("a/journal")
    make_page_7_fast("a")
    fast = contents_of("a/fast.pages")
    expect run_command("write a 7", input: "new") == CommandResult {}

    expect_commands_to_refuse("fast.pages", fast)
    expect_commands_to_refuse("slow.pages", slow)
    expect_commands_to_refuse("journal", map)
    expect run_command("read a 7") == CommandResult { stdout: "new" }
  })
}
