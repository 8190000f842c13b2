// Helpers for the tests that run the real main on a simulated machine.
import io
import server/scenarios { CommandResult, main_host, read_file_bytes, run_command }
import ./main

pub const create_small = "create store --pages 6 --fast-pages 2 --group-pages 2"

// The last of these reads ends the first round, and so begins a move of pages 2 and 3.
pub const warm_up = "read 2\n".repeat(128)

pub fn with_machine(scene: fn()) { scenarios.run(main.main, autostart: false, scene) }

// Runs the scene on a machine that has a small store, whose page 1 holds "old".
pub fn with_store(scene: fn()) {
  with_machine(() => {
    expect run_command(create_small) == CommandResult {}
    expect run_command("write store 1", input: "old") == CommandResult {}
    scene()
  })
}

pub fn create_with_page_7(folder: Str, text: Str) {
  expect run_command("create {folder} --pages 64 --fast-pages 8") == CommandResult {}
  expect run_command("write {folder} 7", input: text) == CommandResult {}
}

pub fn failure(exit_code: Int, message: Str) -> CommandResult {
  CommandResult { exit_code, stderr: "tiers: {message}\n" }
}

// Runs a helper that uses files, such as `files_of` or `damage_block`, on the machine's disk.
pub fn on_machine<R>(helper: fn() -> R fails io.Error) -> R {
  main_host().run_function(() => helper() catch e { panic("a test's helper failed: {e}") })
}

pub fn contents_of(path: Str) -> List<u8> {
  read_file_bytes(path) else panic("the store has that file")
}
