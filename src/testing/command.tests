// Runs the real command on a simulated machine. A test that uses these says `with scenarios`.
import server/scenarios { CommandResult, read_file, run_command }
import ../main

// Inside `scene`, `run_command` runs the checker, on a disk that starts out with just these files.
pub fn with_tool(files: [(Str, [u8])] = [], scene: fn()) {
  scenarios.run(main.main, autostart: false, files: files, scene)
}

// Checks the sheet, and expects just this page.
pub fn expect_page(input: Str, exit_code: Int, page: Str) {
  with_tool(() => {
    expect run_command("", input: input) == CommandResult { exit_code, stdout: page }
  })
}

// Fixes the sheet, and expects just this to be printed. `new` is what NEW should then hold.
pub fn expect_fixing(input: Str, options: Str = "", exit_code: Int, new: Str? = none, prints: Str) {
  with_tool(() => {
    expect run_command("{options} --fix-into new.txt", input: input)
      == CommandResult { exit_code, stdout: prints }
    if new is some(text) { expect read_file("new.txt") == text }
  })
}
