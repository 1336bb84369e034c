// Shorthand for tests that run the real main on a simulated machine.

import server/scenarios { CommandResult, run_command, write_file }
import ./helpers { list_of }
import ./main

pub const history = "release 1\nrelease 2\nrename a to b\nrelease 3\nrename b to [s] c\n"

pub fn with_tool(scene: fn()) {
  files: [(Str, [u8])] = [
    ("changes", history),
    ("plain", "# why\na = 1\n"),
    ("stamped", "# settings-release: 1\na = 1\n"),
  ]

  scenarios.run(main.main, autostart: false, files: files, scene)
}

// A dry run on app.conf. With no `allow` line, the changes start at line 3 of their list.
pub fn previewed(changes: Str, text: Str, allow: Str = "") -> CommandResult {
  write_file("changes", list_of(changes, allow))
  write_file("app.conf", text)
  run_command("changes app.conf --from 1 --dry-run")
}

pub fn refusal(message: Str) -> CommandResult {
  CommandResult { exit_code: 2, stderr: "{message}\n" }
}

pub fn stop(message: Str, file: Str = "app.conf") -> CommandResult {
  CommandResult { exit_code: 1, stderr: "{file}: {message}\nThe file hasn't been changed.\n" }
}
