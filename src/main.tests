// These tests run the real main on a simulated machine.
import server/scenarios { CommandResult, run_command, write_file }

fn with_tool(scene: fn()) { scenarios.run(main, autostart: false, scene) }

test "an empty log has no grades and no errors" with scenarios {
  with_tool(() => {
    write_file("empty.txt", "")
    expect run_command("empty.txt") == CommandResult {}
    expect run_command("-") == CommandResult {}
  })
}

test "there has to be exactly one argument" with scenarios {
  with_tool(() => {
    expect run_command(each("", "a.txt b.txt", "- -"))
      == CommandResult { exit_code: 2, stderr: "usage\n" }
  })
}

test "a missing file or a folder is unreadable" with scenarios {
  with_tool(() => {
    expect run_command(each("none.txt", "--help", "."))
      == CommandResult { exit_code: 2, stderr: "unreadable\n" }
  })
}
