// These tests run the real main on a simulated machine.
import server/scenarios { CommandResult, run_command }

const up_to_six = "1 1\n2 1\n3 2\n4 8\n5 29\n6 166\n"

fn with_tool(scene: fn()) { scenarios.run(main, autostart: false, scene) }

test "it prints a count for each size" with scenarios {
  with_tool(() => {
    expect run_command("1") == CommandResult { stdout: "1 1\n" }
    expect run_command("6") == CommandResult { stdout: up_to_six }
    expect run_command("--help").stdout.contains("usage")
  })
}

test "a wrong command line is refused" with scenarios {
  with_tool(() => {
    for arguments in ["", "0", "-1", "19", "six", "4 5"] {
      refusal = run_command(arguments)
      expect refusal.exit_code == 2 and refusal.stdout == ""
    }
  })
}
