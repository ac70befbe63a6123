// These tests run the real main on a simulated machine.
import server/scenarios { CommandResult, read_file, run_command, start_command }

fn with_tool(scene: fn()) { scenarios.run(main, autostart: false, scene) }

test "generate prints or saves the seed's matches" with scenarios {
  expected = notation.format(samples.generate(5, 0, 1))
  with_tool(() => {
    expect run_command("generate -n 1 --seed 5") == CommandResult { stdout: expected }
    expect run_command("generate -n 1 --seed 5 -o club.txt") == CommandResult {}
    expect read_file("club.txt") == expected
    expect run_command("generate -n 0") == CommandResult {}
  })
}

test "a wrong command line exits with 2" with scenarios {
  with_tool(() => {
    expect run_command(each("", "shuffle", "generate -n -1")).exit_code == 2
    expect run_command("--help").stdout.contains("usage")
  })
}

test "a reader that goes away ends the tool with 141" with scenarios {
  with_tool(() => {
    process = start_command("generate -n 1 --seed 5")
    process.close_output()
    expect process.wait_for_exit(1m) == 141
  })
}
